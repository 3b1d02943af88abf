import shlex

// The README's rules for a line, as a grammar that tries every way to cut it up.
fn is_pair(text: Str) -> Bool {
  if text.size < 2 or text[0] != text[text.size - 1] { return false }
  inside = text[1..text.size - 1]
  if text[0] == '\'' { return not inside.has('\'') }
  unescaped = inside.replace(`\\`, ".").replace(`\"`, ".")
  text[0] == '"' and not unescaped.has('"') and not unescaped.ends_with(`\`)
}

fn is_quoted(text: Str) -> Bool {
  is_pair(text) or any at in 2..text.size { is_pair(text[..at]) and is_quoted(text[at..]) }
}

fn is_bare(text: Str) -> Bool { not text.bytes.any(c => c is ' ' | '\t' | '\'' | '"' | '\\') }

fn is_word(text: Str) -> Bool {
  if text.is_empty() or text.starts_with("#") { return false }
  (column, value) = text.cut('=')
  is_bare(text) or is_quoted(text) or (is_bare(column) and is_quoted(value else ""))
}

fn is_words_and_comment(text: Str) -> Bool {
  if text is "" | "#" or text.starts_with("# ") or text.starts_with("#\t") { return true }
  is_word(text) or any at in 0..text.size {
    text[at] is ' ' | '\t'
      and (at == 0 or is_word(text[..at]))
      and is_words_and_comment(text[at + 1..])
  }
}

fn expect_as_the_rules_say(line: Str) {
  is_allowed = line.trim_start().starts_with("#") or is_words_and_comment(line)
  words = split_words(line) catch mistake {
    expect (line, is_allowed) == (line, false)
    expect mistake.message.ends_with(", so put the whole value in quotes")
    return
  }

  expect (line, is_allowed) == (line, true)
  expect shlex.split(line, skip_comments: true) == words
}

const marks: List<Text> = ["a", "=", "'", "\"", "\\", "#", " ", "\t", "$", "`"]

test "every short line is refused just if it breaks a rule, and is otherwise read as in a shell" {
  var lines: List<Text> = [""]
  for _ in 0..5 {
    lines = lines.flat_map(line => marks.map(mark => line + mark))
    for line in lines { expect_as_the_rules_say(line) }
  }
}

type Mark = Int where 0 <= it < 10

// Marks that are drawn one by one would seldom make a long line that's allowed.
type Piece = mark(Mark) | single_quoted(List<Mark>) | double_quoted(List<Mark>) | column

fn spell(drawn: [Mark]) -> Text { drawn.map(at => marks[at]).join("") }

test "a long line is refused just if it breaks a rule, and is otherwise read as in a shell" (
  pieces: List<Piece>,
) {
  var line = ""
  for piece in pieces.first_items(8) {
    line.add(match piece {
      :mark(at) => marks[at]
      :single_quoted(inside) => "'{spell(inside.first_items(4))}'"
      :double_quoted(inside) => "\"{spell(inside.first_items(4))}\""
      :column => " x="
    })

    expect_as_the_rules_say(line)
  }
}
