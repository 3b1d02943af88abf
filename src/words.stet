// Splits a line of a script into words. Quotes are read as in a shell, but a line is refused where
// a shell would drop part of an ordinary value, as in `O'Brien`, `C:\temp` or `Apt #4`.
import scan { Scanner }
import ./schema { Mistake }

const blanks = ascii_set(" \t")
const ends_unquoted_text = ascii_set(" \t'\"\\")
const ends_double_quoted_text = ascii_set("\"\\")
const escapable: List<Text> = ["\"", "\\", "$", "`"]

// Returns the words without their quotes, and leaves out any comment.
pub fn split_words(line: Str) -> List<Text> {
  var scanner = scan.new(line), words = List<Text>()
  loop {
    scanner.skip_while(blanks)
    if scanner.is_at_end() { return words }
    if scanner.eat("#") {
      if words.is_empty() or is_at_end_of_word(scanner) { return words }
      fail needs_quotes("a # begins a word and has no blank after it")
    }

    words.push(read_word(edit scanner))
  }
}

fn needs_quotes(problem: Str) -> Mistake {
  Mistake { message: "{problem}, so put the whole value in quotes" }
}

fn is_at_end_of_word(scanner: Scanner) -> Bool { blanks.has(scanner.peek_byte() else return true) }

fn read_word(edit scanner: Scanner) -> Text {
  unquoted = scanner.eat_until_one_of(ends_unquoted_text)
  if is_at_end_of_word(scanner) { return unquoted }

  var word = copy unquoted
  while read_quoted(edit scanner) is some(text) { word.add(text) }
  if scanner.eat("\\") { fail needs_quotes("a backslash is outside quotes") }
  opens_in_place = unquoted.is_empty() or unquoted.find('=') == unquoted.size - 1
  if not opens_in_place or not is_at_end_of_word(scanner) {
    fail needs_quotes("quotes enclose only part of a value")
  }

  word
}

// Returns what a pair of quotes encloses, or none if no quote comes next.
fn read_quoted(edit scanner: Scanner) -> Text? {
  if scanner.eat("'") {
    text = scanner.eat_until('\'')
    if scanner.eat("'") { return text }
  } else if scanner.eat("\"") {
    text = read_escaped(edit scanner)
    if scanner.eat("\"") { return text }
  } else {
    return none
  }

  fail needs_quotes("a quote isn't closed")
}

// Reads up to the closing double quote. A backslash that escapes nothing is kept.
fn read_escaped(edit scanner: Scanner) -> Text {
  var text = ""
  loop {
    text.add(scanner.eat_until_one_of(ends_double_quoted_text))
    if not scanner.eat("\\") { return text }
    text.add(escapable.first_where(mark => scanner.eat(mark)) else "\\")
  }
}
