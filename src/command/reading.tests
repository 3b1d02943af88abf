// How a script is read: its quotes, its line endings, and input that's bad.
import server/scenarios { CommandResult }
import ../main { offices, run_script, run_shop }

test "quoted values and comments may have any marks" with scenarios {
  input = """
    #it's all accepted
    nodes a
    table t x y  # a comment's quote, \\ and #4 are left alone
    a: insert t r1 x="O'Brien" y='C:\\temp\\new'
    a: insert t r2 "x=Apt #4" y=#4 #
    a: insert t r3 x='it'"'"'s' y="5\\" nail"
    a: insert t "o'neil" x=a=b y=""
    """

  stdout = """
    == Line 7: a ==

    t       x        y
    -       -        -
    o'neil  a=b
    r1      O'Brien  C:\\temp\\new
    r2      Apt #4   #4
    r3      it's     5" nail

    """

  expect run_script(input) == CommandResult { stdout }
}

test "a backslash escapes only some marks, and a # between blanks starts a comment" with scenarios {
  input = """
    nodes a
    table t x y
    a: insert t r1 x="\\$5 \\`a\\`" y="C:\\temp\\\\new"
    a: insert t r2 x=Apt # 4 y=1
    a: insert t r3 x= y='end '
    """

  // The last value ends with a blank.
  stdout = """
    == Line 5: a ==

    t   x       y
    -   -       -
    r1  $5 `a`  C:\\temp\\new
    r2  Apt
    r3          end\u{20}

    """

  expect run_script(input) == CommandResult { stdout }
}

test "a line that would lose typed text is a bad script" with scenarios {
  (line, problem) = each(
    (`a: insert t r x=O'Brien y=L'Isle`, "quotes enclose only part of a value"),
    (`a: update t r0 x=C:\temp\new`, "a backslash is outside quotes"),
    (`a: insert t r x=Apt #4 y=1`, "a # begins a word and has no blank after it"),
  )
  input = "nodes a\ntable t x y\nshow\na: insert t r0\n{line}\n"
  stderr = "intact: line 5: {problem}, so put the whole value in quotes\n"
  expect run_script(input) == CommandResult { exit_code: 2, stderr }
}

test "a lone carriage return ends a line" with scenarios {
  input = "nodes a b\rtable t x\r\n# a note\ra: insert t r x=1\r\rsync\nshow\ra: delete t gone\r"
  expect run_script(input) == CommandResult {
    exit_code: 1,
    stdout: "== Line 7: a, b ==\n\nt  x\n-  -\nr  1\n",
    stderr: "intact: line 8: a refused, since it doesn't show t gone\n",
  }
}

test "bad input stops the command before any step runs" with scenarios {
  expect run_shop(["show", "cut lima"])
    == CommandResult { exit_code: 2, stderr: "intact: line 8: there's no node called lima\n" }
  expect run_script([0xff])
    == CommandResult { exit_code: 2, stderr: "intact: the script isn't UTF-8\n" }
  expect run_script("", "x")
    == CommandResult { exit_code: 2, stderr: "intact: \"x\": no such file or folder\n" }
  expect run_script(offices, "--loss 100").exit_code == 2
}

test "a damaged script is run or refused, and never crashes the command" (
  position: u16,
  new_byte: u8?,
) with scenarios {
  var input = copy offices
  index = Int(position) % input.size
  if new_byte is some(byte) { input[index] = byte } else { input.truncate(index) }
  outcome = run_script(input)
  expect outcome.exit_code <= 2 and (outcome.exit_code == 0) == outcome.stderr.is_empty()
}
