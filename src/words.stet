// Splits a line of a script into words.
import shlex
import ./schema { Mistake }

// Returns the words without their quotes, and leaves out any comment.
pub fn split_words(line: Str) -> List<Text> {
  shlex.split(line, skip_comments: true)
    else fail Mistake { message: "a quote isn't closed, or the line ends with a backslash" }
}
