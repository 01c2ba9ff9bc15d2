// A script stands in for a program that makes many changes. Each line has one, quoted as in a
// shell.
import shlex
import ./change { Action, Position, VolumePath }

pub type Step = write(path: VolumePath, position: Position, text: Text) | act(Action)

pub table Mistake | message: Str {
  not_utf8        | "the line isn't UTF-8"
  open_quote      | "a quote isn't closed"
  unknown_step    | "expected write, append, patch, truncate, mkdir, mv or rm, with its operands"
  bad_path        | "a path has to be names joined by slashes, without . or .."
  bad_number      | "expected a number of bytes"
}

// Returns none for a blank line or a comment.
pub fn parse_line(line: [u8]) -> Step? fails Mistake {
  words = shlex.split(line.utf8() else fail :not_utf8, skip_comments: true) else fail :open_quote
  match words {
    [] => none
    ["write", file, text] => :write(path(file), :whole_file, unescape(text))
    ["append", file, text] => :write(path(file), :end_of_file, unescape(text))
    ["patch", file, offset, text] => :write(path(file), :offset(number(offset)), unescape(text))
    ["truncate", file, size] => :act(:truncate(path(file), number(size)))
    ["mkdir", folder] => :act(:make_folder(path(folder)))
    ["mv", from, to] => :act(:move(path(from), path(to)))
    ["rm", target] => :act(:remove(path(target)))
    else => fail :unknown_step
  }
}

fn path(word: Str) -> VolumePath { VolumePath.of(word) else fail Mistake.bad_path }

fn number(word: Str) -> Size {
  Size.of(word.parse_digits(10) else fail Mistake.bad_number) else fail Mistake.bad_number
}

// Turns \n into a line break, and \\ into a backslash.
fn unescape(text: Str) -> Text {
  if not text.has('\\') { return text }
  text.split_text(`\\`).map(part => part.replace(`\n`, "\n")).join(`\`)
}

test "lines are parsed" {
  expect parse_line("  # a comment") is none
  expect parse_line(`patch 'a b' 7 'x\ny\\n'`) == :write("a b", :offset(7), "x\ny\\n")
  expect parse_line(`write a "x\\ny\\\\n"`) == :write("a", :whole_file, "x\ny\\n")
  expect parse_line("truncate a 0") == :act(:truncate("a", 0))
  expect parse_line([0xff]) fails :not_utf8
  expect parse_line("rm 'a") fails :open_quote
  expect parse_line("mv a") fails :unknown_step
  expect parse_line("rm ../a") fails :bad_path
  expect parse_line("truncate a {each(-1, 1 << 60)}") fails :bad_number
}
