import ./office { Office, job, secretary }

// The file is the first that setup made. A lost byte is shown as a question mark.
fn Office.original(self, has_expired: Bool = false) -> Text {
  changes = @recorders[job].changes.filter(change => change.node == 1)
  found = piece_together(changes, @tree.contents.get(1) else Content.new(), has_expired)
  var text = ""
  for extent in found.content.extents(0, found.size) {
    for offset in extent.range.start..extent.range.end {
      text.push_char(match extent.cell.source {
        :stored(shift) => Char(@disk[offset + shift])
        :zeros => '.'
        :absent | :hole | :kept_hole => '?'
      })
    }
  }

  expect found.lost_bytes() == text.count("?")
  if found.is_exact { "exact {text}" } else { text }
}

test "a copy is exact if the first change took every byte, and nothing has expired" {
  var office = Office([("a", "abcdef")])
  match each(0..5) {
    0 => office.write(job, "a", "XY")
    1 => office.write(job, "a", "STUVWXYZ")
    2 => office.write(job, "a", "UVWXYZ", :offset(0))
    3 => office.act(job, :truncate("a", 0))
    else => office.act(job, :remove("a"))
  }

  office.write(job, "a", "again")
  office.write(secretary, "a", "0123456789")
  expect office.original() == "exact abcdef"
  expect office.original(has_expired: true) == "abcdef"
}

test "an empty file is exact, wherever it was written" {
  var office = Office([("a", "")])
  office.write(job, "a", "X", :offset(each(0, 3)))
  expect office.original() == "exact "
}

test "each byte is from the first change to touch it, or from the file now, or lost" {
  var office = Office([("a", "abcdefgh")])
  office.write(job, "a", "XX", :offset(1))
  office.write(secretary, "a", "0123", :offset(0))
  office.write(job, "a", "YY", :offset(2))
  expect office.original() == "0bc3efgh"
  office.act(secretary, :truncate("a", 6))
  expect office.original() == "0bc3ef??"
  office.act(secretary, :remove("a"))
  expect office.original() == "?bc3????"
}

test "a byte that was cut off before the session reached it is lost, whatever is there now" {
  var office = Office([("a", "abcdef")])
  office.write(job, "a", "X", :offset(0))
  office.act(secretary, :truncate("a", 3))
  office.write(job, "a", "YY", :end_of_file)
  office.write(job, "a", "ZZ", :offset(3))
  office.write(secretary, "a", "!?", :end_of_file)
  expect office.original() == "abc??!"
}

test "holes aren't lost, whether they're in the history or in the file" {
  var office = Office([("a", "ab")])
  office.write(secretary, "a", "c", :offset(5))
  office.write(job, "a", "XX", :offset(1))
  match each(0..3) {
    0 => {}
    1 => office.write(job, "a", "")
    else => office.act(job, :remove("a"))
  }

  expect office.original() == "ab...c"
}

test "a first change that skips a hole isn't exact, since someone may fill it" {
  var office = Office([("a", "")])
  office.write(secretary, "a", "ab", :offset(2))
  office.write(job, "a", "XX", :offset(2))
  office.write(secretary, "a", "0", :offset(0))
  expect office.original() == "0.ab"
}

// The job writes once to "abcdef" in an older image, and then the secretary appends.
fn from_older_record(text: Str, at: change.Position) -> Text {
  var office = Office([("a", "abcdef")])
  office.write(job, "a", text, at)
  office.recorders[job].changes[0].old_size = none
  office.write(secretary, "a", "!", :end_of_file)
  office.original()
}

test "an older record tells the size if the write ran past the end" {
  expect from_older_record("STUVWXYZ", :whole_file) == "exact abcdef"
  expect from_older_record("XYZ", :offset(4)) == "abcdef"
}

test "if an older record doesn't tell the size, a copy isn't exact, and ends at the last byte found" {
  expect from_older_record("XY", :whole_file) == "abcdef"
  expect from_older_record("UVWXYZ", :whole_file) == "abcdef!"
  expect from_older_record("X", :offset(1)) == "abcdef!"
  expect from_older_record("XY", :end_of_file) == "abcdef"
}
