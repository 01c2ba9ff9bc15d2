// Half-open ranges of byte offsets.

pub data Range { start: Size, end: Size } where start < end

pub fn Range.size(self) -> Size { @end - @start }

pub spec fn Range.has(self, offset: Int) -> Bool { @start <= offset < @end }

pub spec fn include(ranges: [Range], offset: Int) -> Bool {
  any range in ranges { range.has(offset) }
}

// Whether the ranges are ascending and disjoint.
pub spec fn ascend(ranges: [Range]) -> Bool {
  every later in 0..ranges.size {
    every earlier in 0..later { ranges[earlier].end <= ranges[later].start }
  }
}

pub spec fn end_by(ranges: [Range], limit: Int) -> Bool {
  every range in ranges { range.end <= limit }
}

pub spec fn total_size(ranges: [Range]) -> Int { ranges.sum(each => each.end - each.start) }

// Returns none if the range would be empty.
pub fn between(start: Size, end: Size) -> Range? {
  if start < end { Range { start, end } } else { none }
}

// Appends a range to a list, and joins it to the last one if they touch.
pub fn append(edit ranges: List<Range>, next: Range) {
  claim total_size(ranges) == total_size(old ranges) + next.size()
  claim every offset: Size {
    include(ranges, offset) == (include(old ranges, offset) or next.has(offset))
  }

  claim if ascend(old ranges) and end_by(old ranges, next.start) {
    ascend(ranges) and end_by(ranges, next.end)
  }

  if edit ranges.last() is some(last) and last.end == next.start {
    last = Range { start: last.start, end: next.end }
  } else {
    ranges.push(next)
  }
}

// Returns the parts of `ranges` that lie inside `window`. They have to be ascending and disjoint.
pub fn clip(ranges: [Range], window: Range) -> List<Range> {
  claim if ascend(ranges) {
    every offset: Size {
      include(result, offset) == (include(ranges, offset) and window.has(offset))
    }
  }

  var parts = List<Range>()
  for range in ranges[ranges.partition_point(each => each.end <= window.start)..] {
    part = between(max(range.start, window.start), min(range.end, window.end)) else break
    parts.push(part)
  }

  parts
}

test "ranges that touch are joined, and clipping keeps what's inside the window" {
  var ranges = List<Range>()
  for (start, end) in [(0, 2), (2, 4), (6, 9), (12, 13)] {
    append(edit ranges, Range { start, end })
  }

  expect ranges.size == 3
  expect clip(ranges, Range { start: 3, end: 7 })
    == [Range { start: 3, end: 4 }, Range { start: 6, end: 7 }]
  expect clip(ranges, Range { start: 4, end: 6 }).is_empty()
}
