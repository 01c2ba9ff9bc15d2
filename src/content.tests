type Small = Int where 0 <= it <= 12
data Stroke { start: Small, extra: Small, is_present: Bool, is_stamped: Bool, compacts: Bool }

fn cells_of(content: Content, start: Size, end: Size) -> List<Cell> {
  content.extents(start, end).flat_map(extent => List.filled(extent.range.size(), extent.cell))
}

test "an extent map agrees with a list of one cell for each byte" (
  strokes: List<Stroke>,
  from: Small,
) {
  var content = Content.new(), model = List.filled(30, untouched)
  for index, stroke in strokes {
    cell = if stroke.is_stamped {
      Cell {
        stamp: Stamp { session: 0, number: u32(index % 3) },
        source: if stroke.is_present { :zeros } else { :absent },
      }
    } else {
      untouched
    }

    end = stroke.start + stroke.extra + 1
    content.paint(Extent { range: Range { start: stroke.start, end }, cell })
    model[stroke.start..end].fill(cell)
    if stroke.compacts { content.compact() }

    expect cells_of(content, 0, 30) == model
    expect cells_of(content, from, 12) == model[from..12]
    expect content.size() == (model.find_last_where(each => each.source is :zeros) else -1) + 1
    expect content.reach() == (model.find_last_where(each => each != untouched) else -1) + 1
  }
}

test "compacting joins the pieces of an extent that was split" {
  cell = Cell { stamp: Stamp { session: 0, number: 1 }, source: :stored(100) }
  var content = Content.new()
  content.paint(Extent { range: Range { start: 0, end: 9 }, cell })
  content.paint(Extent { range: Range { start: 3, end: 5 }, cell })
  content.compact()
  expect content.extents(0, 9) == [Extent { range: Range { start: 0, end: 9 }, cell }]
}
