// What a session can do to the tree, and the record of what each change displaced.
import ./content { Cell, Content, Extent, Source, Stamp, covers, tile, untouched }
import ./range { Range, between, total_size }
import ./stamps
import ./tree { Entry, Node, NodeId, Obstacle, Place, Tree }

pub type VolumePath = Text where is_path(it), "has to be names joined by slashes, without . or .."

pub fn is_path(text: Str) -> Bool { text.split('/').all(name => name is not "" | "." | "..") }

pub type Position = whole_file | end_of_file | offset(Size)

pub type Action =
  // Creates the file if it's missing. The bytes are already in the image, at these addresses.
  | write(path: VolumePath, position: Position, addresses: List<Range>)
  | truncate(path: VolumePath, size: Size)
  | make_folder(path: VolumePath)
  // Creates a file that shares the stored bytes of `from`, and has zeros wherever that has none.
  | make_copy(path: VolumePath, from: Content, size: Size)
  // A file may replace another file.
  | move(from: VolumePath, to: VolumePath)
  // Removes a folder's contents too.
  | remove(path: VolumePath)

pub type Effect = wrote(displaced: List<Extent>) | created | moved(from: Entry) | removed(Node)

// `path` is where the node was just before the change, or where it was created.
pub data Change {
  stamp: Stamp,
  node: NodeId,
  path: Text,
  effect: Effect,
  // For a write, the file's size just before it. The records in an older image don't have this.
  old_size: Size? = none,
}

pub spec fn are_newest_first(changes: [Change]) -> Bool {
  every older in 0..changes.size {
    every newer in 0..older { changes[newer].stamp.number > changes[older].stamp.number }
  }
}

pub fn Change.displaced_extents(self) -> List<Extent> {
  claim match @effect {
    :wrote(displaced) => result == displaced
    :removed(node) => if node.content is some(file) {
      tile(result, 0, file.size()) and every extent in result { file.has_extent(extent) }
    } else {
      result.is_empty()
    }
    :created | :moved(_) => result.is_empty()
  }

  match @effect {
    :wrote(displaced) => displaced
    :removed(node) => if node.content is some(file) { file.extents(0, file.size()) } else { [] }
    :created | :moved(_) => []
  }
}

pub type Problem = missing | is_folder | too_large | blocked(Obstacle)
pub data Refusal { path: Text, problem: Problem }

// Stamps one session's changes and collects them. `last` is the stamp of its latest one.
pub data Recorder { last: Stamp, changes: List<Change> = [] }

// Whether it has only added changes since `before`, numbered one after another up to `last`.
pub spec fn Recorder.continues(self, before: Recorder) -> Bool {
  added = @changes.size - before.changes.size
  before.changes.is_prefix_of(@changes)
    and @last.session == before.last.session
    and @last.number == before.last.number + added
    and every index in before.changes.size..@changes.size {
      @changes[index].stamp.session == @last.session
        and @changes[index].stamp.number == @last.number - (@changes.size - 1 - index)
    }
}

pub spec fn Recorder.since(self, before: Recorder) -> [Change] {
  if before.changes.size <= @changes.size { @changes[before.changes.size..] } else { [] }
}

// If this fails, part of the action may have been done, so the caller has to drop the tree.
pub fn Recorder.apply(edit self, edit tree: Tree, action: Action) fails Refusal {
  claim @continues(old self)
  claim if succeeds { stamps.are_recorded(tree, old tree, @since(old self)) }
  claim if succeeds {
    stamps.are_right(tree, old tree, action, stamps.between(old @last, @last))
  }

  claim if succeeds { stamps.adds_what_it_should(tree, old tree, action) }

  match action {
    :write(path, position, addresses) => @write(edit tree, path, position, addresses)
    :truncate(path, size) => @truncate(edit tree, path, size)
    :make_folder(path) => { _ = @create(edit tree, path, none) }
    :make_copy(path, from, size) => @make_copy(edit tree, path, from, size)
    :move(from, to) => @move(edit tree, from, to)
    :remove(path) => @remove_all(edit tree, existing(tree, path))
  }
}

fn existing(tree: Tree, path: Str) -> NodeId {
  tree.find(path) else fail Refusal { path, problem: :missing }
}

pub fn existing_file(tree: Tree, path: Str) -> NodeId {
  id = existing(tree, path)
  if tree.is_folder(id) { fail Refusal { path, problem: :is_folder } }
  id
}

fn blocked(path: Str, obstacle: Obstacle) -> Refusal {
  Refusal { path, problem: :blocked(obstacle) }
}

fn place_for(tree: Tree, path: Str) -> Place {
  tree.place_of(path) else fail blocked(path, :no_folder)
}

// Fails as creating something at the path would.
pub fn check_free(tree: Tree, path: Str) {
  place = place_for(tree, path)
  if tree.child(place.folder, place.name) is not none { fail blocked(path, :name_in_use) }
}

fn Recorder.next_stamp(self) -> Stamp { Stamp { ..@last, number: @last.number + 1 } }

fn Recorder.record(
  edit self,
  node: NodeId,
  path: Str,
  take effect: Effect,
  old_size: Size? = none,
) {
  @last = @next_stamp()
  @changes.push(Change { stamp: @last, node, path, effect, old_size })
}

fn Recorder.create(edit self, edit tree: Tree, path: Str, take content: Content?) -> NodeId {
  claim @continues(old self)
  claim if succeeds {
    @since(old self) is [change] and change.node == result and change.effect is :created
  }

  claim if succeeds {
    result == (old tree).next_id()
      and tree.next_id() == result + 1
      and @last == (old self).next_stamp()
      and tree.differs_only_in(old tree, result)
      and not (old tree).entries.has(result)
      and not (old tree).contents.has(result)
      and tree.entries.get(result)?.stamp == @last
      and tree.contents.get(result) == old content
  }

  entry = Entry { place: place_for(tree, path), stamp: @next_stamp() }
  id = tree.new_id()
  tree.insert(Node { id, entry, content }) catch obstacle { fail blocked(path, obstacle) }
  @record(id, path, :created)
  id
}

// No block is ever written in place, so a later change to either file leaves the other alone.
fn Recorder.make_copy(edit self, edit tree: Tree, path: Str, from: Content, size: Size) {
  claim @continues(old self)
  claim if succeeds { stamps.are_recorded(tree, old tree, @since(old self)) }
  claim if succeeds {
    id = (old tree).next_id()
    tree.adds_one_to(old tree)
      and stamps.between(old @last, @last).has(tree.entries.get(id)?.stamp)
      and tree.file(id).is_copy_of(from, size)
      and every offset: Size {
        cell = tree.file(id).cell_at(offset)
        if offset < size {
          stamps.between(old @last, @last).has(cell.stamp)
        } else {
          cell == untouched
        }
      }
  }

  id = @create(edit tree, path, Content.new())
  pieces = from.extents(0, size).map(extent => (extent.range, extent.cell.source.or_zeros()))
  @overwrite(edit tree.contents[id], id, path, pieces)
}

fn Recorder.move(edit self, edit tree: Tree, from: Str, to: Str) {
  claim @continues(old self)
  claim if succeeds { stamps.are_recorded(tree, old tree, @since(old self)) }
  claim if succeeds {
    every id: NodeId {
      if stamps.is_replaced(old tree, from, to, id) {
        not tree.has(id)
      } else if from != to and id == (old tree).find(from) {
        stamps.between(old @last, @last).has(tree.entries.get(id)?.stamp)
          and tree.contents.get(id) == (old tree).contents.get(id)
      } else {
        tree.agrees_on(old tree, id)
      }
    }
  }

  id = existing(tree, from)
  if from == to { return }
  if tree.find(to) is some(other) and not tree.is_folder(id) and not tree.is_folder(other) {
    @remove(edit tree, other)
  }

  displaced = tree.entries[id]
  entry = Entry { place: place_for(tree, to), stamp: @next_stamp() }
  tree.move(id, entry) catch obstacle { fail blocked(to, obstacle) }
  @record(id, from, :moved(displaced))
}

fn Recorder.remove_all(edit self, edit tree: Tree, top: NodeId) {
  claim @continues(old self)
  claim stamps.are_removals(tree, old tree, @since(old self))
  claim every id: NodeId {
    if id == top or (old tree).descendants(top).has(id) {
      not tree.has(id)
    } else {
      tree.agrees_on(old tree, id)
    }
  }

  below = tree.descendants(top)
  for index, each in reverse below {
    invariant stamps.are_removals(tree, old tree, @since(old self))
    invariant every id: NodeId {
      if below[index..].has(id) { not tree.has(id) } else { tree.agrees_on(old tree, id) }
    }

    spec earlier = self
    @remove(edit tree, each)
    prove @since(old self) == earlier.since(old self) + @since(earlier)
  }

  spec emptied = self
  @remove(edit tree, top)
  prove @since(old self) == emptied.since(old self) + @since(emptied)
}

fn Recorder.remove(edit self, edit tree: Tree, id: NodeId) {
  claim @continues(old self)
  claim @since(old self) is [change]
    and change.node == id
    and change.effect is :removed(_)
    and stamps.is_true(change, tree, old tree)
  claim @last == (old self).next_stamp() and tree.differs_only_in(old tree, id) and not tree.has(id)

  path = tree.path_of(id) else panic("the node is in the tree")
  node = tree.remove(id) catch _ { panic("a folder is emptied first") }
  @record(id, path, :removed(node))
}

fn Recorder.write(edit self, edit tree: Tree, path: Str, position: Position, addresses: [Range]) {
  claim @continues(old self)
  claim if succeeds { stamps.are_recorded(tree, old tree, @since(old self)) }
  claim if succeeds {
    every id: NodeId, offset: Size {
      if stamps.is_written(old tree, path, position, addresses, id, offset) {
        stamps.between(old @last, @last).has(tree.file(id).cell_at(offset).stamp)
      } else {
        tree.file(id).cell_at(offset) == (old tree).file(id).cell_at(offset)
      }
    }
  }

  claim if succeeds {
    every id: NodeId {
      if (old tree).find(path) is none and id == (old tree).next_id() {
        stamps.between(old @last, @last).has(tree.entries.get(id)?.stamp)
      } else {
        tree.entries.get(id) == (old tree).entries.get(id)
      }
    }
  }

  id = if tree.find(path) is none {
    @create(edit tree, path, Content.new())
  } else {
    existing_file(tree, path)
  }

  edit file = tree.contents[id]
  var at: Size = match position {
    :whole_file => 0
    :end_of_file => file.size()
    :offset(offset) => offset
  }

  var pieces = List<(Range, Source)>()
  spec start = at
  for index, address in addresses {
    invariant at == start + total_size(addresses[..index])
    invariant run_from(pieces, start, at)

    end = Size.of(at + address.size()) else fail Refusal { path, problem: :too_large }
    pieces.push((Range { start: at, end }, :stored(address.start - at)))
    at = end
  }

  if position is :whole_file { cut_tail(file, at, edit pieces) }
  @overwrite(edit file, id, path, pieces)
}

fn Recorder.truncate(edit self, edit tree: Tree, path: Str, size: Size) {
  claim @continues(old self)
  claim if succeeds { stamps.are_recorded(tree, old tree, @since(old self)) }
  claim identical(tree.entries, old tree.entries)
  claim if succeeds {
    every id: NodeId, offset: Size {
      if stamps.is_resized(old tree, path, size, id, offset) {
        stamps.between(old @last, @last).has(tree.file(id).cell_at(offset).stamp)
      } else {
        tree.file(id).cell_at(offset) == (old tree).file(id).cell_at(offset)
      }
    }
  }

  id = existing_file(tree, path)
  edit file = tree.contents[id]
  var pieces = List<(Range, Source)>()
  if between(file.end_of_data_before(size), size) is some(added) { pieces.push((added, :zeros)) }
  cut_tail(file, size, edit pieces)
  @overwrite(edit file, id, path, pieces)
}

// Setting a file's size claims all that was ever after it, and not just what's there now.
// Otherwise, undoing an earlier truncation would attach the old tail to a file that someone has
// since replaced.
fn cut_tail(file: Content, size: Size, edit pieces: List<(Range, Source)>) {
  if between(size, file.reach()) is some(tail) { pieces.push((tail, :absent)) }
}

// Whether the pieces follow each other with no gaps, from `start` up to `end`.
spec fn run_from(pieces: [(Range, Source)], start: Int, end: Int) -> Bool {
  if pieces.size == 0 { return start == end }
  pieces[0].0.start == start
    and pieces[pieces.size - 1].0.end == end
    and start < end
    and every index in 1..pieces.size { pieces[index - 1].0.end == pieces[index].0.start }
}

spec fn spans(pieces: [(Range, Source)], offset: Int) -> Bool {
  pieces.size > 0 and pieces[0].0.start <= offset < pieces[pieces.size - 1].0.end
}

spec fn are_painted(file: Content, pieces: [(Range, Source)]) -> Bool {
  every piece in pieces {
    every offset: Size {
      if piece.0.has(offset) { file.cell_at(offset).source == piece.1 }
    }
  }
}

// Makes one change of pieces that follow each other with no gaps.
fn Recorder.overwrite(
  edit self,
  edit file: Content,
  id: NodeId,
  path: Str,
  pieces: [(Range, Source)],
) {
  proved require every index in 1..pieces.size { pieces[index - 1].0.end == pieces[index].0.start }
  claim @continues(old self)
  claim @last == if pieces.is_empty() { old @last } else { (old self).next_stamp() }
  claim every offset: Size {
    if spans(pieces, offset) {
      file.cell_at(offset).stamp == @last
    } else {
      file.cell_at(offset) == (old file).cell_at(offset)
    }
  }

  claim are_painted(file, pieces)
  claim pieces.is_empty()
    or (@since(old self) is [change]
      and change.node == id
      and stamps.was_made_to(change, old file)
      and change.effect is :wrote(displaced)
      and tile(displaced, pieces[0].0.start, pieces[pieces.size - 1].0.end))

  if pieces.is_empty() { return }
  var displaced = file.extents(pieces[0].0.start, pieces[pieces.size - 1].0.end)
  size = file.size()
  for edit extent in displaced {
    if extent.cell.source.is_present() { continue }
    extent.cell.source = if extent.range.start < size { :hole } else { :absent }
  }

  for index, (range, source) in pieces {
    invariant every done in 0..index { pieces[done].0.end <= pieces[index - 1].0.end }
    invariant are_painted(file, pieces[..index])

    // The pieces so far have the new stamp, and no other byte has changed.
    invariant every offset: Size {
      if spans(pieces[..index], offset) {
        file.cell_at(offset).stamp == @next_stamp()
      } else {
        file.cell_at(offset) == (old file).cell_at(offset)
      }
    }

    file.paint(Extent { range, cell: Cell { stamp: @next_stamp(), source } })
  }

  @record(id, path, :wrote(displaced), old_size: size)
}
