// An open volume: the tree and the history, on an image. Nothing is saved until `commit`.
import bytes { Bytes }
import io
import ./change { Action, Position, Recorder, Refusal, VolumePath }
import ./content { Content, SessionId, covers }
import ./history { History }
import ./image as images { Access, Damage, Image, block_size, blocks_of }
import ./outcome { Outcome }
import ./range { total_size }
import ./rescue { FileCopy, Rescue }
import ./stamps
import ./tree { NodeId, Tree }
import ./undo { Progress }

data Catalog { tree: Tree, history: History, undos: Map<SessionId, Progress> = Map() }

Catalog is Bytes { is_saved = true }

pub type Volume {
  image: Image,
  catalog: Catalog,
  // Whether a change has dropped the history since the volume was opened, because it was damaged.
  pub readonly has_dropped_history: Bool = false,
}

pub fn format(path: Path, history_limit: Size) {
  images.create(path, bytes.encode(Catalog { tree: Tree(), history: History(history_limit) }))
}

pub fn Volume.open(path: Path, access: Access) -> Volume {
  claim if succeeds and access is :read_write { result.keeps_all() }

  (image, saved) = images.open(path, access)
  catalog = bytes.try_decode<Catalog>(saved) else fail Damage.bad_catalog
  var volume = Volume { image, catalog }
  if access is :read_write { volume.keep_blocks() }
  volume
}

// Whether no block can be given out that the history or a file still needs.
spec fn Volume.keeps_all(self) -> Bool {
  keeps_history(@image, @catalog.history)
    and every _, file in @catalog.tree.contents { keeps_file(@image, file) }
}

spec fn keeps_history(image: Image, history: History) -> Bool {
  every block: Size {
    if history.uses(block) { image.is_in_use(block) }
  }
}

spec fn keeps_file(image: Image, file: Content) -> Bool {
  every offset: Size { keeps_byte(image, file, offset) }
}

spec fn keeps_byte(image: Image, file: Content, offset: Int) -> Bool {
  :stored(shift) = file.cell_at(offset).source else return true
  image.is_in_use((offset + shift) / block_size)
}

// There's no free list to get out of step. A block is free if no file or record refers to it.
fn Volume.keep_blocks(edit self) {
  claim if succeeds { @keeps_all() }

  @catalog.history.keep_blocks(edit @image)
  for _, file in @catalog.tree.contents {
    invariant keeps_history(@image, @catalog.history)

    keep_file(edit @image, file)
  }
}

fn keep_file(edit image: Image, file: Content) {
  claim if succeeds {
    keeps_file(image, file)
      and every block: Size { image.is_in_use(block) or not (old image).is_in_use(block) }
  }

  extents = file.extents(0, file.size())
  for index, extent in extents {
    invariant every offset: Size {
      if covers(extents[..index], offset) { keeps_byte(image, file, offset) }
    }

    if extent.addresses() is some(addresses) { image.keep(blocks_of(addresses)) }
  }
}

pub fn Volume.commit(take self) fails io.Error { @image.commit(bytes.encode(@catalog)) }

pub fn Volume.tree(self) -> read Tree { @catalog.tree }

pub fn Volume.history(self) -> read History { @catalog.history }

// Whether the action has been stamped and counted as this session's, and as nobody else's.
spec fn Catalog.has_applied(self, before: Catalog, session: Str, action: Action) -> Bool {
  id = before.history.id_of(session)
  numbers = stamps.Numbers {
    session: id,
    after: before.history.count_of(id),
    last: @history.count_of(id),
  }

  stamps.are_right(@tree, before.tree, action, numbers)
    and @history.keeps_names(before.history)
    and @history.sessions.get(id)?.name == session
    and every other: SessionId {
      other == id or @history.count_of(other) == before.history.count_of(other)
    }
}

// Damage isn't among its failures, so none can stop a change once the volume has been opened.
pub fn Volume.apply(edit self, session: Str, action: Action) fails Refusal | io.Error {
  claim if succeeds { @catalog.has_applied(old @catalog, session, action) }
  claim if succeeds {
    stamps.adds_what_it_should(@catalog.tree, old @catalog.tree, action)
  }

  claim if succeeds { @catalog.history.keeps_limit(old @catalog.history) }

  var recorder = Recorder { last: @catalog.history.resume(session) }
  spec first = recorder.last
  recorder.apply(edit @catalog.tree, action)
  spec last = recorder.last
  for index, change in take recorder.changes {
    invariant @catalog.history.count_of(first.session) == first.number + index

    expiry = @catalog.history.add(edit @image, change)
    if expiry is :all_for_damage { @has_dropped_history = true }
  }

  // Every change has gone into the history, even a removal, which leaves no stamp behind.
  prove @catalog.history.count_of(first.session) == last.number
}

pub fn Volume.write(edit self, session: Str, path: VolumePath, position: Position, data: [u8])
    fails Refusal | io.Error {
  claim if succeeds { @catalog.history.keeps_limit(old @catalog.history) }
  claim if succeeds {
    last Image.store returned addresses
      and total_size(addresses) == data.size
      and @catalog.has_applied(old @catalog, session, :write(path, position, addresses))
  }

  addresses = @image.store(data)
  @apply(session, :write(path, position, addresses))
}

pub fn Volume.set_limit(edit self, limit: Size) fails io.Error {
  claim if succeeds { @catalog.history.is_limited_to(old @catalog.history, limit) }

  // No file or name changes, and nor does what's left of any undo.
  claim identical(@catalog, Catalog { ..old @catalog, history: @catalog.history })

  expiry = @catalog.history.set_limit(edit @image, limit)
  if expiry is :all_for_damage { @has_dropped_history = true }
}

pub data UnknownSession { name: Text }

pub fn Volume.undo(edit self, name: Str) -> Outcome {
  // Every byte and name that a session of another name touched last stays as it is.
  claim every id: SessionId {
    if id == (old @catalog.history).id_of(name) {
      @catalog.tree.keeps_others_work(old @catalog.tree, id)
    }
  }

  // Each change that earlier undos have left is reversed or listed, and what's listed is left.
  claim if succeeds and @catalog.history.find_session(name) is some(id) {
    pending = (old @catalog.undos.get(id) else Progress {}).pending(result.changes)
    undo.is_complete(
      @catalog.tree,
      old @catalog.tree,
      id,
      pending,
      result.changes,
      result.conflicts,
    )
      and @catalog.undos.get(id) is some(progress)
      and progress.remembers(result.changes, result.conflicts)
  }

  // A file that the session created and another has adopted loses none of its bytes.
  claim if succeeds and @catalog.history.find_session(name) is some(id) {
    pending = (old @catalog.undos.get(id) else Progress {}).pending(result.changes)
    undo.keeps_adopted_by_move(@catalog.tree, old @catalog.tree, id, pending)
      and undo.keeps_adopted_by_edit(@catalog.tree, old @catalog.tree, id, pending, result.changes)
  }

  // It only leaves zeros after a file's data as far as a cut.
  claim if succeeds and @catalog.history.find_session(name) is some(id) {
    pending = (old @catalog.undos.get(id) else Progress {}).pending(result.changes)
    undo.keeps_zeros_only_to_cuts(@catalog.tree, old @catalog.tree, pending)
  }

  // What's left of other sessions' undos stays as it is.
  claim every id: SessionId {
    id == (old @catalog.history).id_of(name)
      or @catalog.undos.get(id) == (old @catalog.undos).get(id)
  }

  // It changes no history, and nothing at all if it fails.
  claim identical(@catalog.history, old @catalog.history)
  claim if fails { identical(@catalog, old @catalog) }

  // It reports on the session that was named, and on that one's latest changes with none skipped.
  claim if succeeds {
    result.session == @catalog.history.sessions.get(@catalog.history.id_of(name))
      and every index, change in result.changes {
        change.stamp.session == @catalog.history.id_of(name)
          and change.stamp.number == result.session.count - index
      }
  }

  // It's incomplete exactly if some of the session's changes weren't there to be undone.
  claim if succeeds {
    (result.verdict() is :incomplete) == (result.changes.size < result.session.count)
  }

  // It only says "undone" if nothing is missing or listed.
  claim if succeeds {
    (result.verdict() is :undone)
      == (result.changes.size == result.session.count and result.conflicts.is_empty())
  }

  // All that it reads from the image is that one chain.
  claim History.chain.calls.size <= 1
  claim never uses files except [History.chain]

  id = @catalog.history.find_session(name) else fail UnknownSession { name }
  changes = @catalog.history.chain(edit @image, id)
  edit progress = @catalog.undos.get_or_insert(id, Progress {})
  conflicts = undo.undo(edit @catalog.tree, id, changes, edit progress)
  Outcome { session: @catalog.history.sessions[id], changes, conflicts }
}

// The copies may push out the records that they came from. Their blocks aren't reused for that,
// since none is freed before the volume is next opened, and by then the copies refer to them.
pub fn Volume.save_copies(edit self, session: Str, plan: Rescue) {
  claim if succeeds { @catalog.tree.only_adds_to(old @catalog.tree) }
  claim if succeeds { @catalog.history.keeps_limit(old @catalog.history) }
  claim if succeeds {
    are_saved(@catalog.tree, (old @catalog.tree).next_id() + plan.folders.size, plan.copies)
  }

  for index, path in plan.folders {
    invariant @catalog.tree.next_id() == (old @catalog.tree).next_id() + index

    @apply(session, :make_folder(path))
  }

  spec first = @catalog.tree.next_id()
  for index, each in plan.copies {
    invariant @catalog.tree.next_id() == first + index
    invariant are_saved(@catalog.tree, first, plan.copies[..index])

    @apply(session, :make_copy(each.path, each.original.content, each.original.size))
  }
}

// Whether the files with ids from `first` on have these copies' bytes.
spec fn are_saved(tree: Tree, first: Int, copies: [FileCopy]) -> Bool {
  every index, each in copies {
    NodeId.of(first + index) is some(id)
      and tree.file(id).is_copy_of(each.original.content, each.original.size)
  }
}

const zeros = [u8(0); 1 << 16]

pub fn Volume.read<E>(edit self, path: VolumePath, emit: fn([u8]) fails E) {
  file = @catalog.tree.contents[change.existing_file(@catalog.tree, path)]
  for extent in file.extents(0, file.size()) {
    if extent.addresses() is some(addresses) {
      @image.read(addresses, emit)
    } else {
      for at in extent.range.start..extent.range.end by zeros.size {
        emit(zeros.first_items(extent.range.end - at))
      }
    }
  }
}
