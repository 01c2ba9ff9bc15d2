// A tree that several sessions work on, with its bytes and history kept in memory.
import ./change { Action, Position, Recorder }
import ./conflict { Conflict }
import ./content { SessionId, Stamp }
import ./range { Range }
import ./tree { NodeId, Tree, root }
import ./undo { Progress }

pub const setup: SessionId = 0
pub const job: SessionId = 1
pub const secretary: SessionId = 2
pub const helper: SessionId = 3

pub data Office { tree: Tree, disk: List<u8>, recorders: List<Recorder>, progress: List<Progress> }

// Returns an office in which `setup` has written these files. A path that ends in / is a folder.
pub fn Office.new(files: [(Str, Str)] = []) -> Office {
  recorders = List.filled_by(4, id => Recorder { last: Stamp { session: u32(id), number: 0 } })
  var office = Office {
    tree: Tree.new(),
    disk: [],
    recorders,
    progress: List.filled(4, Progress {}),
  }

  for (path, text) in files {
    if path.strip_suffix("/") is some(folder) {
      office.act(setup, :make_folder(folder))
    } else {
      office.write(setup, path, text)
    }
  }

  office
}

// A refused action leaves the tree as it was, as a refused command does.
pub fn Office.act(edit self, session: SessionId, action: Action) {
  var draft = copy @tree
  @recorders[session].apply(edit draft, action)
  @tree = draft
}

pub fn Office.store(edit self, bytes: [u8]) -> Range {
  @disk.push('?')
  @disk.extend(bytes)
  Range { start: @disk.size - bytes.size, end: @disk.size }
}

// The text is stored in pieces, as it is when it crosses blocks that aren't neighbors.
pub fn Office.write(
  edit self,
  session: SessionId,
  path: Str,
  text: Str,
  at: Position = :whole_file,
) {
  addresses = text.bytes.chunks(3).map(piece => @store(piece))
  @act(session, :write(path, at, addresses))
}

pub fn Office.undo(edit self, session: SessionId) -> List<Conflict> {
  undo.undo(edit @tree, session, @recorders[session].changes.reversed(), edit @progress[session])
}

// A file's bytes, with a dot for each zero.
pub fn Office.text_of(self, id: NodeId) -> Text {
  file = @tree.contents[id]
  var text = ""
  for extent in file.extents(0, file.size()) {
    for offset in extent.range.start..extent.range.end {
      text.push_char(
        if extent.cell.source is :stored(shift) { Char(@disk[offset + shift]) } else { '.' }
      )
    }
  }

  text
}

// Describes the whole tree, as in "forms/ forms/a=text".
pub fn Office.state(self) -> Text {
  @tree.descendants(root)
    .map(id => {
      path = @tree.path_of(id) else panic("it's in the tree")
      if @tree.is_folder(id) { "{path}/" } else { "{path}={@text_of(id)}" }
    })
    .sorted()
    .join(" ")
}
