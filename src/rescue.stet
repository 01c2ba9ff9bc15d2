// Decides which originals to save after an undo, and where. It changes nothing, so a dry run can
// show the same plan.
import ./change { Change, VolumePath }
import ./content { Content }
import ./original { Original }
import ./outcome { Outcome }
import ./tree { NodeId, Tree }

pub data FileCopy { path: VolumePath, original: Original }

// What to make, in this order. There are no folders if there are no copies.
pub data Rescue { folders: List<VolumePath> = [], copies: List<FileCopy> = [] }

// `tree` is as the undo left it. This fails if `folder` couldn't be made there.
pub fn plan(outcome: Outcome, tree: Tree, folder: VolumePath) -> Rescue {
  // An exact copy is of a file as it was just before the session's first change to it.
  claim if succeeds {
    every each in result.copies {
      not each.original.is_exact
        or (outcome.session.expired == 0 and any first in outcome.changes {
          is_first_change(first, outcome.changes) and each.original.is_file_before(first)
        })
    }
  }

  change.check_free(tree, folder)
  files = files_to_copy(outcome)
  paths = files.map(file => "{folder}/{file.path}")
  folders = folders_above(paths, folder)
  var names = Names { taken: Set.of(folders) }, copies = List<FileCopy>()
  for index, file in files {
    now = tree.contents.get(file.id) else Content.new()
    copies.push(FileCopy {
      // allow(slow-guard): It only reads this one path.
      path: names.take_free(paths[index]),
      original: original.piece_together(file.changes, now, outcome.session.expired > 0),
    })
  }

  Rescue { folders: folders.map(path => path), copies }
}

// Whether it's the oldest write to its file or removal of it. `changes` are newest first.
spec fn is_first_change(change: Change, changes: [Change]) -> Bool {
  any index, each in changes {
    each == change
      and change.effect is :wrote(_) | :removed(_)
      and every older in index + 1..changes.size {
        changes[older].node != change.node or not displaces_bytes(changes[older])
      }
  }
}

// `path` is from the session's oldest change to the file. `changes` are its writes to the file and
// its removals of it, oldest first.
data File { id: NodeId, path: Text, changes: List<Change> }

spec fn File.begins_in(self, changes: [Change]) -> Bool {
  @changes.first() is some(first) and is_first_change(first, changes)
}

// Returns them in the order of their first changes.
fn files_to_copy(outcome: Outcome) -> List<File> {
  claim every file in result { file.begins_in(outcome.changes) }

  listed = Set.of(outcome.conflicts.map(conflict => conflict.number))
  var wanted = Set<NodeId>()
  for change in outcome.changes {
    if displaces_bytes(change) and listed.has(change.stamp.number) { wanted.add(change.node) }
  }

  var paths = Map<NodeId, Text>(), files = Map<NodeId, File>()
  for index, change in reverse outcome.changes {
    invariant every _, file in files { file.begins_in(outcome.changes) }
    invariant every done in index..outcome.changes.size {
      older = outcome.changes[done]
      files.has(older.node) or not wanted.has(older.node) or not displaces_bytes(older)
    }

    id = change.node
    if change.effect is :created { _ = wanted.swap_remove(id) }
    if not wanted.has(id) { continue }

    path = paths.get_or_insert(id, change.path)
    if displaces_bytes(change) {
      files.get_or_insert(id, File { id, path, changes: [] }).changes.push(change)
    }
  }

  files.values()
}

fn displaces_bytes(change: Change) -> Bool {
  match change.effect {
    :wrote(_) => true
    :removed(node) => node.content is not none
    :created | :moved(_) => false
  }
}

// The folders that the paths need, from `top` down, with each before what it holds.
fn folders_above(paths: [Text], top: Str) -> List<Text> {
  var folders = Set<Text>()
  for path in paths {
    for end in top.size..path.size {
      if path[end] == '/' { folders.add(path[..end]) }
    }
  }

  folders.keys()
}

// `latest` has the path that was last given out for each one that was asked for, so that many files
// with one path don't each try all the names before theirs.
data Names { taken: Set<Text>, latest: Map<Text, Text> = Map() }

fn Names.take_free(edit self, wanted: Str) -> Text {
  edit path = @latest.get_or_insert(wanted, wanted)
  while @taken.has(path) { path.push('~') }
  @taken.add(path)
  path
}
