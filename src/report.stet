// The text that the commands print.
import printf
import shlex
import ./change { Refusal }
import ./image { Damage }
import ./tree { Tree, root }

// A faulty program may have put anything in a name.
fn quoted(name: Str) -> Text { printf.replace_control_chars(shlex.quote(name)) }

pub fn listing(tree: Tree) -> Text {
  paths = tree.descendants(root).map(id => (tree.path_of(id) else panic("it's in the tree"), id))
  var text = ""
  for (path, id) in paths.sorted() {
    if tree.contents.get(id) is some(file) {
      text.add("{file.size()}\t{quoted(path)}\n")
    } else {
      text.add("-\t{quoted(path)}/\n")
    }
  }

  text
}

pub fn refusal(refused: Refusal) -> Text {
  reason = match refused.problem {
    :missing => "no such file or folder"
    :is_folder => "it's a folder"
    :too_large => "the file would be too large"
    :blocked(obstacle) => obstacle.message
  }

  "{quoted(refused.path)}: {reason}"
}

pub fn damage(found: Damage) -> Text {
  match found {
    :no_header => "it isn't a volume, or both of its headers are damaged"
    :bad_catalog => "its catalog is damaged"
    :bad_block(block) => "block {block} is damaged"
    :bad_history => "its history is damaged"
  }
}
