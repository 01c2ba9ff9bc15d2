// The volume's files and folders. Each has an id that it keeps when it's moved, and that's never
// given to another, so the history can follow a file through other sessions' renames.
import ./content { Content, SessionId, Stamp }

pub type NodeId = Size

// The top folder, which has no entry.
pub const root: NodeId = 0

pub data Place { folder: NodeId, name: Text }

// A directory entry, with the stamp of the change that made it.
pub data Entry { place: Place, stamp: Stamp }

// A file or folder by itself, as it's saved. A folder has no content.
pub data Node { id: NodeId, entry: Entry, content: Content? }

pub table Obstacle | message: Str {
  name_in_use      | "the name is in use"
  no_folder        | "its folder doesn't exist"
  inside_itself    | "a folder can't be inside itself"
  not_empty        | "the folder isn't empty"
}

pub type Tree {
  pub readonly entries: Map<NodeId, Entry>,
  pub contents: Map<NodeId, Content>,
  folders: Map<NodeId, Map<Text, NodeId>>,
  last_id: NodeId,
}
  // Each node is found under its name, so no name is ever given to a second one.
  claim every id, entry in @entries {
    @folders.get(entry.place.folder) is some(children) and children.get(entry.place.name) == id
  }

pub fn Tree.new() -> Tree {
  Tree {
    entries: Map(),
    contents: Map(),
    folders: Map.of_pairs([(root, Map<Text, NodeId>())]),
    last_id: root,
  }
}

// A node that isn't a file in this tree counts as an empty file.
pub spec fn Tree.file(self, id: NodeId) -> Content { @contents.get(id) else Content.new() }

// The id that the next new node gets.
pub spec fn Tree.next_id(self) -> Int { @last_id + 1 }

// Whether a node has its name from a session other than this one.
pub spec fn Tree.is_named_by_other(self, id: NodeId, session: SessionId) -> Bool {
  @entries.get(id) is some(entry) and entry.stamp.session != session
}

// Whether each name and byte that another session was the last to touch is as it was `before`.
pub spec fn Tree.keeps_others_work(self, before: Tree, session: SessionId) -> Bool {
  keeps_names = every id: NodeId {
    if before.is_named_by_other(id, session) { @entries.get(id) == before.entries.get(id) }
  }

  keeps_bytes = every id: NodeId {
    if before.contents.get(id) is some(was) {
      if @contents.get(id) is some(file) {
        file.keeps_others_bytes(was, session)
      } else {
        not was.has_others_bytes(session)
      }
    }
  }

  keeps_names and keeps_bytes
}

pub spec fn Tree.has(self, id: NodeId) -> Bool { @entries.has(id) or @contents.has(id) }

// Whether a node has the entry and the content that it had `before`.
pub spec fn Tree.agrees_on(self, before: Tree, id: NodeId) -> Bool {
  @entries.get(id) == before.entries.get(id) and @contents.get(id) == before.contents.get(id)
}

pub spec fn Tree.differs_only_in(self, before: Tree, id: NodeId) -> Bool {
  every other: NodeId { other == id or @agrees_on(before, other) }
}

// Whether each file and folder that it had `before` has the same name and bytes.
pub spec fn Tree.only_adds_to(self, before: Tree) -> Bool {
  every id: NodeId { not before.has(id) or @agrees_on(before, id) }
}

// Whether all that has changed since `before` is that the next id has been given to a new node.
pub spec fn Tree.adds_one_to(self, before: Tree) -> Bool {
  id = before.next_id()
  @next_id() == id + 1 and not before.has(id) and @has(id) and @differs_only_in(before, id)
}

pub spec fn Tree.has_children(self, id: NodeId) -> Bool {
  @folders.get(id) is some(children) and children.size > 0
}

// Whether a place is in no folder, is another node's, or is inside the node itself.
pub spec fn Tree.is_closed_to(self, id: NodeId, place: Place) -> Bool {
  not @is_folder(place.folder)
    or (@child(place.folder, place.name) is some(holder) and holder != id)
    or @is_within(place.folder, id)
}

pub fn Tree.is_folder(self, id: NodeId) -> Bool { @folders.has(id) }

pub fn Tree.child(self, folder: NodeId, name: Str) -> NodeId? {
  (try @folders.get(folder)).get(name)
}

// Looks up a path such as a/b. The root's path is empty.
pub fn Tree.find(self, path: Str) -> NodeId? {
  if path.is_empty() { return root }
  var id = root
  for name in path.split('/') { id = try @child(id, name) }
  id
}

// Returns the place that a path names, whether or not it's in use, if its folder exists.
pub fn Tree.place_of(self, path: Str) -> Place? {
  (parent, some(name)) = path.cut_last('/') else return Place { folder: root, name: path }
  folder = try @find(parent)
  if @is_folder(folder) { Place { folder, name } } else { none }
}

pub fn Tree.path_of(self, id: NodeId) -> Text? {
  var names = List<Str>(), at = id
  while at != root {
    entry = try @entries.get(at)
    names.push(entry.place.name)
    at = entry.place.folder
  }

  names.reverse()
  names.join("/")
}

// Returns everything below a node, with each folder before what it holds.
pub fn Tree.descendants(self, top: NodeId) -> List<NodeId> {
  var found: List<NodeId> = [top], next = 0
  while next < found.size {
    if @folders.get(found[next]) is some(children) { found.append(children.values()) }
    next += 1
  }

  found.split_off(1)
}

fn Tree.is_within(self, id: NodeId, ancestor: NodeId) -> Bool {
  var at = id
  while at != ancestor and at != root { at = @entries[at].place.folder }
  at == ancestor
}

// Says why a node can't be given a place, if it can't.
pub fn Tree.obstacle(self, id: NodeId, place: Place) -> Obstacle? {
  claim (result is not none) == @is_closed_to(id, place)

  if not @is_folder(place.folder) { return :no_folder }
  if @child(place.folder, place.name) is some(holder) and holder != id { return :name_in_use }
  if @is_within(place.folder, id) { :inside_itself } else { none }
}

pub fn Tree.new_id(edit self) -> NodeId {
  @last_id += 1
  @last_id
}

// Adds a node that isn't in the tree.
pub fn Tree.insert(edit self, node: Node) fails Obstacle {
  require not @entries.has(node.id) and not @is_folder(node.id) and not @contents.has(node.id)
  claim @differs_only_in(old self, node.id)

  if @obstacle(node.id, node.entry.place) is some(obstacle) { fail obstacle }
  @folders[node.entry.place.folder][node.entry.place.name] = node.id
  @entries[node.id] = node.entry
  if node.content is some(file) { @contents[node.id] = file } else { @folders[node.id] = Map() }
}

pub fn Tree.move(edit self, id: NodeId, entry: Entry) fails Obstacle {
  require @entries.has(id)
  claim @differs_only_in(old self, id) and identical(@contents, old @contents)

  if @obstacle(id, entry.place) is some(obstacle) { fail obstacle }
  from = @entries[id].place
  _ = @folders[from.folder].swap_remove(from.name)
  @folders[entry.place.folder][entry.place.name] = id
  @entries[id] = entry
}

// Takes a file or an empty folder out of the tree.
pub fn Tree.remove(edit self, id: NodeId) -> Node fails Obstacle {
  require @entries.has(id)
  claim @differs_only_in(old self, id)

  if @folders.get(id) is some(children) and children.size > 0 { fail :not_empty }
  entry = @entries[id]
  _ = @folders[entry.place.folder].swap_remove(entry.place.name)
  _ = @folders.swap_remove(id)
  _ = @entries.swap_remove(id)
  Node { id, entry, content: @contents.swap_remove(id) }
}

// A tree is saved as a list of its nodes, with each folder before what it holds. Reading it inserts
// them one by one, so a damaged list can't make a loop or give two files one name.
pub data SavedTree { last_id: NodeId, nodes: List<Node> }

pub Tree is StandIn {
  fn stand_in(self) -> SavedTree {
    nodes =
      @descendants(root).map(id => Node { id, entry: @entries[id], content: @contents.get(id) })
    SavedTree { last_id: @last_id, nodes }
  }

  fn from_stand_in(take saved: SavedTree) -> Tree? {
    var tree = Tree.new()
    tree.last_id = saved.last_id
    for node in saved.nodes {
      if not root < node.id <= saved.last_id or tree.entries.has(node.id) { return none }
      tree.insert(node) catch _ { return none }
    }

    tree
  }
}
