// A copy of the tree on which an undo is rehearsed. It records each change as a step for the disk,
// and its claims say that those steps keep the rules. It also panics at a step that breaks one, so
// a mistake in the planner can't reach anyone's files from a build that wasn't proved.
import ./comparison { Comparison, Move }
import ./contents { Stamps }
import ./outcome { Place, is_approved, is_bystander, spares_bystanders }
import ./tree { Access, Tree, root }

// A name in a folder. `folder_path` is where that folder is when the step is taken.
pub data Spot { folder: Size, folder_path: Text, name: Text }

pub fn Spot.path(self) -> Text { tree.join(@folder_path, @name) }

// Entries are numbered as in today's tree, and each folder that's made gets the next number.
pub type Step =
  | move(entry: Size, from: Spot, to: Spot)
  | make_folder(at: Spot, original: Size, access: Access)
  | remove_folder(entry: Size, at: Spot, successor: Size)
  // `to` is a path in the set-aside folder.
  | set_aside(entry: Size, from: Spot, rival: Spot, to: Text, stamps: Stamps)

pub data Node {
  parent: Size,
  name: Text,
  is_folder: Bool,
  role: Size?,
  children: Map<Text, Size> = Map(),
  is_unread: Bool = false,
  successor: Size? = none,  // Once a folder is removed, this is the one that took its entries.
}

pub type Draft {
  pub readonly compared: read Comparison,
  pub readonly nodes: List<Node>,
  pub readonly steps: List<Step> = [],
  pub readonly approved: [Move],
  approved_entries: Set<Size>,
}
  claim @nodes.size >= @compared.now.entries.size
  claim are_linked(@nodes)
  claim every at, entry in @compared.now.entries {
    if is_bystander(@compared.now, @approved, at) { @nodes[at].parent == entry.parent }
  }
  claim every step in @steps { spares_bystanders(@compared.now, @approved, step) }
  claim every step in @steps { step is not :set_aside(_, _, _, _, _) }
  claim every node in @nodes { node.parent < @nodes.size }
  // The nodes are just what the steps make of today's tree.
  claim agree(@nodes, outcome.places_after(@compared, @steps))
  claim outcome.always_keeps_unapproved(@compared, @approved, @steps)
  // Only an inventoried entry can be out of place, and not its recreation.
  claim every at, node in @nodes {
    if node.role is some(role) {
      @compared.pairs.current.get(role) == some(some(at)) or is_home(@compared.was, @nodes, at)
    }
  }
  claim every at, node in @nodes {
    if node.successor is some(other) {
      other != at and other < @nodes.size and @nodes[other].role == node.role
    }
  }
  claim every method { @follows(old self) }

spec fn agree(nodes: [Node], places: [Place]) -> Bool {
  nodes.size == places.size and every at, node in nodes {
    places[at] == Place { folder: node.parent, role: node.role, successor: node.successor }
  }
}

pub spec fn Draft.role(self, entry: Int) -> Size? { (try @nodes.get(entry)).role }
pub spec fn Draft.folder_role(self, entry: Int) -> Size? { @role((try @nodes.get(entry)).parent) }

spec fn is_home(was: Tree, nodes: [Node], entry: Int) -> Bool {
  nodes.get(entry) is some(node)
    and node.role is some(role)
    and was.entries.get(role) is some(before)
    and nodes.get(node.parent) is some(folder)
    and folder.role == before.parent
}

pub spec fn Draft.is_settled(self, entry: Int) -> Bool {
  is_home(@compared.was, @nodes, entry)
    or (@nodes.get(entry) is some(node) and node.successor is not none)
}

// Whether a folder stands for the one that this original was in.
pub spec fn Draft.is_home_of(self, folder: Size, original: Size) -> Bool {
  @compared.was.entries.get(original) is some(before) and @role(folder) == before.parent
}

// Whether this draft could be a later state of that one.
pub spec fn Draft.follows(self, earlier: Draft) -> Bool {
  identical(@compared, earlier.compared)
    and @approved == earlier.approved
    and @steps.size >= earlier.steps.size
    and @nodes.size >= earlier.nodes.size
    and every at in 0..earlier.nodes.size { @role(at) == earlier.role(at) }
    and every at in 0..earlier.nodes.size { @is_settled(at) or not earlier.is_settled(at) }
}

// Whether this entry, and no other, has changed folders since that earlier state.
pub spec fn Draft.has_moved(self, earlier: Draft, entry: Size, folder: Size) -> Bool {
  every at: Size {
    @folder_role(at) == if at == entry { earlier.role(folder) } else { earlier.folder_role(at) }
  }
}

pub spec fn Draft.may_enter(self, entry: Size, folder: Size) -> Bool {
  @role(folder) == @folder_role(entry)
    or (is_approved(@approved, entry) and @role(entry) is some(role) and @is_home_of(folder, role))
}

spec fn are_linked(nodes: [Node]) -> Bool {
  every folder, node in nodes {
    every name: Text {
      if node.children.get(name) is some(child) {
        root < child < nodes.size and nodes[child].parent == folder and nodes[child].name == name
      }
    }
  }
}

pub spec fn Draft.may_move(self, entry: Size) -> Bool {
  not is_bystander(@compared.now, @approved, entry)
}

pub fn Draft.new(compared: Comparison, approved: [Move]) -> Draft {
  var nodes = List<Node>()
  for at, entry in compared.now.entries {
    invariant are_linked(nodes)

    role = compared.roles[at]
    nodes.push(Node {
      parent: entry.parent,
      name: entry.name,
      is_folder: entry.kind is :folder,
      role,
      is_unread: entry.is_unread,
    })

    if at != root { nodes[entry.parent].children[entry.name] = at }
  }

  Draft { compared, nodes, approved, approved_entries: Set.of(approved.map(move => move.entry)) }
}

pub fn Draft.child(self, folder: Size, name: Str) -> Size? { @nodes[folder].children.get(name) }

pub fn Draft.is_within(self, entry: Size, top: Size) -> Bool {
  var at = entry
  while at != top and at != root { at = @nodes[at].parent }
  at == top
}

// Whether an entry is approved, began inside one that is, or is a folder that was made here.
fn Draft.is_carried(self, entry: Size) -> Bool {
  entries = @compared.now.entries
  var at = entry
  while at != root and at < entries.size and not @approved_entries.has(at) {
    at = entries[at].parent
  }

  at != root
}

pub fn Draft.move(edit self, entry: Size, folder: Size, name: Str) {
  proved require @may_move(entry) and @may_enter(entry, folder)

  // Without approval, an entry may only pass between two folders that stand for the same one.
  require @approved_entries.has(entry) or @nodes[folder].role == @nodes[@nodes[entry].parent].role
  require @child(folder, name) is none

  claim @has_moved(old self, entry, folder)

  if @is_within(folder, entry) { panic("a folder can't go inside itself") }
  if not @is_carried(entry) {
    panic("only what's approved may move, with what's inside it")
  }

  from = @spot(@nodes[entry].parent, @nodes[entry].name)
  _ = @nodes[from.folder].children.swap_remove(from.name)
  @steps.push(:move(entry, from, @spot(folder, name)))
  @nodes[folder].children[name] = entry
  @nodes[entry].parent = folder
  @nodes[entry].name = name
}

pub fn Draft.make_folder(edit self, parent: Size, name: Str, role: Size, access: Access) -> Size {
  proved require @is_home_of(parent, role)
  require @child(parent, name) is none

  made = @nodes.size
  @steps.push(:make_folder(@spot(parent, name), role, access))
  @nodes.push(Node { parent, name, is_folder: true, role })
  @nodes[parent].children[name] = made
  made
}

// `successor` is the folder that has taken its entries.
pub fn Draft.remove_folder(edit self, folder: Size, successor: Size) {
  require @nodes[folder].is_folder and @nodes[folder].children.is_empty()
  require successor != folder
  proved require @may_move(folder) and successor < @nodes.size and @role(successor) == @role(folder)

  claim every at: Size { @folder_role(at) == (old self).folder_role(at) }

  at = @spot(@nodes[folder].parent, @nodes[folder].name)
  _ = @nodes[at.folder].children.swap_remove(at.name)
  @nodes[folder].successor = successor
  @steps.push(:remove_folder(folder, at, successor))
}

pub fn Draft.spot(self, folder: Size, name: Str) -> Spot {
  var names = List<Str>(), at = folder
  while at != root {
    names.push(@nodes[at].name)
    at = @nodes[at].parent
  }

  Spot { folder, folder_path: names.reversed().join("/"), name }
}
