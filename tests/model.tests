// A plain file system, written from SPEC.md's words. It has no disk, no order and no counts. It
// finds loops, sizes and what's alive by looking at everything.

import multiparent { Problem }

pub data Node { is_folder: Bool, contents: List<u8> = [], names: Map<Text, Int> = Map() }

// The names that were followed from the root, and the node that each led to.
pub type Route = List<(Text, Int)>

// The root is node 0, and no node is ever removed.
pub data Model { nodes: List<Node> = [Node { is_folder: true }], handles: List<Route> = [] }

// A path, and the position in `handles` of the handle that it starts from.
pub data Place { path: Text, base: Int? }

// This stands in place of a position, for any handle that another file system opened.
pub const foreign_handle = -1

pub fn end_of(route: Route) -> Int { route.last()?.1 else 0 }

fn position_of(handle: Int) -> Int fails Problem {
  if handle == foreign_handle { fail :closed_handle }
  handle
}

fn Model.route(self, handle: Int) -> Route fails Problem { @handles[position_of(handle)] }

pub fn Model.up(edit self, handle: Int) fails Problem { @handles[position_of(handle)].pop() }

pub fn Model.close(edit self, handle: Int) fails Problem { @handles.remove(position_of(handle)) }

pub fn Model.go(edit self, handle: Int, path: Str) fails Problem {
  route = @follow(Place { path, base: handle })
  @handles[handle] = route
}

pub fn Model.follow(self, place: Place) -> Route fails Problem {
  var route: Route = if place.base is some(base) { @route(base) } else { [] }
  if place.path.starts_with("/") { route.clear() }
  for name in place.path.split('/') {
    if name == ".." {
      route.pop()
    } else if name != "" and name != "." {
      node = @nodes[end_of(route)]
      if not node.is_folder { fail :not_a_folder }
      route.push((name, node.names.get(name) else fail :missing))
    }
  }

  route
}

fn Model.parent_and_name(self, place: Place) -> (Int, Text) fails Problem {
  var parts = place.path.split('/').list()
  while parts.size > 1 and parts.last() == "" { parts.pop() }
  name = parts.pop() else ""
  if name is "" | "." | ".." { fail :bad_path }
  parts.push(".")
  (end_of(@follow(Place { ..place, path: parts.join("/") })), name)
}

// Returns these nodes and all that's inside them.
pub fn Model.reach(self, tops: [Int]) -> Set<Int> {
  var reached = Set.of(tops), done = 0
  while done < reached.size {
    for _, child in @nodes[reached.key_at(done)].names { reached.add(child) }
    done += 1
  }

  reached
}

pub fn Model.alive(self) -> Set<Int> {
  @reach([0] + @handles.flat_map(route => route.map(((_, node)) => node)))
}

// Returns the names in a folder that lead to a thing, or to a folder that has it inside.
pub fn Model.users(self, place: Place, folder_place: Place) -> List<Text> fails Problem {
  thing = end_of(@follow(place))
  folder = @nodes[end_of(@follow(folder_place))]
  if not folder.is_folder { fail :not_a_folder }
  folder.names.filter((_, child) => @reach([child]).has(thing)).keys().sorted()
}

fn Model.named(self, parent: Int, name: Str) -> Int? fails Problem {
  if not @nodes[parent].is_folder { fail :not_a_folder }
  @nodes[parent].names.get(name)
}

fn Model.add_name(edit self, parent: Int, name: Str, node: Int) fails Problem {
  is_taken = @named(parent, name) is not none
  if @reach([node]).has(parent) { fail :would_loop }
  if is_taken { fail :name_taken }
  @nodes[parent].names[name] = node
}

pub fn Model.make(edit self, place: Place, take node: Node) fails Problem {
  (parent, name) = @parent_and_name(place)
  if not node.is_folder and @named(parent, name) is some(existing) {
    if @nodes[existing].is_folder { fail :not_a_file }
    @nodes[existing] = node
    return
  }

  @nodes.push(node)
  @add_name(parent, name, @nodes.size - 1)
}

pub fn Model.link(edit self, place: Place, new_place: Place) fails Problem {
  node = end_of(@follow(place))
  (parent, name) = @parent_and_name(new_place)
  @add_name(parent, name, node)
}

pub fn Model.move(edit self, place: Place, new_place: Place) fails Problem {
  (parent, name) = @parent_and_name(place)
  (new_parent, new_name) = @parent_and_name(new_place)
  @add_name(new_parent, new_name, @named(parent, name) else fail :missing)
  @nodes[parent].names.swap_remove(name)
}

pub fn Model.move_over(edit self, place: Place, new_place: Place) fails Problem {
  (parent, name) = @parent_and_name(place)
  if new_place.path.ends_with("/") and @named(parent, name) is not none { fail :bad_path }
  (new_parent, new_name) = @parent_and_name(new_place)
  moved = @named(parent, name) else fail :missing
  if @named(new_parent, new_name) is some(replaced) {
    if (parent, name) == (new_parent, new_name) { return }
    if @reach([moved]).has(new_parent) { fail :would_loop }
    match (@nodes[moved].is_folder, @nodes[replaced].is_folder) {
      (false, true) => fail :not_a_file
      (true, false) => fail :not_a_folder
      else => @nodes[new_parent].names.swap_remove(new_name)
    }
  }

  @add_name(new_parent, new_name, moved)
  @nodes[parent].names.swap_remove(name)
}

pub fn Model.unlink(edit self, place: Place) fails Problem {
  if place.path.ends_with("/") { fail :bad_path }
  @remove_name(place)
}

fn Model.remove_name(edit self, place: Place) fails Problem {
  (parent, name) = @parent_and_name(place)
  if @named(parent, name) is none { fail :missing }
  @nodes[parent].names.swap_remove(name)
}

// Returns the things at or under a name that are its own, and those that are shared.
pub fn Model.split(self, place: Place) -> (Set<Int>, Set<Int>) fails Problem {
  var without = copy self
  without.remove_name(place)
  under = @reach([end_of(@follow(place))])

  // What's alive and has no name is the root, or is only kept by a handle.
  alive = @alive()
  named = Set.of(alive.keys().flat_map(id => @nodes[id].names.values()))
  elsewhere = without.reach([0] + alive.difference(named).keys())
  (under.difference(elsewhere), under.intersection(elsewhere))
}

pub fn Model.make_private(edit self, place: Place) fails Problem {
  (own, shared) = @split(place)
  (parent, name) = @parent_and_name(place)
  var copies = Map<Int, Int>()
  for original in shared {
    copies[original] = @nodes.size
    @nodes.push(@nodes[original])
  }

  for id in own.keys() + copies.values() {
    for _, edit child in @nodes[id].names { child = copies.get(child) else child }
  }

  edit named = @nodes[parent].names[name]
  named = copies.get(named) else named
}

pub fn Model.read(self, handle: Int, offset: Int, limit: Int) -> List<u8> fails Problem {
  node = @nodes[end_of(@route(handle))]
  if node.is_folder { fail :not_a_file }
  node.contents[min(offset, node.contents.size)..min(offset + limit, node.contents.size)]
}

pub fn Model.write(edit self, handle: Int, offset: Int, contents: [u8]) fails Problem {
  edit node = @nodes[end_of(@route(handle))]
  if node.is_folder { fail :not_a_file }
  for i, byte in contents {
    node.contents.grow_to(offset + i + 1, 0)
    node.contents[offset + i] = byte
  }
}

pub fn Model.resize(edit self, handle: Int, size: Size) fails Problem {
  edit node = @nodes[end_of(@route(handle))]
  if node.is_folder { fail :not_a_file }
  node.contents.grow_to(size, 0)
  node.contents.truncate(size)
}
