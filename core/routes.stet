// The open handles, and the route by which each arrived.
//
// A route is a chain of steps, each pointing to the one before. Steps never change, so routes that
// start alike can share them, and opening something from a deep handle copies nothing.

import idmap { Id, IdMap }
import ./problem { Problem }

// A route is known by its last step. The root's has no steps, and is none.
pub type Route = Id<Step>?

// `users` counts the handles that are at this step, and the steps that come straight after it.
pub type Step { node: u32, name: Text, previous: Route, users: Int = 0 }

// A step that a path has taken, and that no handle has kept yet.
pub data NewStep { node: u32, name: Str }

type Position { route: Route }

// An open file or folder. Once it's closed, every call refuses it. Nothing ties it to one file
// system, so use it only with the one that opened it.
pub type Handle { id: Id<Position> }

pub Handle is Equal

pub type Routes { steps: IdMap<Step>, handles: IdMap<Position> }

pub fn Routes.new() -> Routes { Routes { steps: IdMap.new(), handles: IdMap.new() } }

pub fn Routes.of(self, handle: Handle) -> Route {
  position = @handles.get(handle.id) else fail Problem.closed_handle
  position.route
}

// Returns the node where a route ends, or none for the root's route.
pub fn Routes.end_of(self, route: Route) -> u32? { @steps.at(try route).node }

// Returns a route without its last step. The root's stays as it is.
pub fn Routes.above(self, route: Route) -> Route { @steps.at(try route).previous }

pub fn Routes.path(self, route: Route) -> Text {
  var names = List<Str>(), rest = route
  while rest is some(id) {
    names.push(@steps.at(id).name)
    rest = @steps.at(id).previous
  }

  names.reverse()
  "/" + names.join("/")
}

// Adds steps to a route. The caller has to put a handle at the result.
fn Routes.extend(edit self, start: Route, new_steps: [NewStep]) -> Route {
  var route = start
  for step in new_steps {
    @add_user(route)
    route = @steps.add(Step { node: step.node, name: step.name, previous: route })
  }

  route
}

fn Routes.add_user(edit self, route: Route) {
  if route is some(id) { @steps.at(id).users += 1 }
}

// Drops the steps that are left with no user, from the last one back, and returns their nodes.
fn Routes.drop_user(edit self, route: Route) -> List<u32> {
  var nodes = List<u32>(), rest = route
  while rest is some(id) {
    edit step = @steps.at(id)
    step.users -= 1
    if step.users > 0 { break }
    nodes.push(step.node)
    rest = step.previous
    _ = @steps.remove(id)
  }

  nodes
}

// Opens a handle whose route is `start` and then the new steps.
pub fn Routes.open(edit self, start: Route, new_steps: [NewStep]) -> Handle {
  route = @extend(start, new_steps)
  @add_user(route)
  Handle { id: @handles.add(Position { route }) }
}

// Gives a handle another route, and returns the nodes of the steps that this drops.
pub fn Routes.reroute(edit self, handle: Handle, start: Route, new_steps: [NewStep]) -> List<u32> {
  old_route = @of(handle)
  route = @extend(start, new_steps)
  @add_user(route)
  @handles.at(handle.id).route = route
  @drop_user(old_route)
}

// Returns the nodes of the steps that this drops.
pub fn Routes.close(edit self, handle: Handle) -> List<u32> {
  position = @handles.remove(handle.id) else fail Problem.closed_handle
  @drop_user(position.route)
}
