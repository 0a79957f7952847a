// The open handles, and the route by which each arrived.
//
// A route is a chain of steps, each pointing to the one before. Steps never change, so routes that
// start alike can share them, and opening something from a deep handle copies nothing.

import ./problem { Problem }
import ./volume { root }

// A route is known by the index of its last step.
pub type Route = Size

// This step is its own previous one. It's never dropped, so its users aren't counted.
pub const root_route: Route = 0

// `users` counts the handles that are at this step, and the steps that come straight after it.
type Step { node: u32, name: Text, previous: Route, users: Size = 0 }

// A step that a path has taken, and that no handle has kept yet.
pub data NewStep { node: u32, name: Str }

// An open file or folder. Once it's closed, every call refuses it. Nothing ties it to one file
// system, so use it only with the one that opened it.
pub type Handle { number: Int }

pub Handle is Equal

// `vacant` lists the steps that have been dropped. An IdMap would do that job, but a development
// build checks all of one at each call, which makes a deep route take quadratic time.
pub type Routes {
  steps: List<Step> = [Step { node: root, name: "", previous: root_route }],
  vacant: List<Route> = [],
  handles: Map<Handle, Route> = Map(),
  handles_opened: Int = 0,
}

pub fn Routes.new() -> Routes { Routes {} }

pub fn Routes.of(self, handle: Handle) -> Route {
  @handles.get(handle) else fail Problem.closed_handle
}

// Returns the node where a route ends.
pub fn Routes.end_of(self, route: Route) -> u32 { @steps[route].node }

// Returns a route without its last step. The root's stays as it is.
pub fn Routes.above(self, route: Route) -> Route { @steps[route].previous }

pub fn Routes.path(self, route: Route) -> Text {
  var names = List<Str>(), rest = route
  while rest != root_route {
    names.push(@steps[rest].name)
    rest = @above(rest)
  }

  names.reverse()
  "/" + names.join("/")
}

// Adds steps to a route, and counts a handle as a user of the result.
fn Routes.extend(edit self, start: Route, new_steps: [NewStep]) -> Route {
  var route = start
  for step in new_steps {
    @add_user(route)
    route = @add_step(Step { node: step.node, name: step.name, previous: route })
  }

  @add_user(route)
  route
}

fn Routes.add_step(edit self, take step: Step) -> Route {
  if @vacant.pop() is some(route) {
    @steps[route] = step
    return route
  }

  @steps.push(step)
  @steps.size - 1
}

fn Routes.add_user(edit self, route: Route) {
  if route != root_route { @steps[route].users += 1 }
}

// Drops the steps that are left with no user, from the last one back, and returns their nodes.
fn Routes.drop_user(edit self, route: Route) -> List<u32> {
  var nodes = List<u32>(), rest = route
  while rest != root_route {
    @steps[rest].users -= 1
    if @steps[rest].users > 0 { break }
    nodes.push(@end_of(rest))
    @vacant.push(rest)
    rest = @above(rest)
  }

  nodes
}

// Opens a handle whose route is `start` and then the new steps.
pub fn Routes.open(edit self, start: Route, new_steps: [NewStep]) -> Handle {
  route = @extend(start, new_steps)
  handle = Handle { number: @handles_opened }
  @handles_opened += 1
  @handles[handle] = route
  handle
}

// Gives a handle another route, and returns the nodes of the steps that this drops.
pub fn Routes.reroute(edit self, handle: Handle, start: Route, new_steps: [NewStep]) -> List<u32> {
  old_route = @of(handle)
  route = @extend(start, new_steps)
  @handles[handle] = route
  @drop_user(old_route)
}

// Returns the nodes of the steps that this drops.
pub fn Routes.close(edit self, handle: Handle) -> List<u32> {
  route = @handles.swap_remove(handle) else fail Problem.closed_handle
  @drop_user(route)
}
