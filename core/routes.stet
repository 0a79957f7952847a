// The open handles, and the route by which each arrived.
//
// A route is a chain of steps, each pointing to the one before. Steps never change, so routes that
// start alike can share them, and opening something from a deep handle copies nothing.

import ./index { Place }
import ./name { Name, SavedName }
import ./problem { Problem }
import ./volume { root }

// A route is known by the index of its last step.
pub type Route = Size

// This step is its own previous one. It's never dropped, so its users aren't counted.
pub const root_route: Route = 0

// `users` counts the handles that are at this step, and the steps that come straight after it.
// `trail` is for the proofs, and lists the nodes of the whole route after the root.
type Step {
  place: Place,
  name: SavedName,
  previous: Route,
  users: Size,
  trail: ProofOnly<List<u32>>,
}

// A step that a path has taken, and that no handle has kept yet.
pub data NewStep { place: Place, name: Name }

// An open file or folder. Once it's closed, or its disk has been mounted again, every call refuses
// it. Nothing ties it to one disk, so use it only with the one that opened it.
pub type Handle { mount: u64, number: Int }

pub Handle is Equal

// `vacant` lists the steps that have been dropped. An IdMap would do that job, but a development
// build checks all of one at each call, which makes a deep route take quadratic time.
pub type Routes {
  mount: u64,
  steps: List<Step> = [
    Step {
      place: root,
      name: :packed(0, 0),
      previous: root_route,
      users: 0,
      trail: proof_only([]),
    },
  ],
  vacant: List<Route> = [],
  handles: Map<Handle, Route> = Map(),
  handles_opened: Int = 0,
}

pub fn Routes.new(mount: u64) -> Routes {
  claim result.is_sound(root_route)

  Routes { mount }
}

pub fn Routes.of(self, handle: Handle) -> Route {
  claim if succeeds and @is_sound(root_route) { @is_live(result) }

  @handles.get(handle) else fail Problem.closed_handle
}

// Returns where a route ends.
pub fn Routes.end_of(self, route: Route) -> Place {
  claim if @is_sound(root_route) and @is_live(route) {
    result.node == (@trail(route).last() else root.node)
  }

  @steps[route].place
}

// Returns a route without its last step. The root's stays as it is.
pub fn Routes.above(self, route: Route) -> Route {
  claim if @is_sound(root_route) and @is_live(route) {
    @is_live(result) and @trail(result) == without_last(@trail(route))
  }

  @steps[route].previous
}

pub fn Routes.path(self, route: Route) -> Text {
  var names = List<Text>(), rest = route
  while rest != root_route {
    names.push(@steps[rest].name.bytes().into_text_lossy())
    rest = @above(rest)
  }

  names.reverse()
  "/" + names.join("/")
}

// Adds steps to a route, and counts one user of the result.
fn Routes.extend(edit self, start: Route, new_steps: [NewStep]) -> Route {
  proved require @is_sound(root_route) and @is_live(start)
  claim @is_sound(result) and @keeps_live_routes_of(old self)
  claim @trail(result) == (old self).trail(start) + new_steps.map(step => step.place.node)

  if start != root_route { @steps[start].users += 1 }
  var route = start
  for step in new_steps { route = @add_step(route, step) }

  route
}

// The new step takes the caller's place as a user of `previous`, and the caller uses the new step.
fn Routes.add_step(edit self, previous: Route, new_step: NewStep) -> Route {
  proved require @is_sound(previous)
  claim @is_sound(result) and @keeps_live_routes_of(old self)
  claim @trail(result) == (old self).trail(previous) + [new_step.place.node]

  spec trail = @trail(previous) + [new_step.place.node]
  step = Step {
    place: new_step.place,
    name: new_step.name.saved(),
    previous,
    users: 1,
    trail: proof_only(trail),
  }

  if @vacant.pop() is some(route) {
    @steps[route] = step
    return route
  }

  @steps.push(step)
  @steps.size - 1
}

// Drops the steps that are left with no user, from the last one back, and returns their nodes.
fn Routes.drop_user(edit self, route: Route) -> List<u32> {
  proved require @is_sound(route)
  claim @is_sound(root_route) and @steps.size == old @steps.size
  claim every i in 0..@steps.size { @trail(i) == (old self).trail(i) }

  var nodes = List<u32>(), rest = route
  while rest != root_route {
    invariant @is_sound(rest) and @steps.size == old @steps.size
    invariant every i in 0..@steps.size { @trail(i) == (old self).trail(i) }

    @steps[rest].users -= 1
    if @steps[rest].users > 0 { break }
    nodes.push(@steps[rest].place.node)
    @vacant.push(rest)
    rest = @steps[rest].previous
  }

  nodes
}

// Opens a handle whose route is `start` and then the new steps.
pub fn Routes.open(edit self, start: Route, new_steps: [NewStep]) -> Handle {
  proved require @is_sound(root_route) and @is_live(start)
  claim @is_sound(root_route) and @changes_only(result, old self)
  claim (old self).trail_of(result) is none
  claim @trail_of(result) == some((old self).trail(start) + new_steps.map(step => step.place.node))

  route = @extend(start, new_steps)
  handle = Handle { mount: @mount, number: @handles_opened }
  @handles_opened += 1
  @handles[handle] = route
  handle
}

// Gives a handle another route, and returns the nodes of the steps that this drops.
pub fn Routes.reroute(edit self, handle: Handle, start: Route, new_steps: [NewStep]) -> List<u32> {
  proved require @is_sound(root_route) and @is_live(start)
  claim @is_sound(root_route) and @changes_only(handle, old self)
  claim if succeeds {
    @trail_of(handle) == some((old self).trail(start) + new_steps.map(step => step.place.node))
  }

  old_route = @of(handle)
  route = @extend(start, new_steps)
  @handles[handle] = route
  @drop_user(old_route)
}

// Returns the nodes of the steps that this drops.
pub fn Routes.close(edit self, handle: Handle) -> List<u32> {
  proved require @is_sound(root_route)
  claim @is_sound(root_route) and @changes_only(handle, old self) and @trail_of(handle) is none

  route = @handles.swap_remove(handle) else fail Problem.closed_handle
  @drop_user(route)
}

// The claims are written in terms of these definitions.

pub spec fn Routes.trail(self, route: Int) -> [u32] {
  if 0 <= route < @steps.size { @steps[route].trail } else { [] }
}

// Returns the nodes that a handle came through after the root, or none if it isn't open.
pub spec fn Routes.trail_of(self, handle: Handle) -> [u32]? { @trail(try @handles.get(handle)) }

pub spec fn without_last(trail: [u32]) -> [u32] { trail[..max(trail.size - 1, 0)] }

pub spec fn Routes.is_live(self, route: Int) -> Bool {
  0 <= route < @steps.size and (route == root_route or @steps[route].users > 0)
}

pub spec fn Routes.changes_only(self, handle: Handle, before: Routes) -> Bool {
  every other: Handle {
    other == handle or @trail_of(other) == before.trail_of(other)
  }
}

spec fn Routes.keeps_live_routes_of(self, before: Routes) -> Bool {
  every i in 0..before.steps.size {
    if before.is_live(i) { @is_live(i) and @trail(i) == before.trail(i) }
  }
}

// Every step's count of users is right, given that the caller is one more user of `held`. So a step
// isn't reused while a route runs through it.
pub spec fn Routes.is_sound(self, held: Int) -> Bool {
  @is_live(held)
    and @steps[root_route].place == root
    and @steps[root_route].previous == root_route
    and @trail(root_route).size == 0
    and (every handle, route in @handles { handle.number < @handles_opened and @is_live(route) })
    and (every route in @vacant { route < @steps.size and not @is_live(route) })
    and (every j in 0..@vacant.size {
      every i in 0..j { @vacant[i] != @vacant[j] }
    })
    and (every i in 1..@steps.size {
      if @steps[i].users > 0 {
        @is_live(@steps[i].previous)
          and @trail(i) == @trail(@steps[i].previous) + [@steps[i].place.node]
      }
    })
    and every i in 1..@steps.size {
      @steps[i].users
        == Int(i == held)
          + @steps.count(step => step.users > 0 and step.previous == i)
          + @handles.values().count(route => route == i)
    }
}
