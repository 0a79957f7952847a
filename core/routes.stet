// The open handles, and the route by which each arrived.
//
// A route is a chain of steps, each pointing to the one before. Steps never change, so routes that
// start alike can share them, and opening something from a deep handle copies nothing.
//
// A step has to keep its node from being freed, but most are dropped before anything is. So new
// steps are only listed, and take hold of their nodes when something is about to be freed.

part route_rules

import ./index { Place }
import ./name { Name, SavedName }
import ./problem { Problem }
import ./volume { root }

// A route is known by the index of its last step.
pub type Route = Size

// This step is its own previous one. It's never dropped, so its users aren't counted.
pub const root_route: Route = 0

// `users` counts the handles that are at this step, and the steps that come straight after it.
// `trail` is for the proofs, and lists the whole route after the root.
type Step {
  place: Place,
  name: SavedName,
  previous: Route,
  users: Size,
  trail: ProofOnly<List<Hop>>,
}

const no_name = SavedName.packed(0, 0)

// Whether the step at some index holds its node. It's `listed` while the index is in `unheld`, and
// only a step that has been dropped is `loose`, apart from the root's.
type Grip = loose | listed | holding

// A step that a path has taken, and that no handle has kept yet.
pub data NewStep { place: Place, name: Name }

// An open file or folder. It works only with the FileSystem that opened it, until it's closed.
pub type Handle { owner: u64, number: Size, seat: Size }

pub Handle is Equal

// Where an open handle is. `number` is that handle's, or `no_handle` if the seat is empty.
type Seat { number: Int, route: Route }

const no_handle = -1

// `owner` tells this file system's handles from any other's.
//
// `vacant` lists the steps that have been dropped. An IdMap would do that job, but a development
// build checks all of one at each call, which makes a deep route take quadratic time.
pub type Routes {
  pub readonly owner: u64,
  steps: List<Step> = [
    Step { place: root, name: no_name, previous: root_route, users: 0, trail: proof_only([]) },
  ],
  vacant: List<Route> = [],
  grips: List<Grip> = [:loose],
  unheld: List<Route> = [],
  seats: List<Seat> = [],
  empty_seats: List<Size> = [],
  handles_opened: Size = 0,
}

pub fn Routes.new(owner: u64) -> Routes {
  claim result.is_sound(root_route) and every id: u32 { result.hold_count(id) == 0 }

  Routes { owner }
}

inline fn Routes.is_open(self, handle: Handle) -> Bool {
  handle.owner == @owner
    and handle.seat < @seats.size
    and @seats[handle.seat].number == handle.number
}

pub inline fn Routes.of(self, handle: Handle) -> Route {
  claim if succeeds and @is_sound(root_route) { @is_live(result) }

  if not @is_open(handle) { fail Problem.closed_handle }
  @seats[handle.seat].route
}

// Returns where a route ends.
pub fn Routes.end_of(self, route: Route) -> Place {
  claim if @is_sound(root_route) and @is_live(route) { result == last_place(@trail(route)) }

  @steps[route].place
}

// Returns a route without its last step. The root's stays as it is.
pub fn Routes.above(self, route: Route) -> Route {
  claim if @is_sound(root_route) and @is_live(route) {
    @is_live(result) and @trail(result) == without_last(@trail(route))
  }

  @steps[route].previous
}

pub fn Routes.path(self, route: Route) -> Text {
  proved require @is_sound(root_route) and @is_live(route)
  claim result == text_of(@trail(route))

  if route == root_route { return "/" }

  var trail = List<Route>(), rest = route, path = List<u8>()
  while rest != root_route {
    invariant @trail(route) == @trail(rest) + trail.map(step => @hop(step)).reversed()

    trail.push(rest)
    rest = @above(rest)
  }

  for at, step in reverse trail {
    invariant path == joined(@trail(route)[..trail.size - at])

    path.push('/')
    @steps[step].name.append_to(edit path)
  }

  path.into_text() else panic("every name was cut from a text")
}

// Adds steps to a route, and counts one user of the result.
fn Routes.extend(edit self, start: Route, new_steps: [NewStep]) -> Route {
  proved require @is_sound(root_route) and @is_live(start)
  claim @is_sound(result) and @keeps_live_routes_of(old self) and @has_same_holds(old self)
  claim @trail(result) == (old self).trail(start) + hops_of(new_steps)

  if start != root_route { @steps[start].users += 1 }
  var route = start
  for step in new_steps { route = @add_step(route, step) }

  route
}

// The new step takes the caller's place as a user of `previous`, and the caller uses the new step.
fn Routes.add_step(edit self, previous: Route, new_step: NewStep) -> Route {
  proved require @is_sound(previous)
  claim @is_sound(result) and @keeps_live_routes_of(old self) and @has_same_holds(old self)
  claim @trail(result) == (old self).trail(previous) + [new_step.hop()]

  spec trail = @trail(previous) + [new_step.hop()]
  step = Step {
    place: new_step.place,
    name: new_step.name.saved(),
    previous,
    users: 1,
    trail: proof_only(trail),
  }

  if @vacant.pop() is some(route) {
    @steps[route] = step
    @list_unheld(route)
    return route
  }

  @steps.push(step)
  @grips.push(:loose)
  @list_unheld(@steps.size - 1)
  @steps.size - 1
}

inline fn Routes.list_unheld(edit self, route: Route) {
  if @grips[route] is :listed { return }
  @grips[route] = :listed
  @unheld.push(route)
}

// Returns the nodes of the steps that don't hold them yet, which the caller then holds for them.
pub fn Routes.take_hold(edit self) -> List<u32> {
  proved require @is_sound(root_route)
  claim @is_sound(root_route) and @has_same_routes(old self) and @holds_more(result, old self)
  claim every id: u32 {
    if @is_on_a_route(id) { @hold_count(id) > 0 }
  }

  var nodes = List<u32>()
  while @unheld.pop() is some(route) {
    invariant @is_sound(root_route) and @has_same_routes(old self) and @holds_more(nodes, old self)

    is_live = @steps[route].users > 0
    @grips[route] = if is_live { :holding } else { :loose }
    if is_live { nodes.push(@steps[route].place.node) }
  }

  prove every id: u32 {
    if @is_on_a_route(id) { @hold_count(id) > 0 }
  } by {
    routes_are_held(self, id)
  }

  nodes
}

// Drops the steps that are left with no user, from the last one back, and returns the nodes that
// they held.
fn Routes.drop_user(edit self, route: Route) -> List<u32> {
  proved require @is_sound(route)
  claim @is_sound(root_route) and @steps.size == old @steps.size
  claim every i in 0..@steps.size { @trail(i) == (old self).trail(i) }
  claim (old self).holds_more(result, self)

  var nodes = List<u32>(), rest = route
  while rest != root_route {
    invariant @is_sound(rest) and @steps.size == old @steps.size
    invariant every i in 0..@steps.size { @trail(i) == (old self).trail(i) }
    invariant (old self).holds_more(nodes, self)

    spec before = self
    @steps[rest].users -= 1
    if @steps[rest].users == 0 and @grips[rest] is :holding {
      @grips[rest] = :loose
      nodes.push(@steps[rest].place.node)
    }

    proof one_step_changes(self, before, rest)
    if @steps[rest].users > 0 { break }
    @steps[rest].name = no_name  // A long one owns memory, and the step may never be used again.
    @vacant.push(rest)
    rest = @steps[rest].previous
  }

  nodes
}

// Opens a handle whose route is `start` and then the new steps.
pub fn Routes.open(edit self, start: Route, new_steps: [NewStep]) -> Handle {
  proved require @is_sound(root_route) and @is_live(start)
  claim @is_sound(root_route) and @changes_only(result, old self)
  claim not (old self).has_numbered(result) and @has_same_holds(old self)
  claim @trail_of(result) == some((old self).trail(start) + hops_of(new_steps))

  route = @extend(start, new_steps)
  seat = @empty_seats.pop() else {
    @seats.push(Seat { number: no_handle, route: root_route })
    @seats.size - 1
  }

  @seats[seat] = Seat { number: @handles_opened, route }
  @handles_opened += 1
  Handle { owner: @owner, number: @seats[seat].number, seat }
}

// Gives a handle another route, and returns the nodes that its dropped steps held.
pub fn Routes.reroute(edit self, handle: Handle, start: Route, new_steps: [NewStep]) -> List<u32> {
  proved require @is_sound(root_route) and @is_live(start)
  claim @is_sound(root_route) and @changes_only(handle, old self)
  claim if succeeds {
    @trail_of(handle) == some((old self).trail(start) + hops_of(new_steps))
  }

  claim if succeeds { (old self).holds_more(result, self) } else { identical(self, old self) }

  old_route = @of(handle)
  route = @extend(start, new_steps)
  @seats[handle.seat].route = route
  @drop_user(old_route)
}

// Returns the nodes that the handle's dropped steps held.
pub fn Routes.close(edit self, handle: Handle) -> List<u32> {
  proved require @is_sound(root_route)
  claim @is_sound(root_route) and @changes_only(handle, old self) and @trail_of(handle) is none
  claim if succeeds { (old self).holds_more(result, self) } else { identical(self, old self) }

  route = @of(handle)
  @seats[handle.seat] = Seat { number: no_handle, route: root_route }
  @empty_seats.push(handle.seat)
  @drop_user(route)
}
