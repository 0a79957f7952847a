// The terms that the routes' claims are written in.

part of routes

// One step of a route: the name that was followed, and the place that it led to.
pub spec type Hop { pub name: List<u8>, pub node: u32, key: u32 }

pub spec fn hop(name: [u8], place: Place) -> Hop { Hop { name, node: place.node, key: place.key } }

spec fn NewStep.hop(self) -> Hop { hop(@name.bytes, @place) }

spec fn Routes.hop(self, route: Int) -> Hop {
  if @steps.get(route) is some(step) {
    hop(step.name.spelling(), step.place)
  } else {
    hop([], root)
  }
}

pub spec fn hops_of(steps: [NewStep]) -> [Hop] { steps.map(step => step.hop()) }

pub spec fn last_place(trail: [Hop]) -> Place {
  if trail.last() is some(last) { Place { node: last.node, key: last.key } } else { root }
}

spec fn passes(trail: [Hop], id: u32) -> Bool {
  any step in trail { step.node == id }
}

pub spec fn text_of(trail: [Hop]) -> [u8] {
  if trail.size == 0 { ['/'] } else { joined(trail) }
}

spec fn joined(trail: [Hop]) -> [u8] { trail.flat_map(step => ['/'] + step.name) }

pub spec fn Routes.trail(self, route: Int) -> [Hop] {
  if 0 <= route < @steps.size { @steps[route].trail } else { [] }
}

// Returns the steps that a handle took after the root, or none if it isn't open.
pub spec fn Routes.trail_of(self, handle: Handle) -> [Hop]? {
  if @is_open(handle) { @trail(@seats[handle.seat].route) } else { none }
}

pub spec fn without_last(trail: [Hop]) -> [Hop] { trail[..max(trail.size - 1, 0)] }

pub spec fn Routes.is_live(self, route: Int) -> Bool {
  0 <= route < @steps.size and (route == root_route or @steps[route].users > 0)
}

pub spec fn Routes.owns(self, handle: Handle) -> Bool { handle.owner == @owner }

pub spec fn Routes.has_numbered(self, handle: Handle) -> Bool { handle.number < @handles_opened }

pub spec fn Routes.changes_only(self, handle: Handle, before: Routes) -> Bool {
  @handles_opened >= before.handles_opened and every other: Handle {
    other == handle or @trail_of(other) == before.trail_of(other)
  }
}

// Whether the same handles are open, with the same steps and names.
pub spec fn Routes.has_same_routes(self, before: Routes) -> Bool {
  @owner == before.owner
    and @handles_opened == before.handles_opened
    and identical(@seats, before.seats)
    and identical(@steps, before.steps)
}

spec fn Routes.keeps_live_routes_of(self, before: Routes) -> Bool {
  every i in 0..before.steps.size {
    if before.is_live(i) { @is_live(i) and @trail(i) == before.trail(i) }
  }
}

// Every step's count of users is right, given that the caller is one more user of `held`. So a step
// isn't reused while a route runs through it.
pub spec fn Routes.is_sound(self, held: Int) -> Bool {
  @is_live(held)
    and @steps[root_route].place == root
    and @steps[root_route].previous == root_route
    and @trail(root_route).size == 0
    and @has_right_grips()
    and (every seat in @seats { seat.number < @handles_opened and @is_live(seat.route) })
    and (every seat in @seats { seat.number >= 0 or seat.route == root_route })
    and (every seat in @empty_seats {
      seat < @seats.size and @seats[seat] == Seat { number: no_handle, route: root_route }
    })
    and (every j in 0..@empty_seats.size {
      every i in 0..j { @empty_seats[i] != @empty_seats[j] }
    })
    and (every route in @vacant { route < @steps.size and not @is_live(route) })
    and (every j in 0..@vacant.size {
      every i in 0..j { @vacant[i] != @vacant[j] }
    })
    and (every i in 1..@steps.size {
      if @steps[i].users > 0 {
        @is_live(@steps[i].previous) and @trail(i) == @trail(@steps[i].previous) + [@hop(i)]
      }
    })
    and every i in 1..@steps.size {
      @steps[i].users
        == Int(i == held)
          + @steps.count(step => step.users > 0 and step.previous == i)
          + @seats.count(seat => seat.route == i)
    }
}

// Whether each step that's in use holds its node, or else is listed to take hold of it.
spec fn Routes.has_right_grips(self) -> Bool {
  @grips.size == @steps.size
    and @grips[root_route] is :loose
    and (every i in 1..@steps.size {
      @grips[i] is :listed or (@grips[i] is :holding) == (@steps[i].users > 0)
    })
    and (every i in 0..@steps.size { (@grips[i] is :listed) == @unheld.has(i) })
    and (every route in @unheld { route < @steps.size })
    and every j in 0..@unheld.size {
      every i in 0..j { @unheld[i] != @unheld[j] }
    }
}

// Whether an open handle is at a node, or came through it.
pub spec fn Routes.is_on_a_route(self, id: u32) -> Bool {
  opaque
  any handle: Handle { @trail_of(handle) is some(trail) and passes(trail, id) }
}

spec fn Routes.is_holding(self, route: Int, id: u32) -> Bool {
  0 <= route < min(@steps.size, @grips.size)
    and @grips[route] is :holding
    and @steps[route].place.node == id
}

// How many steps hold a node.
pub spec fn Routes.hold_count(self, id: u32) -> Int {
  range_list(0, @steps.size).count(route => @is_holding(route, id))
}

pub spec fn Routes.has_same_holds(self, other: Routes) -> Bool { @holds_more([], other) }

// Whether the steps hold all that `other`'s do, and these nodes too.
pub spec fn Routes.holds_more(self, nodes: [u32], other: Routes) -> Bool {
  every id: u32 { @hold_count(id) == other.hold_count(id) + nodes.count_of(id) }
}

proof fn one_step_changes(routes: Routes, before: Routes, changed: Int) {
  require 0 <= changed < routes.steps.size, routes.steps.size == before.steps.size
  require every route in 0..routes.steps.size {
    every id: u32 {
      route == changed or routes.is_holding(route, id) == before.is_holding(route, id)
    }
  }

  claim every id: u32 {
    routes.hold_count(id) - Int(routes.is_holding(changed, id))
      == before.hold_count(id) - Int(before.is_holding(changed, id))
  } by {
    count_differs_at(
      range_list(0, routes.steps.size),
      changed,
      route => routes.is_holding(route, id),
      route => before.is_holding(route, id),
    )
  }
}

// Once no step is waiting to take hold, all that's on a route is held.
proof fn routes_are_held(routes: Routes, id: u32) {
  require routes.is_sound(root_route), routes.unheld.size == 0
  claim if routes.is_on_a_route(id) { routes.hold_count(id) > 0 }

  prove every route in 0..routes.steps.size {
    if routes.is_live(route) and passes(routes.trail(route), id) { routes.hold_count(id) > 0 }
  } by {
    route_is_held(routes, route, id)
  }
}

proof fn route_is_held(routes: Routes, route: Int, id: u32) {
  require routes.is_sound(root_route), routes.unheld.size == 0
  require routes.is_live(route), passes(routes.trail(route), id)
  decreases routes.trail(route).size
  claim routes.hold_count(id) > 0

  if routes.steps[route].place.node != id {
    route_is_held(routes, routes.steps[route].previous, id)
  }
}

// No step goes on holding a node after the last handle has left it.
pub proof fn only_routes_are_held(routes: Routes, id: u32) {
  require routes.is_sound(root_route), routes.hold_count(id) > 0
  claim routes.is_on_a_route(id)

  if range_list(0, routes.steps.size).first_where(route => routes.is_holding(route, id))
      is some(route) {
    leads_to_a_handle(routes, route, id)
  }
}

// A step is only in use for a handle's sake, or for that of a step with a longer route.
proof fn leads_to_a_handle(routes: Routes, route: Int, id: u32) {
  require routes.is_sound(root_route), routes.is_live(route), passes(routes.trail(route), id)
  decreases routes.steps.sum(step => step.trail.size) - routes.trail(route).size
  claim routes.is_on_a_route(id)

  if routes.seats.find_where(seat => seat.route == route) is some(seat) {
    handle = Handle { owner: routes.owner, number: routes.seats[seat].number, seat }
    prove routes.trail_of(handle) == some(routes.trail(route))
  } else {
    if routes.steps.find_where(step => step.users > 0 and step.previous == route) is some(next) {
      leads_to_a_handle(routes, next, id)
    }
  }
}
