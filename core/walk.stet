// Follows paths. A folder has no one parent, so ".." undoes the step that led to it.

import ./index { Place, likely_key }
import ./name { Name, bytes_decide_words, first_name, is_reserved, name_at, name_is_cut }
import ./problem { Problem }
import ./routes { Hop, NewStep, Route, Routes, last_place, hop, hops_of, root_route, without_last }
import ./volume { Volume }

// How many of a path's names are fetched together.
const lookahead = 8

// Where a path leads, and how: by a route that a handle already has, and then by new steps.
pub data Walk { start: Route, steps: List<NewStep> }

fn Walk.place(self, routes: Routes) -> Place { @steps.last()?.place else routes.end_of(@start) }

// A path that starts with "/" is followed from the root, and any other from the end of `base`.
pub fn start_of(path: [u8], base: Route) -> Route {
  claim result == root_route or result == base

  if path.first() == '/' { root_route } else { base }
}

// Starts to fetch what a path from a folder will need, guessing that each folder on it is where it
// was made.
pub fn prefetch(volume: Volume, from: Place, path: [u8]) {
  volume.prefetch_after(from)
  var key = from.key, at = Int(path.first() == '/')
  for _ in 0..lookahead {
    if at >= path.size { return }
    name = name_at(path, at)
    at += name.bytes.size + 1
    if name.is_dots() { continue }
    volume.index.prefetch(key, name)
    key = likely_key(key, name)
  }
}

// Takes one step along a path, of which `rest` is left.
inline fn enter(volume: Volume, folder: Place, name: Name, path: [u8], rest: Size) -> Place {
  claim if look_up(volume, folder, name.bytes) fails problem {
    fails problem
  } else {
    succeeds and result == look_up(volume, folder, name.bytes)
  }

  proof bytes_decide_words(name, name_at(name.bytes, 0))
  place = volume.find(folder, name) else fail Problem.missing
  if rest < path.size and place.key != likely_key(folder.key, name) {
    prefetch(volume, place, path[rest..])
  }

  place
}

// Follows a path from the end of `start`.
pub fn follow(volume: Volume, routes: Routes, start: Route, path: [u8]) -> Walk {
  from path
  proved require routes.is_sound(root_route) and routes.is_live(start)
  claim if succeeds { routes.is_live(result.start) } else { fails :missing | :not_a_folder }

  spec whole = spelled(volume, routes.trail(start), path)
  claim if whole fails problem { fails problem } else { succeeds and result.trail(routes) == whole }

  var walk = Walk { start, steps: [] }, place = routes.end_of(start), at = Int(path.first() == '/')
  walk.steps.reserve(4)
  while at < path.size {
    spec rest = spelled(volume, walk.trail(routes), path[min(at, path.size)..])

    invariant at >= 0 and routes.is_live(walk.start) and place == last_place(walk.trail(routes))
    invariant if whole fails problem { rest fails problem } else { whole == rest }

    name = name_at(path, at)
    at += name.bytes.size + 1
    if not name.is_dots() {
      place = enter(volume, place, name, path, at)
      walk.steps.push(NewStep { place, name })
    } else if name.bytes.size == 2 {
      if walk.steps.pop() is none { walk.start = routes.above(walk.start) }
      place = walk.place(routes)
    }
  }

  if not place.is_folder() { volume.disk.prefetch(volume.nodes[place.node].chain) }
  walk
}

// Returns where `follow` would end. It only keeps the steps if the path has a "..".
pub fn find(volume: Volume, routes: Routes, start: Route, path: [u8]) -> Place {
  proved require routes.is_sound(root_route) and routes.is_live(start)
  claim succeeds or fails :missing | :not_a_folder

  spec whole = spelled(volume, routes.trail(start), path)
  claim if whole fails problem { fails problem } else { succeeds and result == last_place(whole) }

  var place = routes.end_of(start), at = Int(path.first() == '/')
  spec var trail = routes.trail(start)
  while at < path.size {
    spec rest = spelled(volume, trail, path[min(at, path.size)..])

    invariant at >= 0 and place == last_place(trail)
    invariant if whole fails problem { rest fails problem } else { whole == rest }

    name = name_at(path, at)
    at += name.bytes.size + 1
    if not name.is_dots() {
      place = enter(volume, place, name, path, at)
      spec trail += [hop(name.bytes, place)]
    } else if name.bytes.size == 2 {
      return follow(volume, routes, start, path).place(routes)
    }
  }

  place
}

// Returns the part of a path before its last name, and that name.
pub inline fn split_last(path: [u8]) -> ([u8], Name) {
  claim fails == is_reserved(last_name(path))
  claim if succeeds {
    result.0 == parent_path(path) and result.1.bytes == last_name(path)
  } else {
    fails :bad_path
  }

  var end = path.size
  while end > 0 and path[end - 1] == '/' {
    invariant 0 <= end <= path.size and trimmed(path[..end]) == trimmed(path)

    end -= 1
  }

  prove trimmed(path) == path[..end] and (end == path.size or path[end] == '/')
  start = path[..end].find_last('/').map(slash => slash + 1) else 0
  name = name_at(path, start)
  if name.is_dots() { fail Problem.bad_path }
  (path[..start], name)
}

// The claims are written in terms of these definitions.

// The route that a path spells, when it's followed from the end of `trail`.
pub spec fn spelled(volume: Volume, trail: [Hop], path: [u8]) -> [Hop] fails Problem {
  decreases path.size

  if path.size == 0 { return trail }
  name = first_name(path)
  spelled(volume, after_name(volume, trail, name), path[min(name.size + 1, path.size)..])
}

spec fn after_name(volume: Volume, trail: [Hop], name: [u8]) -> [Hop] fails Problem {
  if name == "" or name == "." { return trail }
  if name == ".." { return without_last(trail) }
  trail + [hop(name, look_up(volume, last_place(trail), name))]
}

// What the table of names has for a name in a folder.
spec fn look_up(volume: Volume, folder: Place, name: [u8]) -> Place fails Problem {
  if not folder.is_folder() { fail :not_a_folder }
  if name.size > Size.max_items() { fail :missing }  // No real list is that long.
  entry = volume.index.find(folder.key, name_at(name, 0)) else fail :missing
  entry.place
}

pub spec fn parent_path(path: [u8]) -> [u8] {
  claim result.size <= trimmed(path).size

  slash = trimmed(path).find_last_where(byte => byte == '/') else return []
  path[..slash + 1]
}

pub spec fn last_name(path: [u8]) -> [u8] { trimmed(path)[parent_path(path).size..] }

spec fn trimmed(path: [u8]) -> [u8] {
  claim result.is_prefix_of(path) and every i in result.size..path.size { path[i] == '/' }

  if path.last() == '/' { trimmed(path[..path.size - 1]) } else { path }
}

spec fn Walk.trail(self, routes: Routes) -> [Hop] { routes.trail(@start) + hops_of(@steps) }
