// Follows paths. A folder has no one parent, so ".." undoes the step that led to it.

import ./index { Place, likely_key }
import ./name { Name, name_at }
import ./problem { Problem }
import ./routes { NewStep, Route, Routes, root_route }
import ./volume { Volume }

// How many of a path's names are fetched together.
const lookahead = 8

// Where a path leads, and how: by a route that a handle already has, and then by new steps.
pub data Walk { start: Route, steps: List<NewStep> }

fn Walk.place(self, routes: Routes) -> Place { @steps.last()?.place else routes.end_of(@start) }

// A path that starts with "/" is followed from the root, and any other from the end of `base`.
pub fn start_of(path: [u8], base: Route) -> Route {
  claim result == root_route or result == base

  if path.first() == '/' { root_route } else { base }
}

// Starts to fetch what a path from a folder will need, guessing that each folder on it is where it
// was made.
pub fn prefetch(volume: Volume, from: Place, path: [u8]) {
  volume.prefetch_after(from)
  var key = from.key, at = Int(path.first() == '/')
  for _ in 0..lookahead {
    if at >= path.size { return }
    name = name_at(path, at)
    at += name.bytes.size + 1
    if name.is_dots() { continue }
    volume.index.prefetch(key, name)
    key = likely_key(key, name)
  }
}

// Takes one step along a path, of which `rest` is left.
inline fn enter(volume: Volume, folder: Place, name: Name, path: [u8], rest: Size) -> Place {
  place = volume.find(folder, name) else fail Problem.missing
  if rest < path.size and place.key != likely_key(folder.key, name) {
    prefetch(volume, place, path[rest..])
  }

  place
}

// Follows a path from the end of `start`.
pub fn follow(volume: Volume, routes: Routes, start: Route, path: [u8]) -> Walk {
  from path
  proved require routes.is_sound(root_route) and routes.is_live(start)
  claim if succeeds { routes.is_live(result.start) } else { fails :missing | :not_a_folder }

  var walk = Walk { start, steps: [] }, place = routes.end_of(start), at = Int(path.first() == '/')
  walk.steps.reserve(4)
  while at < path.size {
    name = name_at(path, at)
    at += name.bytes.size + 1
    if not name.is_dots() {
      place = enter(volume, place, name, path, at)
      walk.steps.push(NewStep { place, name })
    } else if name.bytes.size == 2 {
      if walk.steps.pop() is none { walk.start = routes.above(walk.start) }
      place = walk.place(routes)
    }
  }

  if not place.is_folder() { volume.disk.prefetch(volume.nodes[place.node].chain) }
  walk
}

// Returns where `follow` would end. It only keeps the steps if the path has a "..".
pub fn find(volume: Volume, routes: Routes, start: Route, path: [u8]) -> Place {
  proved require routes.is_sound(root_route) and routes.is_live(start)
  claim succeeds or fails :missing | :not_a_folder

  var place = routes.end_of(start), at = Int(path.first() == '/')
  while at < path.size {
    name = name_at(path, at)
    at += name.bytes.size + 1
    if not name.is_dots() {
      place = enter(volume, place, name, path, at)
    } else if name.bytes.size == 2 {
      return follow(volume, routes, start, path).place(routes)
    }
  }

  place
}

// Returns the part of a path before its last name, and that name.
pub inline fn split_last(path: [u8]) -> ([u8], Name) {
  var end = path.size
  while end > 0 and path[end - 1] == '/' { end -= 1 }
  start = path[..end].find_last('/').map(slash => slash + 1) else 0
  name = name_at(path, start)
  if name.is_dots() { fail Problem.bad_path }
  (path[..start], name)
}
