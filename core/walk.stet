// Follows paths. A folder has no one parent, so ".." undoes the step that led to it.

import ./folder { is_valid_name }
import ./problem { Problem }
import ./routes { NewStep, Route, Routes, root_route }
import ./volume { Volume }

// Where a path leads, and how: by a route that a handle already has, and then by new steps.
pub data Walk { start: Route, steps: List<NewStep> }

pub fn Walk.node(self, routes: Routes) -> u32 { @steps.last()?.node else routes.end_of(@start) }

// A path that starts with "/" is followed from the root, and any other from the end of `base`.
pub fn follow(volume: Volume, routes: Routes, base: Route, path: Str) -> Walk {
  from path
  proved require routes.is_sound(root_route) and routes.is_live(base)
  claim if succeeds { routes.is_live(result.start) }

  if path.is_empty() { fail Problem.bad_path }

  var walk = Walk { start: if path.starts_with("/") { root_route } else { base }, steps: [] }
  for name in path.split('/') {
    match name {
      "" | "." => {}
      ".." => if walk.steps.pop() is none { walk.start = routes.above(walk.start) }
      else => {
        node = volume.find(walk.node(routes), name) else fail Problem.missing
        walk.steps.push(NewStep { node, name })
      }
    }
  }

  walk
}

// Returns the path of the folder that holds a path's last name, and that name.
pub fn split_last(path: Str) -> (Str, Str) {
  trimmed = path.trim_end_chars("/")
  (before, after) = trimmed.cut_last('/')
  name = after else before
  if not is_valid_name(name) { fail Problem.bad_path }
  (if after is none { "." } else { trimmed[..before.size + 1] }, name)
}
