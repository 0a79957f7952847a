// Follows paths. A folder has no one parent, so ".." undoes the step that led to it.

import ./folder { is_valid_name }
import ./problem { Problem }
import ./volume { Volume, root }

// The nodes that a path has led through, from the root.
pub type Walk { nodes: List<u32> }

pub fn Walk.node(self) -> u32 { @nodes.last() else root }

pub fn follow(volume: Volume, path: Str) -> Walk {
  if path.is_empty() { fail Problem.bad_path }

  var walk = Walk { nodes: [] }
  for name in path.split('/') {
    match name {
      "" | "." => {}
      ".." => walk.nodes.pop()
      else => walk.nodes.push(volume.find(walk.node(), name) else fail Problem.missing)
    }
  }

  walk
}

// Returns the path of the folder that holds a path's last name, and that name.
pub fn split_last(path: Str) -> (Str, Str) {
  trimmed = path.trim_end_chars("/")
  (before, after) = trimmed.cut_last('/')
  name = after else before
  if not is_valid_name(name) { fail Problem.bad_path }
  (if after is none { "." } else { trimmed[..before.size + 1] }, name)
}
