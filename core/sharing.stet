// Which of the things under a name are its own, and which are shared.
//
// There are no loops, so a thing is a name's own exactly when each of its names is that one, or is
// in one of that name's own folders. Counting those takes no look at the rest of the disk.

import ./contents
import ./usage { Usage }
import ./volume { Volume, root }

// A name's size report, in two parts that add up to it.
pub data Sharing {
  // What can only be reached by using the name.
  own: Usage,
  // What can also be reached without it, from the root or from a folder that only a handle keeps.
  shared: Usage,
}

// The ids of the things at or under a name.
pub data Split { own: List<u32> = [], shared: List<u32> = [] }

// Splits what's under one of the names of `top`. The answer is the same for each of them.
pub fn split(volume: Volume, top: u32) -> Split {
  var parts = Split {}, own_names = Map<u32, Int>()
  own_names[top] = 1
  for id in contents.list(volume, top) {
    // The root can be reached without any name.
    if id != root.node and own_names.get(id) == Int(volume.nodes[id].links) {
      parts.own.push(id)
      for child in volume.graph.children(id) { own_names.increment(child) }
    } else {
      parts.shared.push(id)
    }
  }

  parts
}

pub fn measure(volume: Volume, top: u32) -> Sharing {
  parts = split(volume, top)
  Sharing { own: usage.add_up(volume, parts.own), shared: usage.add_up(volume, parts.shared) }
}
