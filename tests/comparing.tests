// Compares all that can be seen of a FileSystem with the plain model.

import multiparent { Entry, Kind }
import ./calls { Real, counts_of }
import ./model { Model, Node, Place, end_of }

// Compares what's at a place, and all that's inside it. `links` counts each node's names, and `ids`
// has the real ids of the nodes so far.
fn compare(real: Real, model: Model, links: Map<Int, Int>, place: Place, edit ids: Map<Int, Int>) {
  id = end_of(model.follow(place))
  node = model.nodes[id]
  info = real.fs.info(place.path, real.base(place))
  if ids.get(id) is some(known) {
    expect info.id == known
    return
  }

  expect not ids.values().has(info.id)
  ids[id] = info.id
  expect info.links == (links.get(id) else 0) and info.kind == kind_of(node)
  expect info.size == if node.is_folder { node.names.size } else { node.contents.size }

  inside = model.reach([id])
  usage = real.fs.usage(place.path, real.base(place))
  expect (usage.folders, usage.files, usage.bytes) == counts_of(model, inside)
  expect is_right_block_count(model, inside, usage.blocks)

  if not node.is_folder {
    expect real.fs.read_file(place.path, real.base(place)) == node.contents
    compare_reads(real, model, id)
    return
  }

  entries = node.names.map((name, child) => Entry { name, kind: kind_of(model.nodes[child]) })
  expect real.fs.list(place.path, real.base(place)) == entries.sorted_by(entry => entry.name[..])
  for name, _ in node.names {
    compare(real, model, links, Place { ..place, path: "{place.path}/{name}" }, edit ids)
  }
}

fn kind_of(node: Node) -> Kind {
  if node.is_folder { :folder } else { :file }
}

// Reads parts of a file by each handle that's on it, on both sides of a block's end and of its own.
fn compare_reads(real: Real, model: Model, id: Int) {
  size = model.nodes[id].contents.size
  for handle, route in model.handles {
    if end_of(route) != id { continue }
    for (offset, limit) in [(495, 2), (size / 3, size / 2), (max(size - 1, 0), 2), (size + 1, 1)] {
      expect real.fs.read(real.handles[handle], offset, limit) == model.read(handle, offset, limit)
    }
  }
}

// Removed names may double a folder's bytes. With short names that's never a block, so this is
// exact.
fn is_right_block_count(model: Model, ids: Set<Int>, blocks: Int) -> Bool {
  nodes = ids.map(id => model.nodes[id])
  nodes.sum(node => blocks_of(node, 1)) <= blocks <= nodes.sum(node => blocks_of(node, 2))
}

fn blocks_of(node: Node, slack: Int) -> Int {
  (16 + node.contents.size + slack * node.names.keys().sum(name => name.size + 5)).ceil_div(512)
}

pub fn compare_all(real: Real, model: Model, capacity: Int) {
  var ids = Map<Int, Int>(), links = Map<Int, Int>()
  for parent in model.alive() {
    for _, child in model.nodes[parent].names { links.increment(child) }
  }

  compare(real, model, links, Place { path: "/.", base: none }, edit ids)
  for handle, route in model.handles {
    expect real.fs.route(real.handles[handle]) == "/" + route.map(((name, _)) => name).join("/")
    for ups in 0..=route.size {
      compare(real, model, links, Place { path: "." + "/..".repeat(ups), base: handle }, edit ids)
    }
  }

  expect is_right_block_count(model, model.alive(), capacity - real.fs.free_blocks())
}

// Adds up the growth of each node that grew.
pub fn blocks_added(before: Model, after: Model) -> Int {
  var total = 0
  for id, node in after.nodes {
    total += max(
      blocks_of(node, 1) - (before.nodes.get(id).map(was => blocks_of(was, 1)) else 0),
      0,
    )
  }

  total
}
