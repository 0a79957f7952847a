// The rules that hold between any two calls, and the terms that the calls' own claims use.

part of multiparent

// No folder is ever inside itself, so no link leads to something that its own folder is inside.
pub proof fn has_no_loops(fs: FileSystem, parent: u32, child: u32) {
  require has_link(fs.volume.graph.links, parent, child)
  claim not is_inside(fs.volume.graph.links, parent, child)

  volume.has_no_loops(fs.volume, parent, child)
}

// Only what the checks for loops keep for themselves may differ after a refused call, which is
// their counts, their marks and their list of links up.
pub spec fn FileSystem.is_unchanged_from(self, before: FileSystem) -> Bool {
  @volume.has_same_contents(before.volume) and identical(@routes, before.routes)
}

// Returns the nodes that a handle came through after the root, or none if it isn't open.
pub spec fn FileSystem.trail(self, handle: Handle) -> [u32]? { @routes.trail_of(handle) }
