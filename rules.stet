// The rules that hold between any two calls, and the terms that the calls' own claims use.

part of multiparent

// No folder is ever inside itself, so no link leads to something that its own folder is inside.
pub proof fn has_no_loops(fs: FileSystem, parent: u32, child: u32) {
  require has_link(fs.volume.graph.links, parent, child)
  claim not is_inside(fs.volume.graph.links, parent, child)

  volume.has_no_loops(fs.volume, parent, child)
}

// Whatever has a name is still there, and so is the folder that has that name.
pub proof fn what_has_a_parent_is_kept(fs: FileSystem, parent: u32, child: u32) {
  require has_link(fs.volume.graph.links, parent, child)
  claim fs.volume.is_live(parent) and fs.volume.is_live(child)
}

// Nothing but the root is kept once it has neither a parent nor a handle.
pub proof fn what_is_unused_is_freed(fs: FileSystem, id: u32) {
  require fs.volume.is_live(id), id != volume.root.node
  claim fs.routes.is_on_a_route(id)
    or any parent: u32 { has_link(fs.volume.graph.links, parent, id) }

  if fs.volume.hold_count(id) > 0 { routes.only_routes_are_held(fs.routes, id) }
}

// Unless two file systems drew the same bits, no handle belongs to both. So their handles are never
// equal, and neither has one of the other's open.
pub proof fn no_handle_has_two_owners(fs: FileSystem, other: FileSystem, handle: Handle) {
  require fs.routes.owner != other.routes.owner, other.owns(handle)
  claim not fs.owns(handle) and fs.trail(handle) is none
}

// Whether a file system is told from others by just these random bits, all 64 of them.
spec fn FileSystem.is_known_by(self, bits: [u8]) -> Bool { bits.le64(0) == @routes.owner }

// Whether a handle, if there is one, came from this file system. It may have been closed since.
spec fn FileSystem.owns(self, handle: Handle?) -> Bool {
  if handle is some(given) { @routes.owns(given) }
}

spec fn FileSystem.keeps_what_routes_use(self, before: FileSystem) -> Bool {
  every id: u32 {
    if @routes.is_on_a_route(id) and before.volume.is_live(id) { @volume.is_live(id) }
  }
}

spec fn FileSystem.has_no_handle_on_own(self, link: Link) -> Bool {
  every id: u32 {
    if @routes.is_on_a_route(id) { not sharing.is_own(@volume, link, id) }
  }
}

// Whether a handle isn't open, and its number has been used up.
spec fn FileSystem.has_closed(self, handle: Handle) -> Bool {
  @trail(handle) is none and @routes.has_numbered(handle)
}

spec fn FileSystem.keeps_closed_handles(self, before: FileSystem) -> Bool {
  every handle: Handle {
    if before.has_closed(handle) { @has_closed(handle) }
  }
}

// Whether the volume counts each step that holds a node, and the `dropped` ones too.
spec fn are_in_step(volume: Volume, routes: Routes, dropped: [u32]) -> Bool {
  every id: u32 {
    volume.hold_count(id) == routes.hold_count(id) + dropped.count_of(id)
  }
}

// Only what the checks for loops keep for themselves may differ after a refused call, which is
// their counts, their marks and their list of links up.
pub spec fn FileSystem.is_unchanged_from(self, before: FileSystem) -> Bool {
  @volume.has_same_contents(before.volume) and identical(@routes, before.routes)
}

// Returns the steps that a handle took after the root, or none if it isn't open.
pub spec fn FileSystem.trail(self, handle: Handle) -> [Hop]? { @routes.trail_of(handle) }

// Returns the route that a path spells.
pub spec fn FileSystem.route_to(self, path: [u8], base: Handle?) -> [Hop] fails Problem {
  walk.spelled(@volume, @trail_before(path, base), path)
}

// Whether a path's last name could be added, since it's in a folder that doesn't have it yet.
spec fn FileSystem.is_new_name(self, path: Str, base: Handle?) -> Bool {
  @parent_and_name(path, base) returns (parent, name) and @volume.is_new_name(parent, name)
}

// Whether what comes after a path's last slash is a name. Only such a path can throw a thing away,
// so one that was built from an empty name never takes the folder with it.
spec fn ends_in_a_name(path: [u8]) -> Bool {
  start = path.find_last_where(byte => byte == '/').map(slash => slash + 1) else 0
  not name.is_reserved(path[start..])
}

// Returns where a path leads without its last name.
spec fn FileSystem.parent_of(self, path: [u8], base: Handle?) -> Place fails Problem {
  if name.is_reserved(walk.last_name(path)) { fail :bad_path }
  routes.last_place(walk.spelled(@volume, @trail_before(path, base), walk.parent_path(path)))
}

spec fn FileSystem.trail_before(self, path: [u8], base: Handle?) -> [Hop] fails Problem {
  trail = if base is some(handle) { @trail(handle) else fail :closed_handle } else { [] }
  if path.size == 0 { fail :bad_path }
  if path[0] == '/' { [] } else { trail }
}

// Only routes hold things, so if none passed through a name's own, nothing holds that.
proof fn own_is_freed(after: Volume, held: Routes, before: FileSystem, parent: u32, child: u32) {
  require after.is_sound(), held.is_sound(root_route), are_in_step(after, held, [])
  require held.has_same_routes(before.routes), after.has_one_less_link(parent, child, before.volume)
  require every id: u32 {
    if after.is_live(id) { before.volume.is_live(id) }
  }

  require every id: u32 {
    if sharing.is_start(before.volume, id) { after.is_live(id) }
  }

  claim every link: Link {
    if before.volume.has_link_at(link)
        and link.parent == parent
        and link.child == child
        and before.has_no_handle_on_own(link) {
      sharing.has_freed_own(after, before.volume, link)
    }
  } by {
    prove every id: u32 {
      if after.hold_count(id) > 0 { before.routes.is_on_a_route(id) }
    } by {
      routes.only_routes_are_held(held, id)
    }

    sharing.unlinking_frees_own(after, before.volume, link)
  }
}
