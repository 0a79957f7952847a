// A file system on a simulated disk, in which a folder can have several parents.
//
// A path that starts with "/" is followed from the root. Any other is followed from the handle
// that's passed as `base`, or from the root if there's none.

pub module

part rules

import ./core/contents
import ./core/copying
import ./core/disk
import ./core/graph
import ./core/index { Place }
import ./core/links { has_link, is_inside }
import ./core/name { Name }
import ./core/problem
import ./core/routes { Route, Routes, root_route }
import ./core/sharing
import ./core/usage
import ./core/volume { Link, Volume }
import ./core/walk

pub const block_size = disk.block_size

pub type BlockCount = disk.BlockCount
pub type Damage = problem.Damage
pub type Handle = routes.Handle
pub type Hop = routes.Hop
pub type LoopChecks = graph.LoopChecks
pub type Problem = problem.Problem
pub type Sharing = sharing.Sharing
pub type Usage = usage.Usage

pub type Kind = file | folder

// One name in a folder.
pub data Entry { name: Text, kind: Kind }

pub data Info {
  kind: Kind,
  // Two paths lead to the same thing exactly when they have the same id. Once a thing is freed, its
  // id may be used again.
  id: Int,
  // The number of names that it has, in all of its parents.
  links: Size,
  // The length of a file, or the number of names in a folder.
  size: Size,
}

// It's unique so that a whole disk is never copied by accident, and no copy takes its handles.
pub unique type FileSystem { volume: Volume, routes: Routes }
  // rules.stet says what these three mean for loops and for freeing.
  claim @volume.is_sound()
  claim @routes.is_sound(root_route)
  claim are_in_step(@volume, @routes, [])
  // No call frees anything that's on the route of a handle that it leaves open.
  claim every pub method { @keeps_what_routes_use(old self) }
  // Only four calls can take a link from a folder that's still there, and none resizes the disk.
  claim every pub method except [move, move_over, unlink, make_private] {
    @volume.keeps_links(old @volume)
  }
  // Only three calls can change the length of a file that's still there, and one more makes new
  // files.
  claim every pub method except [write_file, write, resize, make_private] {
    @volume.keeps_lengths(old @volume)
  }
  claim every pub method { @volume.disk.capacity() == (old @volume).disk.capacity() }
  // However folders are linked, moved or unlinked, every handle keeps its route.
  claim every pub method except [open, go, up, close] { @routes.has_same_routes(old @routes) }
  // A handle that has been closed never comes to stand for something else.
  claim every pub method { @keeps_closed_handles(old self) }
  // No file system ever comes to own another's handles, or loses its own.
  claim every pub method { @routes.owner == old @routes.owner }

// Makes a disk that has only an empty root folder.
pub fn FileSystem.format(blocks: BlockCount) -> FileSystem uses Random {
  claim last Random.bytes(8) returned bits and result.is_known_by(bits)

  FileSystem.on(Volume.format(blocks))
}

// Starts from bytes that `image` returned. Handles don't carry over, so what only they kept is
// freed.
pub fn FileSystem.mount(image: [u8]) -> FileSystem fails Damage uses Random {
  claim if succeeds {
    last Random.bytes(8) returned bits and result.is_known_by(bits)
  }

  FileSystem.mount_in_place(disk.sparse_copy(image))
}

// Does what `mount` does, but makes the list itself the disk. That saves a copy if the caller has
// no more use for it.
pub fn FileSystem.mount_in_place(take image: List<u8>) -> FileSystem fails Damage uses Random {
  claim if succeeds {
    last Random.bytes(8) returned bits and result.is_known_by(bits)
  }

  FileSystem.on(Volume.mount(image))
}

fn FileSystem.on(take volume: Volume) -> FileSystem {
  proved require volume.is_sound() and volume.has_no_holds()

  // Nothing on the disk can tell two mounts of one image apart, so this is left to chance. It isn't
  // from `Random.below`, which gives copies of a process the same numbers.
  owner = Random.bytes(8).load_le64(0)
  FileSystem { volume, routes: Routes.new(owner) }
}

// Returns the whole disk, which has every change so far.
pub fn FileSystem.image(self) -> [u8] { @volume.disk.bytes }

pub fn FileSystem.free_blocks(self) -> Size {
  claim result == @volume.disk.capacity() - @volume.nodes.sum(node => node.share(:blocks))

  @volume.disk.free_count()
}

pub fn FileSystem.loop_checks(self) -> LoopChecks { @volume.graph.loop_checks }

// Makes a folder, inside one that already exists.
pub fn FileSystem.make_folder(edit self, path: Str, base: Handle? = none) fails Problem {
  claim if succeeds { @owns(base) }
  claim if fails { @is_unchanged_from(old self) } else { (old self).is_new_name(path, base) }
  claim if succeeds and (old self).parent_and_name(path, base) returns (parent, _) {
    @volume.has_new_folder(parent.node, old @volume)
  }

  (parent, name) = @parent_and_name(path, base)
  @volume.make_folder(parent, name)
}

// Makes a file, or replaces its contents under all of its names.
pub fn FileSystem.write_file(edit self, path: Str, contents: [u8], base: Handle? = none)
    fails Problem {
  claim if succeeds { @owns(base) }
  claim if fails { @is_unchanged_from(old self) }
  claim if succeeds {
    (old self).parent_and_name(path, base) returns (parent, name)
      and @volume.has_written(parent, name, contents.size, old @volume)
  }

  (parent, name) = @parent_and_name(path, base)
  @volume.write_file(parent, name, contents)
}

pub fn FileSystem.read_file(self, path: Str, base: Handle? = none) -> List<u8> fails Problem {
  claim if succeeds { @owns(base) }

  @volume.read_file(@find(path, base))
}

// Gives the file or folder at `path` another name, and neither is the original. If that would put a
// folder inside itself, it fails with :would_loop, even if the name is taken or the disk is full.
// Both paths start at `base`, unless `new_path` is given a `new_base`.
pub fn FileSystem.link(
  edit self,
  path: Str,
  new_path: Str,
  base: Handle? = none,
  new_base: Handle? = none,
) fails Problem {
  claim if succeeds { @owns(base) and @owns(new_base) }
  claim if fails { @is_unchanged_from(old self) }
  claim if succeeds { (old self).is_new_name(new_path, new_base else base) }
  claim if (old self).find(path, base) returns place
      and (old self).parent_and_name(new_path, new_base else base) returns (parent, name) {
    (fails :would_loop) == (old @volume).would_loop(place, parent)
      and (succeeds or not (old @volume).can_link(place, parent, name))
      and (fails or @volume.has_one_more_link(parent.node, place.node, old @volume))
  }

  claim if succeeds or fails :would_loop {
    (old self).find(path, base) succeeds
      and (old self).parent_and_name(new_path, new_base else base) succeeds
  }

  @prefetch(new_path, new_base else base)
  place = @find(path, base)
  @volume.prefetch_child(place)
  (parent, name) = @prefetched_parent_and_name(new_path, new_base else base)
  @volume.link(place, parent, name)
}

// Moves or renames one name, and leaves any others that the file or folder has. It never replaces
// what's at `new_path`, and it treats loops and bases as `link` does.
pub fn FileSystem.move(
  edit self,
  path: Str,
  new_path: Str,
  base: Handle? = none,
  new_base: Handle? = none,
) fails Problem {
  claim if succeeds { @owns(base) and @owns(new_base) }
  claim if fails { @is_unchanged_from(old self) }
  claim if succeeds { (old self).is_new_name(new_path, new_base else base) }
  claim if (old self).parent_and_name(path, base) returns (parent, name)
      and (old self).parent_and_name(new_path, new_base else base) returns (new_parent, new_name)
      and (old @volume).find(parent, name) returns some(place) {
    (fails :would_loop) == (old @volume).would_loop(place, new_parent)
      and (succeeds or not (old @volume).can_link(place, new_parent, new_name))
      and (fails or @volume.has_moved_link(parent.node, new_parent.node, place.node, old @volume))
  }

  claim if succeeds or fails :would_loop {
    (old self).parent_and_name(new_path, new_base else base) succeeds
      and (old self).parent_and_name(path, base) returns (parent, name)
      and (old @volume).find(parent, name) returns some(_)
  }

  @prefetch(new_path, new_base else base)
  (parent, name) = @parent_and_name(path, base)
  (new_parent, new_name) = @prefetched_parent_and_name(new_path, new_base else base)
  @volume.move(parent, name, new_parent, new_name)
}

// Does what `move` does, but takes over the name at `new_path` if there is one, which needs no free
// block. What that led to loses the one name, as it would by `unlink`. A file only replaces a file,
// and a folder only a folder. `new_path` can't end in a slash.
pub fn FileSystem.move_over(
  edit self,
  path: Str,
  new_path: Str,
  base: Handle? = none,
  new_base: Handle? = none,
) fails Problem {
  claim if succeeds { @owns(base) and @owns(new_base) }
  claim if fails { @is_unchanged_from(old self) }
  claim if succeeds { ends_in_a_name(new_path) }
  claim if ends_in_a_name(new_path)
      and (old self).parent_and_name(path, base) returns (parent, name)
      and (old self).parent_and_name(new_path, new_base else base) returns (new_parent, new_name)
      and (old @volume).find(parent, name) returns some(place)
      and (old @volume).find(new_parent, new_name) returns found {
    (fails :would_loop) == (old @volume).would_loop(place, new_parent) and match found {
      none => (succeeds or not (old @volume).can_link(place, new_parent, new_name))
        and (fails or @volume.has_moved_link(parent.node, new_parent.node, place.node, old @volume))
      some(replaced) => if place.is_folder() != replaced.is_folder() {
        if place.is_folder() { fails :would_loop | :not_a_folder } else { fails :not_a_file }
      } else if fails {
        fails :would_loop
      } else {
        (old @volume).find_link(parent, name) returns link
          and (old @volume).find_link(new_parent, new_name) returns taken
          and if link == taken {
            @is_unchanged_from(old self)
          } else {
            @volume.has_taken_over(link, taken, old @volume)
          }
      }
    }
  } else {
    fails and not (fails :would_loop)
  }

  @prefetch(new_path, new_base else base)
  (parent, name) = @parent_and_name(path, base)
  check_last_slash(new_path) catch problem {
    // If there's nothing to move, that's reported instead.
    if @volume.find(parent, name) is not none { fail problem }
  }

  (new_parent, new_name) = @prefetched_parent_and_name(new_path, new_base else base)
  @volume.move_over(parent, name, new_parent, new_name, edit @routes)
}

// Removes one name. A folder that has no name and no handle left is freed, with all that only it
// held. The path can't end in a slash.
pub fn FileSystem.unlink(edit self, path: Str, base: Handle? = none) fails Problem {
  claim if succeeds { @owns(base) }
  claim if fails { @is_unchanged_from(old self) }
  claim ends_in_a_name(path) or fails :bad_path
  claim if ends_in_a_name(path)
      and (old self).parent_and_name(path, base) returns (parent, name)
      and (old @volume).find(parent, name) returns some(place) {
    succeeds and @volume.has_one_less_link(parent.node, place.node, old @volume)
  } else {
    fails
  }

  // What's freed is just what `sharing` calls the name's own, unless a handle keeps some of it.
  claim if succeeds
      and (old self).parent_and_name(path, base) returns (parent, name)
      and (old @volume).find_link(parent, name) returns link
      and (old self).has_no_handle_on_own(link) {
    sharing.has_freed_own(@volume, old @volume, link)
  }

  check_last_slash(path)
  (parent, name) = @parent_and_name(path, base)
  place = @volume.find(parent, name) else fail Problem.missing
  @volume.hold_routes(edit @routes)
  @volume.unlink(parent, name, place)
  proof own_is_freed(@volume, @routes, old self, parent.node, place.node)
}

// Copies what a path's last name shares, each thing once, and has that name and the names in its
// own folders lead to the copies. It takes the blocks that `sharing` reports as shared. Handles
// stay on the things that they had.
pub fn FileSystem.make_private(edit self, path: Str, base: Handle? = none) fails Problem {
  claim if succeeds { @owns(base) }
  claim if fails { @is_unchanged_from(old self) }
  claim @volume.keeps_nodes(old @volume)
  claim if (old self).parent_and_name(path, base) returns (parent, name)
      and (old @volume).find_link(parent, name) returns link {
    (if copying.shared_blocks(old @volume, link) > (old self).free_blocks() {
      fails :disk_full
    } else {
      succeeds and copying.is_made_private(@volume, old @volume, link)
    }) and (@is_unchanged_from(old self) or not copying.shares_nothing(old @volume, link))
  } else {
    fails
  }

  (parent, name) = @parent_and_name(path, base)
  copying.make_private(edit @volume, name, @volume.find_link(parent, name))
}

pub fn FileSystem.info(self, path: Str, base: Handle? = none) -> Info fails Problem {
  claim if succeeds { @owns(base) }

  id = @find(path, base).node
  node = @volume.nodes[id]
  size = if node.is_folder() { @volume.graph.child_count(id) } else { node.chain.size }
  Info { kind: kind_of(node.is_folder()), id: node.chain.head, links: node.links, size }
}

// Adds up all that's at a path or inside it, and counts what's shared only once.
pub fn FileSystem.usage(self, path: Str, base: Handle? = none) -> Usage fails Problem {
  claim if succeeds { @owns(base) }
  claim succeeds == (@find(path, base) succeeds)
  claim if succeeds { usage.is_report_of(result, @volume, @find(path, base).node) }

  usage.measure(@volume, @find(path, base))
}

// Splits the size report of a path's last name into what's that name's own and what's shared.
pub fn FileSystem.sharing(self, path: Str, base: Handle? = none) -> Sharing fails Problem {
  claim if succeeds { @owns(base) }
  claim if @parent_and_name(path, base) returns (parent, name)
      and @volume.find_link(parent, name) returns link {
    succeeds
      and sharing.is_report_of(result, @volume, link)
      and sharing.adds_up(result, @volume, link.child)
  } else {
    fails
  }

  (parent, name) = @parent_and_name(path, base)
  sharing.measure(@volume, @volume.find_link(parent, name))
}

// Returns what's in a folder, sorted by the bytes of the names.
pub fn FileSystem.list(self, path: Str, base: Handle? = none) -> List<Entry> fails Problem {
  claim if succeeds { @owns(base) }

  @entries(@find(path, base), _ => true)
}

// Returns the part of a folder's listing that leads to what's at `path`, or to a folder that has
// that inside it. Both paths start at `base`, unless `folder_path` is given a `folder_base`.
pub fn FileSystem.users(
  self,
  path: Str,
  folder_path: Str,
  base: Handle? = none,
  folder_base: Handle? = none,
) -> List<Entry> fails Problem {
  claim if succeeds { @owns(base) and @owns(folder_base) }
  claim succeeds
    == (@find(path, base) succeeds
      and @find(folder_path, folder_base else base) returns folder
      and folder.is_folder())

  thing = @find(path, base)
  folder = @find(folder_path, folder_base else base)
  holders = contents.holders(@volume, thing, folder)
  @entries(folder, id => holders.has(id))
}

// Opens a file or a folder. The handle's route is that of `base`, if the path starts there, and
// then the path's. Nothing on that route is freed while the handle is on it.
pub fn FileSystem.open(edit self, path: Str, base: Handle? = none) -> Handle fails Problem {
  claim if succeeds { @owns(base) and @owns(result) }
  claim if fails { @is_unchanged_from(old self) }
  claim if succeeds { @routes.changes_only(result, old @routes) }
  claim if succeeds {
    (old self).trail(result) is none and @trail(result) is not none
  }

  claim if (old self).route_to(path, base) fails problem {
    fails problem
  } else {
    succeeds and @trail(result) == some((old self).route_to(path, base))
  }

  way = @follow(path, base)
  @routes.open(way.start, way.steps)
}

// Moves a handle along a path, as cd does. If that fails, the handle stays where it was.
pub fn FileSystem.go(edit self, handle: Handle, path: Str) fails Problem {
  claim if succeeds { @owns(handle) }
  claim if fails { @is_unchanged_from(old self) }
  claim @routes.changes_only(handle, old @routes)
  claim if (old self).route_to(path, handle) fails problem {
    fails problem
  } else {
    succeeds and @trail(handle) == some((old self).route_to(path, handle))
  }

  way = @follow(path, handle)
  dropped = @routes.reroute(handle, way.start, way.steps)
  release(edit @volume, edit @routes, dropped)
}

// Takes a handle back to the folder that it came from, even if that has since been moved or
// unlinked. A handle at the start of its route stays at the root.
pub fn FileSystem.up(edit self, handle: Handle) fails Problem {
  claim if succeeds { @owns(handle) }
  claim if fails { @is_unchanged_from(old self) }
  claim @routes.changes_only(handle, old @routes)
  claim fails == ((old self).trail(handle) is none)
  claim if (old self).trail(handle) is some(trail) {
    @trail(handle) == some(routes.without_last(trail))
  }

  route = @routes.above(@routes.of(handle))
  dropped = @routes.reroute(handle, route, [])
  release(edit @volume, edit @routes, dropped)
}

// Returns the route by which a handle arrived, with the names as they were then.
pub fn FileSystem.route(self, handle: Handle) -> Text fails Problem {
  claim if succeeds { @owns(handle) }
  claim if @trail(handle) is some(trail) {
    succeeds and result == routes.text_of(trail)
  } else {
    fails
  }

  @routes.path(@routes.of(handle))
}

// Returns `limit` bytes of an open file, or fewer if it ends first.
pub fn FileSystem.read(self, handle: Handle, offset: Size, limit: Size) -> List<u8> fails Problem {
  claim if succeeds { @owns(handle) }
  claim (fails :closed_handle) == (@trail(handle) is none)

  @volume.read(@place_of(handle), offset, limit)
}

// Writes all of `contents` to an open file, or none of it. A gap before `offset` is filled with
// zeros.
pub fn FileSystem.write(edit self, handle: Handle, offset: Size, contents: [u8]) fails Problem {
  claim if succeeds { @owns(handle) }
  claim if fails { @is_unchanged_from(old self) }
  claim (fails :closed_handle) == ((old self).trail(handle) is none)
  claim if succeeds and (old self).trail(handle) is some(trail) {
    @volume.has_extended(routes.last_place(trail).node, offset, contents.size, old @volume)
  }

  @volume.write(@place_of(handle), offset, contents)
}

// Cuts an open file short, or adds zeros to its end.
pub fn FileSystem.resize(edit self, handle: Handle, size: Size) fails Problem {
  claim if succeeds { @owns(handle) }
  claim if fails { @is_unchanged_from(old self) }
  claim (fails :closed_handle) == ((old self).trail(handle) is none)
  claim if succeeds and (old self).trail(handle) is some(trail) {
    @volume.has_resized(routes.last_place(trail).node, size, old @volume)
  }

  @volume.resize(@place_of(handle), size)
}

pub fn FileSystem.close(edit self, handle: Handle) fails Problem {
  claim if succeeds { @owns(handle) }
  claim if fails { @is_unchanged_from(old self) }
  claim @routes.changes_only(handle, old @routes)
  claim fails == ((old self).trail(handle) is none)
  claim if succeeds { @has_closed(handle) }

  dropped = @routes.close(handle)
  release(edit @volume, edit @routes, dropped)
}

// Refuses a slash at the end of a path whose last name would be thrown away. It reads as "into",
// and the name after it may just have been empty.
inline fn check_last_slash(path: Str) {
  if path.ends_with("/") { fail Problem.bad_path }
}

// Lets go of the nodes that dropped steps held, and frees what's then unused.
inline fn release(edit volume: Volume, edit routes: Routes, nodes: [u32]) {
  proved require volume.is_sound()
    and routes.is_sound(root_route)
    and are_in_step(volume, routes, nodes)
  claim volume.is_sound() and routes.is_sound(root_route) and are_in_step(volume, routes, [])
  claim routes.has_same_routes(old routes) and volume.only_frees(old volume)
  claim every id: u32 {
    if routes.is_on_a_route(id) and (old volume).is_live(id) { volume.is_live(id) }
  }

  if nodes.is_empty() { return }

  volume.hold_routes(edit routes)
  for at, id in nodes {
    invariant volume.is_sound()
      and are_in_step(volume, routes, nodes[at..])
      and volume.only_frees(old volume)

    volume.release(id)
  }
}

// Lists the names in a folder that lead to the wanted nodes.
inline fn FileSystem.entries(self, folder: Place, is_wanted: fn(u32) -> Bool) -> List<Entry> {
  var entries = List<Entry>()
  @volume.each_name(folder, (name, id) => {
    if not is_wanted(id) { return }
    entries.push(Entry { name: name.utf8_lossy(), kind: kind_of(@volume.nodes[id].is_folder()) })
  })

  entries.sort_by(entry => entry.name[..])
  entries
}

fn kind_of(is_folder: Bool) -> Kind {
  if is_folder { :folder } else { :file }
}

inline fn FileSystem.place_of(self, handle: Handle) -> Place { @routes.end_of(@routes.of(handle)) }

// Returns the route that a path starts from.
inline fn FileSystem.start_of(self, path: Str, base: Handle?) -> Route {
  route = if base is some(handle) { @routes.of(handle) } else { root_route }
  if path.is_empty() { fail Problem.bad_path }
  walk.start_of(path, route)
}

// Starts to fetch what following a path will need. If it's refused, that's reported later.
inline fn FileSystem.prefetch(self, path: Str, base: Handle?) {
  start = @start_of(path, base) catch _ { return }
  walk.prefetch(@volume, @routes.end_of(start), path)
}

inline fn FileSystem.follow(self, path: Str, base: Handle?) -> walk.Walk {
  from path

  @prefetch(path, base)
  walk.follow(@volume, @routes, @start_of(path, base), path)
}

inline fn FileSystem.find(self, path: Str, base: Handle?) -> Place {
  claim if @route_to(path, base) fails problem {
    fails problem
  } else {
    succeeds and result == routes.last_place(@route_to(path, base))
  }

  @prefetch(path, base)
  walk.find(@volume, @routes, @start_of(path, base), path)
}

// Returns where a path leads without its last name, and that name.
inline fn FileSystem.parent_and_name(self, path: Str, base: Handle?) -> (Place, Name) {
  from path

  @prefetch(path, base)
  @prefetched_parent_and_name(path, base)
}

// Does what `parent_and_name` does, for a path that `prefetch` has already been given.
inline fn FileSystem.prefetched_parent_and_name(self, path: Str, base: Handle?) -> (Place, Name) {
  from path
  claim if @parent_of(path, base) fails problem {
    fails problem
  } else {
    succeeds and result.0 == @parent_of(path, base) and result.1.bytes == walk.last_name(path)
  }

  (parent_path, name) = walk.split_last(path)
  parent = walk.find(@volume, @routes, @start_of(path, base), parent_path)
  @volume.prefetch_parent(parent)
  (parent, name)
}
