// A file system on a simulated disk, in which a folder can have several parents.

pub module

import ./core/disk
import ./core/graph
import ./core/problem
import ./core/volume { Volume }
import ./core/walk

pub const block_size = disk.block_size

pub type BlockCount = disk.BlockCount
pub type LoopChecks = graph.LoopChecks
pub type Problem = problem.Problem

pub type Kind = file | folder

// One name in a folder.
pub data Entry { name: Text, kind: Kind }

pub data Info {
  kind: Kind,
  // Two paths lead to the same thing exactly when they have the same id. Once a thing is freed, its
  // id may be used again.
  id: Int,
  // The number of names that it has, in all of its parents.
  links: Size,
  // The length of a file, or the number of names in a folder.
  size: Size,
}

// It's unique so that a whole disk is never copied by accident.
pub unique type FileSystem { volume: Volume }

// Makes a disk that has only an empty root folder.
pub fn FileSystem.format(blocks: BlockCount) -> FileSystem {
  FileSystem { volume: Volume.format(blocks) }
}

pub fn FileSystem.free_blocks(self) -> Size { @volume.disk.free_count() }

pub fn FileSystem.loop_checks(self) -> LoopChecks { @volume.graph.loop_checks }

// Makes a folder, inside one that already exists.
pub fn FileSystem.make_folder(edit self, path: Str) fails Problem {
  (parent, name) = @parent_and_name(path)
  @volume.make_folder(parent, name)
}

// Makes a file, or replaces its contents under all of its names.
pub fn FileSystem.write_file(edit self, path: Str, contents: [u8]) fails Problem {
  (parent, name) = @parent_and_name(path)
  @volume.write_file(parent, name, contents)
}

pub fn FileSystem.read_file(self, path: Str) -> List<u8> fails Problem {
  @volume.read_file(@find(path))
}

// Gives the file or folder at `path` another name, and neither is the original. If that would put a
// folder inside itself, it fails with :would_loop, even if the name is taken or the disk is full.
pub fn FileSystem.link(edit self, path: Str, new_path: Str) fails Problem {
  id = @find(path)
  (parent, name) = @parent_and_name(new_path)
  @volume.link(id, parent, name)
}

// Moves or renames one name, and leaves any others that the file or folder has. It never replaces
// what's at `new_path`, and it reports a loop as `link` does.
pub fn FileSystem.move(edit self, path: Str, new_path: Str) fails Problem {
  (parent, name) = @parent_and_name(path)
  (new_parent, new_name) = @parent_and_name(new_path)
  @volume.move(parent, name, new_parent, new_name)
}

// Removes one name. If it was a folder's last, that also frees all that only the folder held.
pub fn FileSystem.unlink(edit self, path: Str) fails Problem {
  (parent, name) = @parent_and_name(path)
  @volume.unlink(parent, name)
}

pub fn FileSystem.info(self, path: Str) -> Info fails Problem {
  id = @find(path)
  node = @volume.node(id)
  size = node.folder?.entries.size else node.chain.size
  Info { kind: @kind(id), id: node.chain.head, links: node.links, size }
}

// Returns what's in a folder, sorted by the bytes of the names.
pub fn FileSystem.list(self, path: Str) -> List<Entry> fails Problem {
  folder = @volume.folder(@find(path))
  var entries = folder.entries.map((name, entry) => Entry { name, kind: @kind(entry.target.node) })
  entries.sort_by(entry => entry.name[..])
  entries
}

fn FileSystem.kind(self, id: u32) -> Kind {
  if @volume.node(id).folder is none { :file } else { :folder }
}

fn FileSystem.find(self, path: Str) -> u32 { walk.follow(@volume, path).node() }

fn FileSystem.parent_and_name(self, path: Str) -> (u32, Str) {
  from path

  (parent_path, name) = walk.split_last(path)
  (@find(parent_path), name)
}
