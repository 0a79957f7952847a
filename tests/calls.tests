// Each call as a value, and how to make it on a FileSystem and on the plain model.

import multiparent { FileSystem, Handle, Problem, Sharing }
import ./helpers { names_of }
import ./model { Model, Node, Place, foreign_handle }

pub fn at(path: Str) -> Place { Place { path, base: none } }

pub type Call =
  | make_folder(Place)
  | write_file(Place, List<u8>)
  | link(Place, Place)
  | move(Place, Place)
  | move_over(Place, Place)
  | unlink(Place)
  | users(Place, Place)
  | sharing(Place)
  | make_private(Place)
  | open(Place)
  | go(Int, Text)
  | up(Int)
  | read(Int, Size, Size)
  | write(Int, Size, List<u8>)
  | resize(Int, Size)
  | close(Int)
  | remount

// `handles` is in the same order as the model's, and `foreign` is what `foreign_handle` stands for.
pub data Real { fs: FileSystem, handles: List<Handle> = [], foreign: Handle? = none }

fn Real.handle(self, handle: Int) -> Handle {
  if handle != foreign_handle { return @handles[handle] }
  @foreign else panic("the test chooses one first")
}

pub fn Real.base(self, place: Place) -> Handle? { @handle(try place.base) }

// Returns the call's answer as bytes, if it has one.
pub fn Real.call(edit self, call: Call) -> List<u8> fails Problem {
  match call {
    :make_folder(a) => @fs.make_folder(a.path, @base(a))
    :write_file(a, contents) => @fs.write_file(a.path, contents, @base(a))
    :link(a, b) => @fs.link(a.path, b.path, @base(a), @base(b))
    :move(a, b) => @fs.move(a.path, b.path, @base(a), @base(b))
    :move_over(a, b) => @fs.move_over(a.path, b.path, @base(a), @base(b))
    :unlink(a) => @fs.unlink(a.path, @base(a))
    :users(a, b) => {
      users = @fs.users(a.path, b.path, @base(a), @base(b))
      return names_of(users).join("/").into_bytes()
    }
    :sharing(a) => {
      Sharing { own, shared } = @fs.sharing(a.path, @base(a))
      return "{[own, shared].map(part => (part.folders, part.files, part.bytes))}".into_bytes()
    }
    :make_private(a) => @make_private(a)
    :open(a) => @handles.push(@fs.open(a.path, @base(a)))
    :go(handle, path) => @fs.go(@handle(handle), path)
    :up(handle) => @fs.up(@handle(handle))
    :read(handle, offset, limit) => return @fs.read(@handle(handle), offset, limit)
    :write(handle, offset, contents) => @fs.write(@handle(handle), offset, contents)
    :resize(handle, size) => @fs.resize(@handle(handle), size)
    :close(handle) => {
      @fs.close(@handle(handle))
      @handles.remove(handle)
    }
    :remount => {
      @fs = FileSystem.mount(@fs.image()) catch e { panic("a sound disk wasn't mounted: {e}") }
      @handles.clear()
    }
  }

  []
}

// The model has no blocks, so this checks the room that a copy needs against the report.
fn Real.make_private(edit self, place: Place) fails Problem {
  (needed, free) = (@shared_blocks(place), @fs.free_blocks())
  @fs.make_private(place.path, @base(place)) catch problem {
    expect (problem is :disk_full) == (needed > free)
    fail problem
  }

  expect @fs.free_blocks() == free - needed
}

pub fn Real.shared_blocks(self, place: Place) -> Int {
  @fs.sharing(place.path, @base(place)).shared.blocks catch _ { 0 }
}

pub fn call_model(edit model: Model, call: Call) -> List<u8> fails Problem {
  match call {
    :make_folder(a) => model.make(a, Node { is_folder: true })
    :write_file(a, contents) => model.make(a, Node { is_folder: false, contents })
    :link(a, b) => model.link(a, b)
    :move(a, b) => model.move(a, b)
    :move_over(a, b) => model.move_over(a, b)
    :unlink(a) => model.unlink(a)
    :users(a, b) => return model.users(a, b).join("/").into_bytes()
    :sharing(a) => {
      (own, shared) = model.split(a)
      return "{[own, shared].map(part => counts_of(model, part))}".into_bytes()
    }
    :make_private(a) => model.make_private(a)
    :open(a) => model.handles.push(model.follow(a))
    :go(handle, path) => model.go(handle, path)
    :up(handle) => model.up(handle)
    :read(handle, offset, limit) => return model.read(handle, offset, limit)
    :write(handle, offset, contents) => model.write(handle, offset, contents)
    :resize(handle, size) => model.resize(handle, size)
    :close(handle) => model.close(handle)
    :remount => model.handles.clear()
  }

  []
}

// Returns the numbers of folders, files and bytes. The model has no blocks.
pub fn counts_of(model: Model, ids: Set<Int>) -> (Int, Int, Int) {
  nodes = ids.map(id => model.nodes[id])
  folders = nodes.count(node => node.is_folder)
  (folders, nodes.size - folders, nodes.sum(node => node.contents.size))
}
