// The memory that a file system holds, which should depend on what it has now and not on its past.

import multiparent { FileSystem, Handle, block_size }
import tasks
import ./helpers { filler }

// Fails the test if `use` holds more than this many bytes at once.
fn within_memory<E: Copy>(limit: Int, use: concurrent fn() fails E) {
  expect tasks.isolated(limits: tasks.Limits { memory: limit }, use) succeeds
}

const blocks = 8192

test "files that were once large don't keep their memory" {
  set_time_limit(120s)
  within_memory(2 * blocks * block_size, () => {
    var fs = FileSystem.format(blocks)
    for n in 0..600 {
      fs.write_file("{n}", "")
      file = fs.open("{n}")
      fs.resize(file, fs.free_blocks() * block_size)
      fs.resize(file, 2100)
      fs.close(file)
    }
  })
}

// Ways for something to be large for a moment, and to leave something small behind.
type Bulge =
  | resized_file
  | rewritten_file
  | file_cut_in_steps
  | removed_name
  | many_names
  | freed_folder
  | closed_handle
  | handle_that_went_up

const rounds = 600
const large_size = 4096 * block_size
const small_size = 2100

// Nothing has the name at `path` yet, and the handle is this round's to use.
fn bulge(edit fs: FileSystem, kind: Bulge, path: Str, handle: Handle) {
  long_path = path.pad_end(20_000, 'n')
  match kind {
    :resized_file | :rewritten_file | :file_cut_in_steps => {
      fs.write_file(path, "")
      fs.go(handle, path)
      fs.resize(handle, large_size)
      if kind is :file_cut_in_steps {
        for size in reverse small_size..large_size by 100 * block_size { fs.resize(handle, size) }
      }

      if kind is :rewritten_file { fs.write_file(path, filler(small_size)) }
      fs.resize(handle, small_size)
    }
    :removed_name | :freed_folder => {
      fs.make_folder(path)
      fs.make_folder(path + long_path)
      fs.unlink(if kind is :freed_folder { path } else { path + long_path })
    }
    :many_names => {
      fs.make_folder(path)
      fs.go(handle, path)
      for n in 0..1000 { fs.link("/prop", "{n}", handle) }
      for n in 50..1000 { fs.unlink("{n}", handle) }
    }
    :closed_handle | :handle_that_went_up => {
      // Each round's handle takes the room that an older one has just left.
      fs.close(handle)
      fs.link("/prop", long_path)
      visitor = fs.open(long_path)
      if kind is :closed_handle { fs.close(visitor) } else { fs.up(visitor) }
      fs.unlink(long_path)
    }
  }
}

test "nothing that was once large keeps its memory" {
  set_time_limit(120s)
  kind = each(Bulge.all)
  within_memory(2 * blocks * block_size, () => {
    var fs = FileSystem.format(blocks)
    fs.write_file("/prop", "")
    handles = List.filled_by(rounds, _ => fs.open("/prop"))
    for n, handle in handles { bulge(edit fs, kind, "/{n}", handle) }
  })
}
