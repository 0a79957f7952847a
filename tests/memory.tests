// The memory that a file system holds, which should depend on what it has now and not on its past.

import multiparent { FileSystem, block_size }
import tasks

// Fails the test if `use` holds more than this many bytes at once.
fn within_memory<E: Copy>(limit: Int, use: concurrent fn() fails E) {
  expect tasks.isolated(limits: tasks.Limits { memory: limit }, use) succeeds
}

const blocks = 8192

test "files that were once large don't keep their memory" {
  set_time_limit(120s)
  within_memory(2 * blocks * block_size, () => {
    var fs = FileSystem.format(blocks)
    for n in 0..600 {
      fs.write_file("{n}", "")
      file = fs.open("{n}")
      fs.resize(file, fs.free_blocks() * block_size)
      fs.resize(file, 2100)
      fs.close(file)
    }
  })
}
