// What calls cost, counted in the test runner's steps so that it's the same on every machine.

import multiparent { FileSystem }
import runtime

fn steps_so_far() -> Int { runtime.read(:test_steps) else panic("this is a test") }

fn steps_of<E>(work: fn() fails E) -> Int {
  start = steps_so_far()
  work()
  steps_so_far() - start
}

fn discard_drafts(edit fs: FileSystem) {
  for _ in 0..2000 {
    fs.make_folder("/work/draft")
    fs.write_file("/work/draft/pose", "left")
    fs.unlink("/work/draft")
  }
}

test "one long name doesn't slow the work in another folder" {
  var fs = FileSystem.format(4096)
  fs.make_folder("/work")
  alone = steps_of(() => discard_drafts(edit fs))
  fs.write_file("n".repeat(1 << 18), "")
  expect steps_of(() => discard_drafts(edit fs)) < 2 * alone
}
