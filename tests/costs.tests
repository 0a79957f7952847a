// What calls cost, counted in the test runner's steps so that it's the same on every machine.
// What the checks for loops cost is in loop_costs.tests.

import multiparent { FileSystem, Problem }
import runtime
import ../core/index { likely_key }
import ../core/name { name_at }
import ../core/volume { root }

fn steps_so_far() -> Int { runtime.read(:test_steps) else panic("this is a test") }

fn steps_of<E>(work: fn() fails E) -> Int {
  start = steps_so_far()
  work()
  steps_so_far() - start
}

fn discard_drafts(edit fs: FileSystem) {
  for _ in 0..2000 {
    fs.make_folder("/work/draft")
    fs.write_file("/work/draft/pose", "left")
    fs.unlink("/work/draft")
  }
}

test "one long name doesn't slow the work in another folder" {
  var fs = FileSystem.format(4096)
  fs.make_folder("/work")
  alone = steps_of(() => discard_drafts(edit fs))
  fs.write_file("n".repeat(1 << 18), "")
  expect steps_of(() => discard_drafts(edit fs)) < 2 * alone
}

// What else a disk may have, while someone works in "/work".
type Clutter =
  | files
  | folders
  | nested_folders
  | links
  | handles
  | unlinked_files
  | unlinked_folders
  | freed_folders
  | long_names
  | colliding_names
  | large_file

// Colliding names also crowd a few hundred slots, which is a fixed cost. With this many, those are
// a small part of the table.
const clutter_count = 24_000

fn add_clutter(edit fs: FileSystem, clutter: Clutter) {
  here = fs.open("/")
  for n in 0..clutter_count {
    match clutter {
      :files => fs.write_file("{n}", "")
      :folders | :freed_folders => fs.make_folder("{n}")
      :nested_folders => {
        fs.make_folder("in", here)
        fs.go(here, "in")
      }
      :links => fs.link("/work", "{n}")
      :handles => _ = fs.open("/work")
      :unlinked_files | :unlinked_folders => {
        if clutter is :unlinked_files { fs.write_file("kept", "") } else { fs.make_folder("kept") }
        _ = fs.open("kept")
        fs.unlink("kept")
      }
      :long_names => if n % 4000 == 0 { fs.write_file("{n}".pad_end(50_000, 'n'), "") }
      :colliding_names => fs.write_file(colliding_name(n), "")
      :large_file => if n == 0 { fs.write_file("film", List.filled(1 << 21, u8(1))) }
    }
  }

  if clutter is :freed_folders {
    for n in 0..clutter_count { fs.unlink("{n}") }
  }
}

// Returns a name whose home is in the first sixteenth of the table of names, if it's in the root.
fn colliding_name(n: Int) -> Text {
  var text = "{n}", tries = 0
  while likely_key(root.key, name_at(text, 0)) >= 1 << 28 {
    tries += 1
    text = "{n} {tries}"
  }

  text
}

// Makes each kind of call, and leaves "/work" as it was.
fn work(edit fs: FileSystem, rounds: Int) {
  for n in 0..rounds {
    fs.make_folder("/work/draft")
    draft = fs.open("/work/draft")
    for part in ["scene", "otter"] { fs.make_folder(part, draft) }
    for take_number in 0..8 { fs.write_file("otter/take {take_number}", "left", draft) }
    fs.link("scene", "otter/scene", draft)
    fs.move("otter/take 0", "scene/the best take of round {n}", draft)
    fs.write_file("retake", "right", draft)
    fs.move_over("retake", "otter/take 2", draft)
    expect fs.usage(".", draft).files == 8 and fs.list(".", draft).size == 2
    fs.go(draft, "otter/take 1")
    fs.write(draft, 4, ", right")
    fs.up(draft)
    fs.unlink("/work/draft")
    fs.close(draft)
  }
}

// Asks about a shared otter and copies it, and leaves "/work" as it was.
fn part_otters(edit fs: FileSystem, rounds: Int) {
  for _ in 0..rounds {
    for path in ["draft", "draft/pilot", "draft/otter"] { fs.make_folder("/work/{path}") }
    draft = fs.open("/work/draft")
    for take_number in 0..8 { fs.write_file("otter/take {take_number}", "left", draft) }
    fs.link("otter", "pilot/otter", draft)
    expect fs.users("otter/take 0", ".", draft).size == 2
    expect fs.sharing("pilot", draft).shared.files == 8
    fs.make_private("pilot", draft)
    fs.close(draft)
    fs.unlink("/work/draft")
  }
}

test "work costs about the same, whatever else is on the disk" {
  set_time_limit(120s)
  var fs = FileSystem.format(2 * clutter_count)
  fs.make_folder("/work")
  alone = steps_of(() => work(edit fs, 500))
  parting_alone = steps_of(() => part_otters(edit fs, 500))
  add_clutter(edit fs, each(Clutter.all))
  expect steps_of(() => work(edit fs, 500)) < 2 * alone
  expect steps_of(() => part_otters(edit fs, 500)) < 2 * parting_alone
}

// Returns the average cost of giving each of this many episodes, side by side, its own otter.
fn steps_to_part(episodes: Int) -> Int {
  var fs = FileSystem.format(4 * episodes)
  for path in ["/otter", "/otter/poses"] { fs.make_folder(path) }
  for n in 0..episodes { fs.link("/otter", "/{n}") }
  steps_of(() => for n in 0..episodes { fs.make_private("/{n}") }) / episodes
}

test "a copy costs about the same, however many other names and copies the original has" {
  set_time_limit(120s)
  expect steps_to_part(20_000) < 2 * steps_to_part(500)
}

// Returns the cost of putting a new otter in each of this many names, side by side.
fn steps_to_replace(otters: Int, put: fn(edit FileSystem, Str, Str) fails Problem) -> Int {
  var fs = FileSystem.format(8 * otters)
  for top in ["/old", "/new"] {
    fs.make_folder(top)
    for n in 0..otters {
      fs.make_folder("{top}/{n}")
      fs.write_file("{top}/{n}/walk", top)
    }
  }

  steps_of(() => for n in 0..otters { put(edit fs, "/new/{n}", "/old/{n}") })
}

test "moving over a name costs about as much as an unlink and a move" {
  set_time_limit(120s)
  otters = each(10, 10_000)
  apart = steps_to_replace(otters, (edit fs, path, new_path) => {
    fs.unlink(new_path)
    fs.move(path, new_path)
  })

  together = steps_to_replace(otters, (edit fs, path, new_path) => fs.move_over(path, new_path))
  expect 4 * together < 5 * apart
}

// Returns the cost of writing files with a report of the whole disk after each, once a new walk has
// been moved over the old one.
fn steps_to_write_and_report(is_old_walk_open: Bool) -> Int {
  var fs = FileSystem.format(4096)
  fs.write_file("/walk", "left")
  walk = fs.open("/walk")
  fs.write_file("/new", "hop")
  fs.move_over("/new", "/walk")
  if not is_old_walk_open { fs.close(walk) }
  steps_of(() => {
    for n in 0..2000 {
      fs.write_file("/{n}", "x")
      expect fs.usage("/").files == n + 2
    }
  })
}

test "an open old version doesn't slow reports of the whole disk" {
  expect steps_to_write_and_report(true) < 2 * steps_to_write_and_report(false)
}

// What a handle may be the only one to keep.
type Kept = nothing | file | folder | folder_holding_the_root | folder_sharing_the_clutter

fn steps_to_report(kept: Kept, clutter: Clutter?) -> Int {
  var fs = FileSystem.format(2 * clutter_count)
  for path in ["/work", "/draft", "/draft/scene"] { fs.make_folder(path) }
  fs.write_file("/draft/scene/walk", "left")
  if clutter is some(kind) { add_clutter(edit fs, kind) }
  if kept is :folder_sharing_the_clutter {
    for path in ["/work", "/in", "/0"] {
      fs.link(path, "/draft{path}") catch :missing {}
    }
  }

  handle = fs.open(if kept is :file { "/draft/scene/walk" } else { "/draft" })
  if kept is :nothing { fs.close(handle) }
  fs.unlink(if kept is :file { "/draft/scene/walk" } else { "/draft" })
  if kept is :folder_holding_the_root { fs.link("/", "home", new_base: handle) }
  steps_of(() => { _ = fs.usage("/") })
}

test "a report of the whole disk takes time only for what handles keep" {
  set_time_limit(120s)
  kept = each(Kept.all)
  clutter = each(Clutter.files, :nested_folders, :links, :handles, :freed_folders)
  expect steps_to_report(kept, clutter) <= 2 * steps_to_report(kept, none)
}
