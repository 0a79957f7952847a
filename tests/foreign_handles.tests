// A handle works only with the file system that opened it.

import multiparent { FileSystem, Handle, Problem }
import random
import ./calls { Call }
import ./helpers { text_of, with_folders }
import ./model { Place, foreign_handle }
import ./pair { Backup, Pair }
import ./random_calls { random_call }

// Makes a disk with one file, and opens that.
fn with_open_file(path: Str, contents: Str) -> (FileSystem, Handle) {
  var fs = FileSystem.format(64)
  fs.write_file(path, contents)
  handle = fs.open(path)
  (fs, handle)
}

test "a second mount of a backup refuses the first one's handle" {
  var fs = FileSystem.format(64)
  fs.write_file("/log", "llll")
  fs.write_file("/script", "ssss")
  backup = copy fs.image()
  is_in_place = each(false, true)

  fs = if is_in_place { FileSystem.mount_in_place(backup) } else { FileSystem.mount(backup) }
  log = fs.open("/log")
  fs = if is_in_place { FileSystem.mount_in_place(backup) } else { FileSystem.mount(backup) }
  script = fs.open("/script")

  expect fs.write(log, 0, "XX") fails :closed_handle
  expect text_of(fs, "/log") == "llll" and text_of(fs, "/script") == "ssss"
  fs.write(script, 0, "XX")
  expect text_of(fs, "/script") == "XXss"
}

test "another disk's handle can't read, write or go anywhere" {
  (a, draft) = with_open_file("/draft", "aaaa")
  var (b, master) = with_open_file("/master", "bbbb")
  before = copy b.image()
  expect draft != master

  expect b.read(draft, 0, 4) fails :closed_handle
  expect b.write(draft, 0, "XX") fails :closed_handle
  expect b.resize(draft, 1) fails :closed_handle
  expect b.route(draft) fails :closed_handle
  expect b.up(draft) fails :closed_handle
  expect b.go(draft, "/") fails :closed_handle
  expect b.image() == before
  expect a.read(draft, 0, 4) == "aaaa".bytes and b.read(master, 0, 4) == "bbbb".bytes
}

test "another disk's handle can't be a base or a new base" {
  var a = with_folders(["/scratch"]), b = with_folders(["/pilot", "/pilot/otter"])
  scratch = a.open("/scratch")
  b.write_file("/pilot/otter/walk", "left")
  _ = b.open("/pilot")

  expect b.unlink("otter", scratch) fails :closed_handle
  expect b.list("/", scratch) fails :closed_handle
  expect b.link("/pilot/otter", "twin", new_base: scratch) fails :closed_handle
  expect b.move("/pilot/otter", "twin", new_base: scratch) fails :closed_handle
  expect text_of(b, "/pilot/otter/walk") == "left" and b.free_blocks() == 58
}

test "closing another disk's handle closes and frees nothing" {
  var a = with_folders(["/scratch"]), b = with_folders(["/pilot"])
  scratch = a.open("/scratch")
  b.write_file("/pilot/walk", "left")
  pilot = b.open("/pilot")
  b.unlink("/pilot")

  expect b.close(scratch) fails :closed_handle
  expect b.free_blocks() == 59 and b.read_file("walk", pilot) == "left".bytes
  b.close(pilot)
  expect b.free_blocks() == 61 and a.route(scratch) == "/scratch"
}

test "a disk and a mount of its image refuse each other's handles" {
  var (a, on_a) = with_open_file("/draft", "aaaa")
  var b = FileSystem.mount(a.image())
  on_b = b.open("/draft")

  expect a.write(on_b, 0, "YY") fails :closed_handle
  expect b.write(on_a, 0, "YY") fails :closed_handle
  a.write(on_a, 0, "XX")
  expect text_of(a, "/draft") == "XXaa" and text_of(b, "/draft") == "aaaa"
}

test "the problem's text gives both reasons" {
  expect "{Problem.closed_handle}" == "the handle is closed or belongs to another file system"
}

fn with_shared_otter() -> FileSystem {
  var fs = with_folders(["/pilot", "/finale", "/pilot/otter"])
  fs.link("/pilot/otter", "/finale/otter")
  _ = fs.open("/finale/otter")
  fs
}

test "the same calls give the same image, on different file systems" {
  (a, b) = (with_shared_otter(), with_shared_otter())
  expect a.image() == b.image()
  expect FileSystem.mount(a.image()).image() == FileSystem.mount(b.image()).image()
}

fn from_foreign(place: Place) -> Place { Place { ..place, base: foreign_handle } }

// Returns each way to make a call with another file system's handle.
fn foreign_versions(call: Call) -> List<Call> {
  match call {
    :make_folder(a) => [:make_folder(from_foreign(a))]
    :write_file(a, contents) => [:write_file(from_foreign(a), contents)]
    :link(a, b) => [:link(from_foreign(a), b), :link(a, from_foreign(b))]
    :move(a, b) => [:move(from_foreign(a), b), :move(a, from_foreign(b))]
    :move_over(a, b) => [:move_over(from_foreign(a), b), :move_over(a, from_foreign(b))]
    :unlink(a) => [:unlink(from_foreign(a))]
    :users(a, b) => [:users(from_foreign(a), b), :users(a, from_foreign(b))]
    :sharing(a) => [:sharing(from_foreign(a))]
    :make_private(a) => [:make_private(from_foreign(a))]
    :open(a) => [:open(from_foreign(a))]
    :go(_, path) => [:go(foreign_handle, path)]
    :up(_) => [:up(foreign_handle)]
    :read(_, offset, limit) => [:read(foreign_handle, offset, limit)]
    :write(_, offset, contents) => [:write(foreign_handle, offset, contents)]
    :resize(_, size) => [:resize(foreign_handle, size)]
    :close(_) => [:close(foreign_handle)]
    :remount => []
  }
}

// Tries another file system's handle in a call, and in each of those that only look.
fn Pair.refuse(edit self, call: Call, foreign: Handle) {
  @real.foreign = foreign
  for version in foreign_versions(call) { expect @call(version) is not none }
  for path in [".", "/"] {
    expect @real.fs.read_file(path, foreign) fails :closed_handle
    expect @real.fs.list(path, foreign) fails :closed_handle
    expect @real.fs.info(path, foreign) fails :closed_handle
    expect @real.fs.usage(path, foreign) fails :closed_handle
  }

  expect @real.fs.route(foreign) fails :closed_handle
  expect not @real.handles.has(foreign)
}

test "file systems refuse each other's handles, however they were made" (seed: u32) {
  set_time_limit(120s)
  var rng = random.new(seed), pairs = List.filled_by(3, _ => Pair.new(256))
  var backups = List<Backup>()

  // These were open when their file systems were dropped.
  var abandoned = List<Handle>()
  for _ in 0..120 {
    turn = rng.below(pairs.size)
    if rng.chance(0.1) {
      backups.push(pairs[rng.below(pairs.size)].backup())
      backup = backups[rng.below(backups.size)]
      abandoned.extend(pairs[turn].real.handles)
      pairs[turn] = if rng.chance(0.3) { Pair.new(256) } else { backup.restore(rng.chance(0.5)) }
    }

    var foreign = copy abandoned
    for other, pair in pairs {
      if other != turn { foreign.extend(pair.real.handles) }
    }

    edit pair = pairs[turn]
    call = random_call(edit rng, pair.model, ["a", "b", "c"])
    (image, loop_checks) = (copy pair.real.fs.image(), pair.real.fs.loop_checks())
    for handle in foreign { pair.refuse(call, handle) }
    expect pair.real.fs.image() == image and pair.real.fs.loop_checks() == loop_checks

    if call is :remount { abandoned.extend(pair.real.handles) }
    pair.call(call)
    for each_pair in pairs { each_pair.compare_all() }
  }
}
