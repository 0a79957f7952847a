// A handle works only with the file system that opened it.

import multiparent { FileSystem, Handle, Problem }
import ./helpers { text_of, with_folders }

// Makes a disk with one file, and opens that.
fn with_open_file(path: Str, contents: Str) -> (FileSystem, Handle) {
  var fs = FileSystem.format(64)
  fs.write_file(path, contents)
  handle = fs.open(path)
  (fs, handle)
}

test "a second mount of a backup refuses the first one's handle" {
  var fs = FileSystem.format(64)
  fs.write_file("/log", "llll")
  fs.write_file("/script", "ssss")
  backup = copy fs.image()
  is_in_place = each(false, true)

  fs = if is_in_place { FileSystem.mount_in_place(backup) } else { FileSystem.mount(backup) }
  log = fs.open("/log")
  fs = if is_in_place { FileSystem.mount_in_place(backup) } else { FileSystem.mount(backup) }
  script = fs.open("/script")

  expect fs.write(log, 0, "XX") fails :closed_handle
  expect text_of(fs, "/log") == "llll" and text_of(fs, "/script") == "ssss"
  fs.write(script, 0, "XX")
  expect text_of(fs, "/script") == "XXss"
}

test "another disk's handle can't read, write or go anywhere" {
  (a, draft) = with_open_file("/draft", "aaaa")
  var (b, master) = with_open_file("/master", "bbbb")
  before = copy b.image()
  expect draft != master

  expect b.read(draft, 0, 4) fails :closed_handle
  expect b.write(draft, 0, "XX") fails :closed_handle
  expect b.resize(draft, 1) fails :closed_handle
  expect b.route(draft) fails :closed_handle
  expect b.up(draft) fails :closed_handle
  expect b.go(draft, "/") fails :closed_handle
  expect b.image() == before
  expect a.read(draft, 0, 4) == "aaaa".bytes and b.read(master, 0, 4) == "bbbb".bytes
}

test "another disk's handle can't be a base or a new base" {
  var a = with_folders(["/scratch"]), b = with_folders(["/pilot", "/pilot/otter"])
  scratch = a.open("/scratch")
  b.write_file("/pilot/otter/walk", "left")
  _ = b.open("/pilot")

  expect b.unlink("otter", scratch) fails :closed_handle
  expect b.list("/", scratch) fails :closed_handle
  expect b.link("/pilot/otter", "twin", new_base: scratch) fails :closed_handle
  expect b.move("/pilot/otter", "twin", new_base: scratch) fails :closed_handle
  expect text_of(b, "/pilot/otter/walk") == "left" and b.free_blocks() == 58
}

test "closing another disk's handle closes and frees nothing" {
  var a = with_folders(["/scratch"]), b = with_folders(["/pilot"])
  scratch = a.open("/scratch")
  b.write_file("/pilot/walk", "left")
  pilot = b.open("/pilot")
  b.unlink("/pilot")

  expect b.close(scratch) fails :closed_handle
  expect b.free_blocks() == 59 and b.read_file("walk", pilot) == "left".bytes
  b.close(pilot)
  expect b.free_blocks() == 61 and a.route(scratch) == "/scratch"
}

test "a disk and a mount of its image refuse each other's handles" {
  var (a, on_a) = with_open_file("/draft", "aaaa")
  var b = FileSystem.mount(a.image())
  on_b = b.open("/draft")

  expect a.write(on_b, 0, "YY") fails :closed_handle
  expect b.write(on_a, 0, "YY") fails :closed_handle
  a.write(on_a, 0, "XX")
  expect text_of(a, "/draft") == "XXaa" and text_of(b, "/draft") == "aaaa"
}

test "the problem's text gives both reasons" {
  expect "{Problem.closed_handle}" == "the handle is closed or belongs to another file system"
}

fn with_shared_otter() -> FileSystem {
  var fs = with_folders(["/pilot", "/finale", "/pilot/otter"])
  fs.link("/pilot/otter", "/finale/otter")
  _ = fs.open("/finale/otter")
  fs
}

test "the same calls give the same image, on different file systems" {
  (a, b) = (with_shared_otter(), with_shared_otter())
  expect a.image() == b.image()
  expect FileSystem.mount(a.image()).image() == FileSystem.mount(b.image()).image()
}
