// Which of a folder's names lead to a thing.

import multiparent { Entry, FileSystem, Handle }
import ./helpers { names_of, with_pilot, with_studio }

fn users(
  fs: FileSystem,
  path: Str,
  folder: Str,
  base: Handle? = none,
  folder_base: Handle? = none,
) -> Text {
  names_of(fs.users(path, folder, base, folder_base)).join(" ")
}

test "a thing's users are the names that lead to it, at any depth" {
  fs = with_studio()
  expect users(fs, "/cast/otter", "/episodes") == "finale pilot"
  expect users(fs, "/cast/otter/walk", "/episodes/pilot") == "s1 s2"
  expect users(fs, "/episodes/finale/otter", "/") == "cast episodes"
  expect users(fs, "/cast/otter", "/cast") == "otter"
  expect users(fs, "/cast/otter", "/cast/otter") == ""
  expect users(fs, "/", "/episodes") == ""
}

test "each name comes once, in the order of a listing" {
  var fs = with_studio()
  for name in ["z", "A"] { fs.link("/cast/otter/walk", "/episodes/pilot/s1/{name}") }
  expect fs.users("/cast/otter/walk", "/episodes/pilot/s1") == [
    Entry { name: "A", kind: :file },
    Entry { name: "otter", kind: :folder },
    Entry { name: "z", kind: :file },
  ]

  expect users(fs, "/cast/otter/walk", "/episodes") == "finale pilot"
}

test "both paths start at the base, unless the folder has its own" {
  var fs = with_studio()
  (cast, pilot) = (fs.open("/cast"), fs.open("/episodes/pilot"))
  expect users(fs, "s1/otter", "..", pilot) == "finale pilot"
  expect users(fs, "otter", ".", cast, pilot) == "s1 s2"
  expect users(fs, "cast/otter", ".", none, pilot) == "s1 s2"
}

test "a folder that only a handle keeps can be looked in, and may use the root" {
  var fs = with_studio()
  extra = fs.open("/episodes/extra")
  fs.unlink("/episodes/extra")
  fs.link("/", "everything", extra)
  expect users(fs, "/", ".", extra) == "everything"
  expect users(fs, "/cast/otter/walk", ".", extra) == "everything"
  expect users(fs, ".", "/", extra) == ""
}

test "asking for users refuses bad paths and handles" {
  var fs = with_studio()
  expect fs.users("/cast/otter", "/episodes/pilot/script") fails :not_a_folder
  expect fs.users("/cast/seal", "/episodes") fails :missing
  expect fs.users("/cast/otter", "/films") fails :missing
  expect fs.users("", "/") fails :bad_path
  expect fs.users("/cast", "") fails :bad_path

  closed = fs.open("/cast")
  fs.close(closed)
  expect fs.users("/cast", "/", closed) fails :closed_handle
  expect fs.users("/cast", "/", folder_base: closed) fails :closed_handle
}

test "a fault in the thing's path is reported before one in the folder's" {
  fs = with_pilot()
  expect fs.users("/gone", "") fails :missing
  expect fs.users("", "/gone") fails :bad_path
}
