// What's a name's own, and what it shares.

import multiparent { Handle, Problem, Sharing, Usage }
import ./helpers { report, with_studio }

const nothing = Usage {}
const otter = Usage { folders: 1, files: 1, bytes: 4, blocks: 2 }

test "a name shares what can be reached without it" {
  fs = with_studio()
  expect fs.sharing("/episodes/pilot") == Sharing { own: report(3, 1, 5, 4), shared: otter }
  expect fs.sharing("/episodes/pilot/s1/otter") == Sharing { own: nothing, shared: otter }
  expect fs.sharing("/episodes") == Sharing { own: report(6, 1, 5, 7), shared: otter }
}

test "what has several names, all under one, is that one's own" {
  var fs = with_studio()
  fs.unlink("/cast")
  expect fs.sharing("/episodes") == Sharing { own: report(7, 2, 9, 9), shared: nothing }
}

test "a folder that has another name is all shared, even if that's in the same parent" {
  var fs = with_studio()
  fs.link("/episodes/pilot", each("/episodes/first", "/shipped"))
  expect fs.sharing("/episodes/pilot") == Sharing { own: nothing, shared: report(4, 2, 9, 6) }
}

test "a name belongs to its folder, whichever way that was reached" {
  expect with_studio().sharing("/episodes/finale/otter/walk")
    == Sharing { own: report(0, 1, 4, 1), shared: nothing }
}

test "a folder that only a handle keeps still shares what it holds" {
  var fs = with_studio()
  finale = fs.open("/episodes/finale")
  for path in ["/episodes/finale", "/cast"] { fs.unlink(path) }
  expect fs.sharing("/episodes/pilot") == Sharing { own: report(3, 1, 5, 4), shared: otter }

  fs.close(finale)
  expect fs.sharing("/episodes/pilot") == Sharing { own: report(4, 2, 9, 6), shared: nothing }
  expect fs.free_blocks() == 53
  fs.unlink("/episodes/pilot")
  expect fs.free_blocks() == 59
}

test "a handle on a thing doesn't make it shared" {
  var fs = with_studio()
  _ = fs.open("/episodes/pilot/script")
  fs.unlink("/episodes/extra")
  expect fs.sharing("/episodes/pilot") == Sharing { own: report(3, 1, 5, 4), shared: otter }
}

test "the root is shared, even by its only name" {
  var fs = with_studio()
  extra = fs.open("/episodes/extra")
  fs.unlink("/episodes/extra")
  fs.make_folder("backup", extra)
  fs.link("/", "backup/root", extra)
  expect fs.sharing("backup/root", extra) == Sharing { own: nothing, shared: fs.usage("/") }
  expect fs.sharing("backup", extra) == Sharing { own: report(1, 0, 0, 1), shared: fs.usage("/") }
}

test "asking what's shared and making a name private both refuse bad paths and handles" {
  var fs = with_studio()
  closed = fs.open("/cast")
  fs.close(closed)
  faults: List<(Str, Handle?, Problem)> = [
    ("/", none, :bad_path),
    ("", none, :bad_path),
    ("/cast/.", none, :bad_path),
    ("/cast/otter/..", none, :bad_path),
    ("/cast/seal", none, :missing),
    ("/episodes/pilot/script/page", none, :not_a_folder),
    ("/cast", closed, :closed_handle),
  ]

  for (path, base, problem) in faults {
    expect fs.sharing(path, base) fails problem
    expect fs.make_private(path, base) fails problem
  }
}
