// Paths that end in a slash.

import multiparent { Sharing }
import ./helpers { names, report, text_of, with_pilot }

test "a path that ends in a slash isn't unlinked, whatever is there" {
  var fs = with_pilot()
  image = copy fs.image()
  pilot = fs.open("/pilot")
  for path in ["/pilot/", "/pilot//", "/pilot/script/", "/gone/", "/gone/script/"] {
    expect fs.unlink(path) fails :bad_path
  }

  expect fs.unlink("otter/", pilot) fails :bad_path
  expect fs.image() == image

  fs.close(pilot)
  fs.unlink("/pilot")
  expect fs.free_blocks() == 55
}

test "nothing is moved over a path that ends in a slash, whatever is there" {
  var fs = with_pilot()
  image = copy fs.image()
  for new_path in ["/pilot/", "/new/", "/pilot/../redrawn/", "/gone/new/", "/redrawn/new/"] {
    expect fs.move_over("/redrawn", new_path) fails :bad_path
  }

  expect fs.move_over("/gone", "/pilot/") fails :missing
  expect fs.move_over("/gone", "/pilot/.") fails :bad_path
  expect fs.image() == image
}

test "everywhere else, extra slashes are ignored" {
  var fs = with_pilot()
  expect names(fs, "/pilot/") == "otter script"
  fs.make_folder("/extra/")
  fs.link("/cast/otter/", "/extra/otter/")
  fs.move("/extra/", "/special/")
  fs.unlink("/finale//otter")
  fs.move_over("/redrawn/", "/pilot")
  expect text_of(fs, "/pilot/walk") == "right" and fs.info("/cast/otter").links == 2
  expect fs.free_blocks() == 54

  fs.make_private("/special/")
  expect fs.free_blocks() == 52
}

test "a slash at the end is reported after a fault in what's to be moved, and before a loop" {
  var fs = with_pilot()
  (image, checks) = (copy fs.image(), fs.loop_checks().checks)
  expect fs.move_over("/pilot", "/pilot/otter/walk/") fails :bad_path
  expect fs.move_over("/pilot/script/page", "/finale/") fails :not_a_folder
  expect fs.loop_checks().checks == checks

  expect fs.move_over("/pilot", "/pilot/otter/walk") fails :would_loop
  expect fs.loop_checks().checks == checks + 1 and fs.image() == image
}

test "slashes are ignored after a file's name too, and aren't part of a route" {
  var fs = with_pilot()
  fs.write_file("/pilot/script/", "bye")
  expect text_of(fs, "/pilot/script//") == "bye"
  expect fs.write_file("/pilot/", "bye") fails :not_a_file
  expect fs.sharing("/pilot/") == Sharing { own: report(1, 1, 3, 2), shared: report(1, 1, 4, 2) }
  expect fs.route(fs.open("/pilot//otter/")) == "/pilot/otter"
}
