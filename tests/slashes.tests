// Paths that end in a slash.

import ./helpers { names, text_of, with_pilot }

test "a path that ends in a slash isn't unlinked, whatever is there" {
  var fs = with_pilot()
  image = copy fs.image()
  pilot = fs.open("/pilot")
  for path in ["/pilot/", "/pilot//", "/pilot/script/", "/gone/", "/gone/script/"] {
    expect fs.unlink(path) fails :bad_path
  }

  expect fs.unlink("otter/", pilot) fails :bad_path
  expect fs.image() == image

  fs.close(pilot)
  fs.unlink("/pilot")
  expect fs.free_blocks() == 55
}

test "nothing is moved over a path that ends in a slash, whatever is there" {
  var fs = with_pilot()
  image = copy fs.image()
  for new_path in ["/pilot/", "/new/", "/pilot/../redrawn/", "/gone/new/", "/redrawn/new/"] {
    expect fs.move_over("/redrawn", new_path) fails :bad_path
  }

  expect fs.move_over("/gone", "/pilot/") fails :missing
  expect fs.move_over("/gone", "/pilot/.") fails :bad_path
  expect fs.image() == image
}

test "everywhere else, extra slashes are ignored" {
  var fs = with_pilot()
  expect names(fs, "/pilot/") == "otter script"
  fs.make_folder("/extra/")
  fs.link("/cast/otter/", "/extra/otter/")
  fs.move("/extra/", "/special/")
  fs.unlink("/finale//otter")
  fs.move_over("/redrawn/", "/pilot")
  expect text_of(fs, "/pilot/walk") == "right" and fs.info("/cast/otter").links == 2
  expect fs.free_blocks() == 54

  fs.make_private("/special/")
  expect fs.free_blocks() == 52
}
