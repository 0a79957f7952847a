import multiparent { FileSystem }
import ./helpers { names, with_folders, with_pilot }

fn two_episodes() -> FileSystem {
  var fs = with_folders(["/one", "/one/bo", "/one/bo/poses", "/two"])
  fs.link("/one/bo", "/two/hero")
  fs
}

test "two handles in one folder each go up the way that they came" {
  var fs = two_episodes()
  (first, second) = (fs.open("/one/bo/poses"), fs.open("/two/hero/poses"))
  expect fs.info(".", first) == fs.info(".", second)

  for handle in [first, second, first, second] { fs.up(handle) }
  expect fs.route(first) == "/one" and fs.info(".", first) == fs.info("/one")
  expect fs.route(second) == "/two" and fs.info(".", second) == fs.info("/two")

  for _ in 0..2 {
    fs.up(first)
    expect fs.route(first) == "/"
  }
}

test "a handle that's opened from another has its route, and outlives it" {
  var fs = two_episodes()
  hero = fs.open("/two/hero")
  poses = fs.open("poses", hero)
  expect fs.route(fs.open("/one", hero)) == "/one"

  fs.close(hero)
  expect fs.route(poses) == "/two/hero/poses" and fs.info("../..", poses) == fs.info("/two")
}

test "going up retraces the route after its folders have moved" {
  var fs = two_episodes()
  two = fs.info("/two").id
  handle = fs.open("/two/hero")
  fs.move("/two/hero", "/hero")
  fs.move("/two", "/hero/two")
  fs.make_folder("/two")

  fs.up(handle)
  expect fs.info(".", handle).id == two and fs.route(handle) == "/two"
  fs.up(handle)
  expect names(fs, ".") == "hero one two" and fs.info(".", handle) == fs.info("/")
}

test "a handle that can't go somewhere stays where it was" {
  var fs = two_episodes()
  handle = fs.open("/two/hero")
  expect fs.go(handle, "../../one/nobody") fails :missing
  expect fs.route(handle) == "/two/hero"
}

test "each of a move's paths can have its own base" {
  var fs = two_episodes()
  (one, two) = (fs.open("/one"), fs.open("/two"))
  fs.move("bo", "star", one)
  fs.move("star", "star", one, two)
  expect names(fs, "/one") == "" and names(fs, "/two") == "hero star"
}

test "a closed handle is refused, even after another takes its place" {
  var fs = two_episodes()
  closed = fs.open("/one")
  fs.close(closed)
  expect fs.open("/two") != closed
  expect fs.list(each(".", "/"), closed) fails :closed_handle
  expect fs.up(closed) fails :closed_handle
  expect fs.route(closed) fails :closed_handle
  expect fs.close(closed) fails :closed_handle
}

test "a handle from before a mount isn't mistaken for a new one" {
  var fs = two_episodes()
  for _ in 0..2 {
    stale = fs.open("/one")
    fs = FileSystem.mount(fs.image())
    for _ in 0..3 { _ = fs.open("/two") }
    expect fs.list(".", stale) fails :closed_handle
  }
}

test "going up from a file retraces its route, which keeps the names that it had" {
  var fs = with_pilot()
  expect names(fs, "/pilot/script/..") == "otter script"
  expect names(fs, "/finale/otter/walk/../..") == "otter"

  walk = fs.open("/finale/otter/walk")
  fs.move("/finale", "/ending")
  expect fs.route(walk) == "/finale/otter/walk"
  expect fs.open("/finale/otter/walk") fails :missing

  for _ in 0..2 { fs.up(walk) }
  expect fs.route(walk) == "/finale" and fs.info(".", walk) == fs.info("/ending")
}
