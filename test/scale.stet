// Times the package on large and awkward shapes, and panics if an answer is wrong.

import multiparent { FileSystem }
import random

fn timed<E>(count: Int, what: Str, work: fn() fails E) {
  start = Clock.monotonic()
  work()
  spent = Clock.monotonic() - start
  rate = if count > 1 { ", {spent.micros() * 1000 / count} ns each" } else { "" }
  Console.print("  {count} {what}: {spent.ms()} ms{rate}")
}

fn check(is_right: Bool, what: Str) {
  if not is_right { panic("wrong: {what}") }
}

fn print_checks(fs: FileSystem) {
  cost = fs.loop_checks()
  Console.print(
    "  {cost.searches} of {cost.checks} checks searched, following {cost.links_followed} links"
  )
}

fn is_refused_for_looping(edit fs: FileSystem, path: Str, new_path: Str) -> Bool {
  fs.link(path, new_path) catch :would_loop { return true }
  false
}

fn make_with_parts(edit fs: FileSystem, path: Str, parts: Int) {
  fs.make_folder(path)
  for part in 0..parts { fs.make_folder("{path}/{part}") }
}

// Every character starts out before every episode in the order, which is the wrong way round.
fn studio() {
  Console.print("A studio of 1,000 characters and 10,000 episodes")
  var fs = FileSystem.format(400_000), rng = random.new(1)
  timed(211_000, "folders and files made", () => {
    for top in ["/episodes", "/cast"] { fs.make_folder(top) }
    for episode in 0..10_000 { make_with_parts(edit fs, "/episodes/{episode}", 10) }
    for character in 0..1000 {
      make_with_parts(edit fs, "/cast/{character}", 50)
      for part in 0..50 { fs.write_file("/cast/{character}/{part}/pose", "0123456789") }
    }
  })

  timed(1_000_000, "characters linked into scenes", () => {
    for n in 0..1_000_000 {
      fs.link("/cast/{rng.below(1000)}", "/episodes/{n / 100}/{n / 10 % 10}/role {n % 10}")
    }
  })

  print_checks(fs)
  check(fs.loop_checks().searches <= 10_000, "at most one link in a hundred needs a search")
  timed(1, "size report", () => check(fs.usage("/episodes").bytes == 500_000, "the episodes' size"))
  timed(1, "search for a character's users", () => {
    check(800 < fs.users("/cast/7", "/episodes").size < 1100, "the character's users")
  })

  timed(100, "episodes split into own and shared", () => {
    for n in 0..100 {
      check(fs.sharing("/episodes/{n}").own.folders == 11, "an episode's own")
    }
  })

  timed(10, "episodes made private", () => for n in 0..10 { fs.make_private("/episodes/{n}") })
  timed(1, "mount", () => { fs = FileSystem.mount(fs.image()) })
  timed(1, "unlink of every episode", () => fs.unlink("/episodes"))
  check(fs.usage("/").folders == 51_002, "the characters outlive the episodes")
}

fn seasons(tops: Str) {
  Console.print("10,000 episodes filed by season, under {tops}")
  var fs = FileSystem.format(200_000)
  for top in tops.words() { fs.make_folder(top) }
  for character in 0..5 { make_with_parts(edit fs, "/cast/{character}", 900) }
  timed(10_000, "made, filed and cast", () => {
    for episode in 0..10_000 {
      fs.make_folder("/episodes/{episode}")
      if episode % 6 == 0 { fs.make_folder("/seasons/{episode / 6}") }
      fs.link("/episodes/{episode}", "/seasons/{episode / 6}/{episode}")
      for character in 0..5 {
        fs.link("/cast/{character}", "/episodes/{episode}/{character}")
      }
    }
  })

  print_checks(fs)
  cost = fs.loop_checks()
  check(cost.searches <= 15_000 and cost.links_followed <= 1_000_000, "few of the links search")
}

fn deep() {
  Console.print("A million folders, each inside the last")
  var fs = FileSystem.format(1_010_000)
  free = fs.free_blocks()
  handle = fs.open("/")
  timed(1_000_000, "made and entered", () => {
    for _ in 0..1_000_000 {
      fs.make_folder("in", handle)
      fs.go(handle, "in")
    }
  })

  timed(1, "loop refused", () => {
    check(is_refused_for_looping(edit fs, "/in", fs.route(handle) + "/top"), "the longest loop")
  })

  timed(1, "mount and size report", () => {
    check(FileSystem.mount(fs.image()).usage("/in").folders == 1_000_000, "the depth")
  })

  fs.unlink("/in")
  timed(1, "report that leaves them out", () => check(fs.usage("/").folders == 1, "the root alone"))
  timed(500_000, "steps up", () => for _ in 0..500_000 { fs.up(handle) })
  check(fs.free_blocks() == free - 1_000_000, "a handle keeps its route")
  timed(1, "close that frees them all", () => fs.close(handle))
  check(fs.free_blocks() == free, "every block comes back")
}

// Each folder has the next under two names, so the last has 2^999,999 routes.
fn deep_copy() {
  Console.print("A million folders, each twice inside the last")
  var fs = FileSystem.format(2_020_000)
  fs.make_folder("/x")
  last = fs.open("/x")
  for _ in 1..1_000_000 {
    fs.make_folder("a", last)
    fs.link("a", "b", last)
    fs.go(last, "a")
  }

  fs.link("/x", "/y")
  free = fs.free_blocks()
  timed(1, "search for users", () => check(fs.users(".", "/", last).size == 2, "the two users"))
  timed(1, "split", () => check(fs.sharing("/y").shared.folders == 1_000_000, "all is shared"))
  timed(1, "private copy", () => fs.make_private("/y"))
  check(fs.free_blocks() == free - 1_000_000, "each folder is copied once")
  check(fs.sharing("/y").own.folders == 1_000_000, "none is shared")
  check(
    is_refused_for_looping(edit fs, "/y", "/y" + "/b".repeat(999_999) + "/top"),
    "the copy's loop",
  )
  fs.unlink("/y")
  check(fs.free_blocks() == free, "the copy's blocks come back")
}

fn wide() {
  Console.print("A million folders side by side")
  var fs = FileSystem.format(1_100_000)
  free = fs.free_blocks()
  timed(1_000_000, "made", () => for n in 0..1_000_000 { fs.make_folder("{n}") })
  timed(1, "listing", () => check(fs.list("/").size == 1_000_000, "the listing"))
  timed(1_000_000, "renamed", () => for n in 0..1_000_000 { fs.move("{n}", "x{n}") })
  timed(1_000_000, "unlinked", () => for n in 0..1_000_000 { fs.unlink("x{n}") })
  check(fs.free_blocks() == free, "every block comes back")
}

fn wide_copy() {
  Console.print("A million names for one file, and a file of 64 MiB")
  var fs = FileSystem.format(1_400_000), rng = random.new(4)
  film = rng.bytes(64 << 20)
  fs.write_file("/film", film)
  fs.link("/film", "/cut")
  timed(1, "private copy of the film", () => fs.make_private("/cut"))
  check(fs.read_file("/cut") == film, "the film's copy")

  fs.write_file("/prop", "hat")
  fs.make_folder("/set")
  for n in 0..1_000_000 { fs.link("/prop", "/set/{n}") }
  timed(
    1,
    "search for users",
    () => check(fs.users("/prop", "/set").size == 1_000_000, "the users"),
  )
  timed(1, "private copy of the set", () => fs.make_private("/set"))
  check(fs.info("/set/0").links == 1_000_000 and fs.info("/prop").links == 1, "one new prop")
  timed(
    1_000_000,
    "names made private",
    () => for n in 0..1_000_000 { fs.make_private("/set/{n}") },
  )
  check(fs.usage("/set").files == 1_000_000, "a prop for each name")
}

fn new_versions() {
  Console.print("A million files side by side, and then a million nested folders, replaced")
  var fs = FileSystem.format(1_100_000)
  fs.make_folder("/otter")
  free = fs.free_blocks()
  for n in 0..1_000_000 { fs.write_file("/otter/{n}", "left") }
  timed(1_000_000, "written, and moved after an unlink", () => {
    for n in 0..1_000_000 {
      fs.write_file("/otter/draft", "hop")
      fs.unlink("/otter/{n}")
      fs.move("/otter/draft", "/otter/{n}")
    }
  })

  timed(1_000_000, "written, and moved over", () => {
    for n in 0..1_000_000 {
      fs.write_file("/otter/draft", "right")
      fs.move_over("/otter/draft", "/otter/{n}")
    }
  })

  check(fs.usage("/otter").bytes == 5_000_000, "each file is the new version")
  fs.make_folder("/redrawn")
  timed(1, "move over their folder", () => fs.move_over("/redrawn", "/otter"))
  check(fs.free_blocks() == free, "the files' blocks come back")

  last = fs.open("/otter")
  for _ in 0..1_000_000 {
    fs.make_folder("in", last)
    fs.go(last, "in")
  }

  path = fs.route(last)
  fs.close(last)
  timed(1, "move of the innermost over the outermost", () => fs.move_over(path, "/otter"))
  check(fs.free_blocks() == free, "the folders' blocks come back")
}

fn reports() {
  Console.print("100,000 files, while an old version is open")
  var fs = FileSystem.format(300_000)
  fs.write_file("/walk", "left")
  walk = fs.open("/walk")
  fs.write_file("/new", "hop")
  fs.move_over("/new", "/walk")
  timed(100_000, "written, with a report of the whole disk", () => {
    for n in 0..100_000 {
      fs.write_file("/{n}", "x")
      usage = fs.usage("/")
      check((usage.folders, usage.files, usage.bytes) == (1, n + 2, n + 4), "the disk's size")
    }
  })

  check(fs.read(walk, 0, 9) == "left".bytes, "the old version")
}

fn back_and_forth(by_links: Bool) {
  Console.print(
    "Two folders of 100,000 files, {if by_links { "linked" } else { "moved" }} into each other"
  )
  var fs = FileSystem.format(500_000)
  for top in ["/a", "/b"] {
    fs.make_folder(top)
    for n in 0..100_000 { fs.write_file("{top}/{n}", "") }
  }

  timed(25_000, "rounds", () => {
    for _ in 0..25_000 {
      for (inner, inside) in [("/a", "/b/a"), ("/b", "/a/b")] {
        if by_links { fs.link(inner, inside) } else { fs.move(inner, inside) }
        if by_links { fs.unlink(inside) } else { fs.move(inside, inner) }
      }

      if by_links {
        fs.write_file("/new", "")
        fs.move_over("/new", "/log")
      }
    }
  })

  print_checks(fs)
  check(fs.loop_checks().links_followed <= 150_000_000, "late rounds cost what early ones do")
}

// With no pattern to learn, the order can only be right about half of the time.
fn tangle() {
  Console.print("20,000 folders linked at random")
  var fs = FileSystem.format(30_000), rng = random.new(2), loops = 0
  make_with_parts(edit fs, "/all", 20_000)
  timed(100_000, "links tried", () => {
    for n in 0..100_000 {
      (child, parent) = (rng.below(20_000), rng.below(20_000))
      loops += Int(is_refused_for_looping(edit fs, "/all/{child}", "/all/{parent}/{n}"))
    }
  })

  print_checks(fs)
  Console.print("  {loops} were loops")
  check(FileSystem.mount(fs.image()).usage("/all").folders == 20_001, "the tangle mounts")
}

fn large_file() {
  Console.print("A file of 256 MiB")
  var fs = FileSystem.format(540_000), rng = random.new(3)
  piece = rng.bytes(1 << 20)
  fs.write_file("/film", "")
  film = fs.open("/film")
  timed(256, "MiB written", () => for n in 0..256 { fs.write(film, n << 20, piece) })
  timed(256, "MiB read", () => {
    for n in 0..256 { check(fs.read(film, n << 20, 1 << 20) == piece, "the film") }
  })
}

fn tiny() {
  Console.print("Disks of 16 blocks")
  timed(100_000, "formatted, used and mounted", () => {
    for _ in 0..100_000 {
      var fs = FileSystem.format(16)
      for path in ["/a", "/b", "/a/c"] { fs.make_folder(path) }
      fs.write_file("/a/c/d", "pose")
      fs.link("/a/c", "/b/c")
      fs.close(fs.open("/b/c/d"))
      check(FileSystem.mount(fs.image()).usage("/b").bytes == 4, "the tiny disk's size")
    }
  })
}

// Every folder is made by the same path, and then renamed.
fn drafts() {
  Console.print("200,000 drafts with long names")
  var fs = FileSystem.format(500_000)
  free = fs.free_blocks()
  title = "the otter and the very long afternoon, take"
  timed(200_000, "made and renamed", () => {
    for n in 0..200_000 {
      fs.make_folder("/draft")
      fs.write_file("/draft/{title}", "pose")
      fs.move("/draft", "/{title} {n}")
    }
  })

  timed(200_000, "read by a roundabout path", () => {
    for n in 0..200_000 {
      check(
        fs.read_file("{title} {n}/../{title} {n * 7919 % 200_000}/./{title}").size == 4,
        "a draft",
      )
    }
  })

  timed(200_000, "measured", () => {
    for n in 0..200_000 { check(fs.usage("/{title} {n}").bytes == 4, "a draft's size") }
  })

  timed(200_000, "unlinked", () => for n in 0..200_000 { fs.unlink("/{title} {n}") })
  check(fs.free_blocks() == free, "every block comes back")
}

fn main() {
  studio()
  for (a, b) in [("cast", "episodes"), ("episodes", "cast")] {
    for tops in ["seasons {a} {b}", "{a} seasons {b}", "{a} {b} seasons"] { seasons(tops) }
  }

  deep()
  deep_copy()
  wide()
  wide_copy()
  new_versions()
  reports()
  for by_links in [false, true] { back_and_forth(by_links) }
  tangle()
  large_file()
  tiny()
  drafts()
}
