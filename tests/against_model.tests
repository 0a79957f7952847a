// Runs of random calls, which a FileSystem has to answer just as the plain model does.

import multiparent { Entry }
import random
import ./calls { at }
import ./pair { Pair }
import ./random_calls { random_call }

// Makes random calls on a disk that may fill, and then empties it.
fn run(seed: u32, blocks: multiparent.BlockCount, names: [Text]) {
  var rng = random.new(seed), pair = Pair.new(blocks, may_fill: true)
  for _ in 0..120 {
    pair.call(random_call(edit rng, pair.model, names))
    pair.compare_all()
  }

  edit fs = pair.real.fs
  for handle in pair.real.handles { fs.close(handle) }
  for entry in fs.list("/") { fs.unlink(entry.name) }
  expect fs.free_blocks() == pair.capacity - 1
}

test "it agrees with the model" (seed: u32) {
  set_time_limit(120s)
  run(seed, 128, ["a", "b", "c", "d"])
}

test "it agrees with the model when names are long and the disk keeps filling" (seed: u32) {
  set_time_limit(120s)
  run(seed, 14, ["a", "b".repeat(150), "c".repeat(250), "d".repeat(330), "e".repeat(600)])
}

test "it agrees with the model when names are about as long as can be packed" (seed: u32) {
  set_time_limit(120s)
  run(seed, 128, [7, 8, 15, 16, 17].map(size => "n".repeat(size)) + ["n".repeat(7) + "\u{0}"])
}

// Makes a folder with this many names for the file "/prop".
fn Pair.make_crowded(edit self, path: Str, names: Int) {
  expect @call(:make_folder(at(path))) is none
  for n in 0..names { @call(:link(at("/prop"), at("{path}/prop {n}"))) }
}

test "it agrees with the model over a long run, with many names and long files" (seed: u32) {
  set_time_limit(120s)
  var rng = random.new(seed), pair = Pair.new(8192)
  names = List.filled_by(90, n => "{n}".pad_end(n % 30, '-'))
  for top in names[..12] {
    pair.call(:make_folder(at(top)))
    for n, name in names {
      place = at("{top}/{name}")
      pair.call(if n % 3 == 0 { :write_file(place, name.bytes) } else { :make_folder(place) })
    }
  }

  for turn in 1..=1500 {
    var call = random_call(edit rng, pair.model, names)
    if edit call is :write_file(_, contents) { contents = contents.repeat(rng.below(8)) }
    if call is :open(_) and pair.model.handles.size > 8 { call = :close(rng.below(8)) }

    // A mount starts the tables afresh, so most are left out to let those age.
    if call is not :remount or rng.chance(0.1) { pair.call(call) }
    if turn % 500 == 0 { pair.compare_all() }
  }
}

test "searches up agree with the model, as folders are freed and their ids used again" (seed: u32) {
  set_time_limit(120s)
  var rng = random.new(seed), pair = Pair.new(16_384)
  pair.call(:write_file(at("/prop"), []))

  // The links up are listed once a search down has followed about a thousand, and from then on a
  // few dozen are enough to start a search up.
  for n in 0..12 { pair.make_crowded("/{n}", rng.between(30, 70)) }
  pair.make_crowded("/crowd", 1200)
  expect pair.call(:link(at("/crowd"), at("/0/crowd"))) is none
  expect pair.real.fs.loop_checks().links_followed > 1024
  expect pair.real.fs.loop_checks().links_followed < 1200
  for path in ["/crowd", "/0/crowd"] { pair.call(:unlink(at(path))) }

  for _ in 0..300 {
    (a, b, c) = (rng.below(12), rng.below(12), rng.below(12))
    match rng.below(13) {
      0..=5 => pair.call(:link(at("/{a}"), at("/{b}/{a}")))
      6..=7 => pair.call(:move(at("/{b}/{a}"), at("/{c}/{a}")))
      8 => pair.call(:unlink(at("/{b}/{a}")))
      9..=10 => {
        inside = pair.real.fs.list("/{c}").filter(entry => entry.kind is :folder)
        Entry { name, .. } = rng.choice(inside) else continue
        pair.call(:move_over(at("/{b}/{a}"), at("/{c}/{name}")))
      }
      11 => {
        // Copies of copies could double the disk each time.
        if pair.real.shared_blocks(at("/{b}")) <= 40 { pair.call(:make_private(at("/{b}"))) }
      }
      else => {
        for parent in 0..12 { pair.call(:unlink(at("/{parent}/{a}"))) }
        pair.call(:unlink(at("/{a}")))
        pair.make_crowded("/{a}", rng.between(30, 70))
      }
    }
  }

  pair.compare_all()
}
