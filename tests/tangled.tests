// What has to hold of sharing, private copies and moving over, on random disks with many links.

import multiparent { FileSystem, Sharing, Usage }
import random { Rng }
import ./calls { Real, at }
import ./helpers { filler, report }
import ./model { Model, Place, end_of }
import ./pair { Pair }
import ./random_calls { random_handle, random_place }

// Makes a small disk on which much has several names, and some is only kept by handles.
fn tangled_pair(edit rng: Rng) -> Pair {
  var pair = Pair.new(512)
  names: List<Text> = ["a", "b", "c", "d", "e"]
  for _ in 0..rng.between(10, 60) {
    place = random_place(edit rng, pair.model, names, random_handle(edit rng, pair.model), false)
    new_place = random_place(edit rng, pair.model, names, random_handle(edit rng, pair.model), true)
    pair.call(match rng.below(12) {
      0..=3 => :make_folder(new_place)
      4 => :write_file(new_place, rng.bytes(rng.below(1500)))
      5..=8 => :link(place, new_place)
      9 => :open(place)
      else => :unlink(place)
    })
  }

  pair
}

// Returns a path that ends in each name on the disk.
fn every_name(model: Model) -> List<Place> {
  var folders = [at("/.")].list(), seen = Set<Int>(), names = List<Place>()
  for handle, route in model.handles {
    for ups in 0..route.size {
      folders.push(Place { path: "." + "/..".repeat(ups), base: handle })
    }
  }

  while folders.pop() is some(folder) {
    id = end_of(model.follow(folder))
    if not seen.add(id) { continue }
    inside =
      model.nodes[id].names.map((name, _) => Place { ..folder, path: "{folder.path}/{name}" })
    names.extend(inside)
    folders.extend(inside)
  }

  names
}

fn plus(a: Usage, b: Usage) -> Usage {
  report(a.folders + b.folders, a.files + b.files, a.bytes + b.bytes, a.blocks + b.blocks)
}

test "own and shared add up to the size report, for every name" (seed: u32) {
  var rng = random.new(seed), pair = tangled_pair(edit rng)
  for place in every_name(pair.model) {
    expect pair.call(:sharing(place)) is none
    Sharing { own, shared } = pair.real.fs.sharing(place.path, pair.real.base(place))
    expect plus(own, shared) == pair.real.fs.usage(place.path, pair.real.base(place))
  }
}

test "own is what unlinking the name frees" (seed: u32) {
  var rng = random.new(seed), pair = tangled_pair(edit rng)
  pair.call(:remount)
  for place in every_name(pair.model) {
    var fs = FileSystem.mount(pair.real.fs.image())
    (own, whole, free) = (fs.sharing(place.path).own, fs.usage("/"), fs.free_blocks())
    fs.unlink(place.path)
    expect plus(fs.usage("/"), own) == whole and fs.free_blocks() == free + own.blocks
  }
}

// Returns what each path from a place reads or lists as, and the first path that led to that thing.
fn contents_of(real: Real, top: Place) -> List<(Text, Text, List<u8>)> {
  var paths = [top.path].list()
  var first_paths = Map<Int, Text>()
  var found = List<(Text, Text, List<u8>)>()
  while paths.pop() is some(path) {
    info = real.fs.info(path, real.base(top))
    first = first_paths.get_or_insert(info.id, path)
    contents = if info.kind is :file { real.fs.read_file(path, real.base(top)) } else { [] }
    found.push((path, first, contents))
    if info.kind is :folder and first == path {
      paths.extend(real.fs.list(path, real.base(top)).map(entry => "{path}/{entry.name}"))
    }
  }

  found
}

test "a name that's made private reads as before, and shares nothing" (seed: u32) {
  set_time_limit(120s)
  var rng = random.new(seed), pair = tangled_pair(edit rng)
  for _ in 0..3 {
    place = rng.choice(every_name(pair.model)) else return
    before = contents_of(pair.real, place)
    expect pair.call(:make_private(place)) is none
    expect contents_of(pair.real, place) == before
    expect pair.real.fs.sharing(place.path, pair.real.base(place)).shared == Usage {}
    pair.compare_all()
  }

  pair.call(:remount)
  pair.compare_all()
}

test "after a name is made private, no write crosses it either way" (seed: u32) {
  var rng = random.new(seed), pair = tangled_pair(edit rng)
  pair.call(:remount)
  place = rng.choice(every_name(pair.model)) else return
  pair.call(:make_private(place))

  // A handle keeps the inside, and with the name gone, the root leads to just the outside.
  pair.call(:open(place))
  pair.call(:unlink(place))
  sides = [at("/."), Place { path: ".", base: 0 }]
  for side in 0..2 {
    (here, there) = (sides[side], sides[1 - side])
    before = contents_of(pair.real, there)
    for (path, _, _) in contents_of(pair.real, here) {
      base = pair.real.base(here)
      if pair.real.fs.info(path, base).kind is :folder {
        pair.real.fs.write_file("{path}/note {side}", "", base)
      } else {
        pair.real.fs.write(pair.real.fs.open(path, base), 0, "side {side}")
      }
    }

    expect contents_of(pair.real, there) == before
  }
}

test "on a full disk, any name can be moved over another, and a mount finds it there" (seed: u32) {
  set_time_limit(120s)
  var rng = random.new(seed), pair = tangled_pair(edit rng)
  pair.call(:write_file(at("/fill"), []))
  for _ in 0..12 {
    fill = pair.real.fs.info("/fill").size + pair.real.fs.free_blocks() * multiparent.block_size
    pair.call(:write_file(at("/fill"), filler(fill)))
    expect pair.real.fs.free_blocks() == 0

    names = every_name(pair.model).filter(place => not place.path.ends_with("/fill"))
    (place, new_place) = (rng.choice(names) else return, rng.choice(names) else return)
    moved = pair.real.fs.info(place.path, pair.real.base(place)).id
    if pair.call(:move_over(place, new_place)) is some(problem) {
      expect problem is :would_loop | :not_a_file | :not_a_folder
    } else {
      expect pair.real.fs.info(new_place.path, pair.real.base(new_place)).id == moved
    }

    pair.compare_all()
    pair.backup().restore(false).compare_all()
  }
}
