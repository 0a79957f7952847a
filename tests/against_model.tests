// Makes the same random calls on a FileSystem and on the plain model, and compares them after each.

import multiparent { Entry, FileSystem, Handle, Kind, Problem, Sharing, Usage }
import random { Rng }
import ./helpers { filler, report }
import ./model { Model, Node, Place, end_of, foreign_handle }

type Call =
  | make_folder(Place)
  | write_file(Place, List<u8>)
  | link(Place, Place)
  | move(Place, Place)
  | move_over(Place, Place)
  | unlink(Place)
  | users(Place, Place)
  | sharing(Place)
  | make_private(Place)
  | open(Place)
  | go(Int, Text)
  | up(Int)
  | read(Int, Size, Size)
  | write(Int, Size, List<u8>)
  | resize(Int, Size)
  | close(Int)
  | remount

// `handles` is in the same order as the model's, and `foreign` is what `foreign_handle` stands for.
type Real { fs: FileSystem, handles: List<Handle> = [], foreign: Handle? = none }

fn Real.handle(self, handle: Int) -> Handle {
  if handle != foreign_handle { return @handles[handle] }
  @foreign else panic("the test chooses one first")
}

fn Real.base(self, place: Place) -> Handle? { @handle(try place.base) }

// Returns the call's answer as bytes, if it has one.
fn Real.call(edit self, call: Call) -> List<u8> fails Problem {
  match call {
    :make_folder(a) => @fs.make_folder(a.path, @base(a))
    :write_file(a, contents) => @fs.write_file(a.path, contents, @base(a))
    :link(a, b) => @fs.link(a.path, b.path, @base(a), @base(b))
    :move(a, b) => @fs.move(a.path, b.path, @base(a), @base(b))
    :move_over(a, b) => @fs.move_over(a.path, b.path, @base(a), @base(b))
    :unlink(a) => @fs.unlink(a.path, @base(a))
    :users(a, b) => {
      users = @fs.users(a.path, b.path, @base(a), @base(b))
      return users.map(entry => entry.name).join("/").into_bytes()
    }
    :sharing(a) => {
      Sharing { own, shared } = @fs.sharing(a.path, @base(a))
      return "{[own, shared].map(part => (part.folders, part.files, part.bytes))}".into_bytes()
    }
    :make_private(a) => @make_private(a)
    :open(a) => @handles.push(@fs.open(a.path, @base(a)))
    :go(handle, path) => @fs.go(@handle(handle), path)
    :up(handle) => @fs.up(@handle(handle))
    :read(handle, offset, limit) => return @fs.read(@handle(handle), offset, limit)
    :write(handle, offset, contents) => @fs.write(@handle(handle), offset, contents)
    :resize(handle, size) => @fs.resize(@handle(handle), size)
    :close(handle) => {
      @fs.close(@handle(handle))
      @handles.remove(handle)
    }
    :remount => {
      @fs = FileSystem.mount(@fs.image()) catch e { panic("a sound disk wasn't mounted: {e}") }
      @handles.clear()
    }
  }

  []
}

// The model has no blocks, so this checks the room that a copy needs against the report.
fn Real.make_private(edit self, place: Place) fails Problem {
  (needed, free) = (@shared_blocks(place), @fs.free_blocks())
  @fs.make_private(place.path, @base(place)) catch problem {
    expect (problem is :disk_full) == (needed > free)
    fail problem
  }

  expect @fs.free_blocks() == free - needed
}

fn Real.shared_blocks(self, place: Place) -> Int {
  @fs.sharing(place.path, @base(place)).shared.blocks catch _ { 0 }
}

fn call_model(edit model: Model, call: Call) -> List<u8> fails Problem {
  match call {
    :make_folder(a) => model.make(a, Node { is_folder: true })
    :write_file(a, contents) => model.make(a, Node { is_folder: false, contents })
    :link(a, b) => model.link(a, b)
    :move(a, b) => model.move(a, b)
    :move_over(a, b) => model.move_over(a, b)
    :unlink(a) => model.unlink(a)
    :users(a, b) => return model.users(a, b).join("/").into_bytes()
    :sharing(a) => {
      (own, shared) = model.split(a)
      return "{[own, shared].map(part => counts_of(model, part))}".into_bytes()
    }
    :make_private(a) => model.make_private(a)
    :open(a) => model.handles.push(model.follow(a))
    :go(handle, path) => model.go(handle, path)
    :up(handle) => model.up(handle)
    :read(handle, offset, limit) => return model.read(handle, offset, limit)
    :write(handle, offset, contents) => model.write(handle, offset, contents)
    :resize(handle, size) => model.resize(handle, size)
    :close(handle) => model.close(handle)
    :remount => model.handles.clear()
  }

  []
}

// Returns the numbers of folders, files and bytes. The model has no blocks.
fn counts_of(model: Model, ids: Set<Int>) -> (Int, Int, Int) {
  nodes = ids.map(id => model.nodes[id])
  folders = nodes.count(node => node.is_folder)
  (folders, nodes.size - folders, nodes.sum(node => node.contents.size))
}

// Wanders through what exists. With `is_new`, it ends with any name, which may or may not be taken.
fn random_place(edit rng: Rng, model: Model, names: [Text], base: Int?, is_new: Bool) -> Place {
  var place = Place { path: if base is none { "/." } else { "." }, base }
  for _ in 0..rng.between(if is_new { 0 } else { 1 }, 4) {
    node = model.nodes[end_of(model.follow(place))]
    name = if rng.chance(0.1) { ".." } else { rng.choice(node.names.keys()) else break }
    place.path += "/{name}"
  }

  if is_new or rng.chance(0.05) { place.path += "/{names[rng.below(names.size)]}" }
  place
}

// Does what `random_place` does, and sometimes adds slashes at the end.
fn sloppy_place(edit rng: Rng, model: Model, names: [Text], base: Int?, is_new: Bool) -> Place {
  var place = random_place(edit rng, model, names, base, is_new)
  while rng.chance(0.1) { place.path += "/" }
  place
}

fn random_handle(edit rng: Rng, model: Model) -> Int? {
  if model.handles.is_empty() or rng.chance(0.4) { none } else { rng.below(model.handles.size) }
}

// How often each kind of call is drawn, against the others.
table CallKind           | weight: Int {
  make_folder            | 8
  write_file             | 3
  link                   | 8
  move                   | 5
  unlink                 | 5
  go                     | 2
  up                     | 2
  write                  | 2
  close                  | 3
  remount                | 1
  resize                 | 2
  open                   | 1
  read                   | 3
  users                  | 4
  sharing                | 4
  make_private           | 4
  move_over_any_name     | 2
  move_over_a_taken_name | 3
}

fn random_kind(edit rng: Rng) -> CallKind {
  var left = rng.below(CallKind.all.sum(kind => kind.weight))
  for kind in CallKind.all {
    left -= kind.weight
    if left < 0 { return kind }
  }

  panic("the weights add up to more than was drawn")
}

fn random_call(edit rng: Rng, model: Model, names: [Text]) -> Call {
  handle = random_handle(edit rng, model)
  place = sloppy_place(edit rng, model, names, handle, false)
  new_place = sloppy_place(edit rng, model, names, random_handle(edit rng, model), true)
  contents = rng.bytes(rng.below(700))
  match (random_kind(edit rng), handle) {
    (:make_folder, _) => :make_folder(new_place)
    (:write_file, _) => :write_file(new_place, contents)
    (:link, _) => :link(place, new_place)
    (:move, _) => :move(place, new_place)
    (:move_over_any_name, _) => :move_over(place, new_place)
    (:move_over_a_taken_name, _) => {
      :move_over(place, sloppy_place(edit rng, model, names, new_place.base, false))
    }
    (:unlink, _) => :unlink(place)
    (:users, _) => :users(place, Place { ..new_place, path: new_place.path.cut_last('/').0 })
    (:sharing, _) => :sharing(place)
    (:make_private, _) => :make_private(place)
    (:open, _) => :open(place)
    (:go, some(i)) => :go(i, place.path)
    (:up, some(i)) => :up(i)
    (:read, some(i)) => :read(i, rng.below(1200), rng.below(1200))
    (:write, some(i)) => :write(i, rng.below(700), contents)
    (:resize, some(i)) => :resize(i, rng.below(2600))
    (:close, some(i)) => :close(i)
    (:remount, none) => :remount

    // A call that needs a handle opens one instead, and a mount doesn't drop one that was drawn.
    (:go | :up | :read | :write | :resize | :close, none) | (:remount, some(_)) => :open(place)
  }
}

// Compares what's at a place, and all that's inside it. `links` counts each node's names, and `ids`
// has the real ids of the nodes so far.
fn compare(real: Real, model: Model, links: Map<Int, Int>, place: Place, edit ids: Map<Int, Int>) {
  id = end_of(model.follow(place))
  node = model.nodes[id]
  info = real.fs.info(place.path, real.base(place))
  if ids.get(id) is some(known) {
    expect info.id == known
    return
  }

  expect not ids.values().has(info.id)
  ids[id] = info.id
  expect info.links == (links.get(id) else 0) and info.kind == kind_of(node)
  expect info.size == if node.is_folder { node.names.size } else { node.contents.size }

  inside = model.reach([id])
  usage = real.fs.usage(place.path, real.base(place))
  expect (usage.folders, usage.files, usage.bytes) == counts_of(model, inside)
  expect is_right_block_count(model, inside, usage.blocks)

  if not node.is_folder {
    expect real.fs.read_file(place.path, real.base(place)) == node.contents
    compare_reads(real, model, id)
    return
  }

  entries = node.names.map((name, child) => Entry { name, kind: kind_of(model.nodes[child]) })
  expect real.fs.list(place.path, real.base(place)) == entries.sorted_by(entry => entry.name[..])
  for name, _ in node.names {
    compare(real, model, links, Place { ..place, path: "{place.path}/{name}" }, edit ids)
  }
}

fn kind_of(node: Node) -> Kind {
  if node.is_folder { :folder } else { :file }
}

// Reads parts of a file by each handle that's on it, on both sides of a block's end and of its own.
fn compare_reads(real: Real, model: Model, id: Int) {
  size = model.nodes[id].contents.size
  for handle, route in model.handles {
    if end_of(route) != id { continue }
    for (offset, limit) in [(495, 2), (size / 3, size / 2), (max(size - 1, 0), 2), (size + 1, 1)] {
      expect real.fs.read(real.handles[handle], offset, limit) == model.read(handle, offset, limit)
    }
  }
}

// Removed names may double a folder's bytes. With short names that's never a block, so this is
// exact.
fn is_right_block_count(model: Model, ids: Set<Int>, blocks: Int) -> Bool {
  nodes = ids.map(id => model.nodes[id])
  nodes.sum(node => blocks_of(node, 1)) <= blocks <= nodes.sum(node => blocks_of(node, 2))
}

fn blocks_of(node: Node, slack: Int) -> Int {
  (16 + node.contents.size + slack * node.names.keys().sum(name => name.size + 5)).ceil_div(512)
}

fn compare_all(real: Real, model: Model, capacity: Int) {
  var ids = Map<Int, Int>(), links = Map<Int, Int>()
  for parent in model.alive() {
    for _, child in model.nodes[parent].names { links.increment(child) }
  }

  compare(real, model, links, Place { path: "/.", base: none }, edit ids)
  for handle, route in model.handles {
    expect real.fs.route(real.handles[handle]) == "/" + route.map(((name, _)) => name).join("/")
    for ups in 0..=route.size {
      compare(real, model, links, Place { path: "." + "/..".repeat(ups), base: handle }, edit ids)
    }
  }

  expect is_right_block_count(model, model.alive(), capacity - real.fs.free_blocks())
}

data Outcome { problem: Problem? = none, bytes: List<u8> = [] }

fn outcome_of(action: fn() -> List<u8> fails Problem) -> Outcome {
  bytes = action() catch problem { return Outcome { problem } }
  Outcome { bytes }
}

// Makes random calls on a disk that may fill, and then empties it.
fn run(seed: u32, blocks: multiparent.BlockCount, names: [Text]) {
  var rng = random.new(seed), pair = Pair.new(blocks, may_fill: true)
  for _ in 0..120 {
    pair.call(random_call(edit rng, pair.model, names))
    pair.compare_all()
  }

  edit fs = pair.real.fs
  for handle in pair.real.handles { fs.close(handle) }
  for entry in fs.list("/") { fs.unlink(entry.name) }
  expect fs.free_blocks() == pair.capacity - 1
}

// Adds up the growth of each node that grew.
fn blocks_added(before: Model, after: Model) -> Int {
  var total = 0
  for id, node in after.nodes {
    total += max(
      blocks_of(node, 1) - (before.nodes.get(id).map(was => blocks_of(was, 1)) else 0),
      0,
    )
  }

  total
}

test "it agrees with the model" (seed: u32) {
  set_time_limit(120s)
  run(seed, 128, ["a", "b", "c", "d"])
}

test "it agrees with the model when names are long and the disk keeps filling" (seed: u32) {
  set_time_limit(120s)
  run(seed, 14, ["a", "b".repeat(150), "c".repeat(250), "d".repeat(330), "e".repeat(600)])
}

test "it agrees with the model when names are about as long as can be packed" (seed: u32) {
  set_time_limit(120s)
  run(seed, 128, [7, 8, 15, 16, 17].map(size => "n".repeat(size)) + ["n".repeat(7) + "\u{0}"])
}

test "a large folder agrees with a plain map, as its names come and go" (seed: u32) {
  var rng = random.new(seed), fs = FileSystem.format(256), plain = Map<Text, Text>()
  for turn in 0..400 {
    (name, other) = ("drawing number {rng.below(120)}", "drawing number {rng.below(120)}")
    if not plain.has(name) {
      fs.write_file(name, "{turn}")
      plain[name] = "{turn}"
    } else if plain.has(other) and rng.chance(0.7) {
      fs.unlink(name)
      plain.swap_remove(name)
    } else {
      if plain.has(other) { fs.move_over(name, other) } else { fs.move(name, other) }
      plain[other] = plain.swap_remove(name) else panic("it's there")
    }

    if rng.chance(0.01) { fs = FileSystem.mount(fs.image()) }
  }

  for mounted in [FileSystem.mount(fs.image()), fs] {
    expect mounted.list("/").map(entry => entry.name) == plain.keys().sorted()
    expect mounted.info("/").size == plain.size
    for name, text in plain { expect mounted.read_file(name) == text.bytes }
  }
}

// A FileSystem beside its model. Unless it's one that may fill, no call may be refused for room,
// and nothing is copied for each call, so that a run can be long.
type Pair { real: Real, model: Model = Model {}, capacity: Int, may_fill: Bool = false }

fn Pair.new(blocks: multiparent.BlockCount, may_fill: Bool = false) -> Pair {
  fs = FileSystem.format(blocks)
  Pair { capacity: fs.free_blocks() + 1, real: Real { fs }, may_fill }
}

// Makes a call on both, and returns why it was refused, if it was.
fn Pair.call(edit self, call: Call) -> ignorable Problem? {
  image: List<u8>? = if @may_fill { copy @real.fs.image() } else { none }
  outcome = outcome_of(() => @real.call(call))
  if @may_fill and outcome.problem == :disk_full {
    expect @blocks_needed(call) > @real.fs.free_blocks()
  } else {
    expect outcome == outcome_of(() => call_model(edit @model, call))
  }

  if outcome.problem is not none and image is some(before) { expect @real.fs.image() == before }
  outcome.problem
}

// The model has no disk, so it only says that a call has no other fault, and how much it would add.
fn Pair.blocks_needed(self, call: Call) -> Int {
  var after = copy @model
  expect call_model(edit after, call) succeeds
  if call is :make_private(place) {
    @real.shared_blocks(place)
  } else {
    blocks_added(@model, after)
  }
}

fn Pair.compare_all(self) { compare_all(@real, @model, @capacity) }

fn at(path: Str) -> Place { Place { path, base: none } }

// Makes a folder with this many names for the file "/prop".
fn Pair.make_crowded(edit self, path: Str, names: Int) {
  expect @call(:make_folder(at(path))) is none
  for n in 0..names { @call(:link(at("/prop"), at("{path}/prop {n}"))) }
}

test "it agrees with the model over a long run, with many names and long files" (seed: u32) {
  set_time_limit(120s)
  var rng = random.new(seed), pair = Pair.new(8192)
  names = List.filled_by(90, n => "{n}".pad_end(n % 30, '-'))
  for top in names[..12] {
    pair.call(:make_folder(at(top)))
    for n, name in names {
      place = at("{top}/{name}")
      pair.call(if n % 3 == 0 { :write_file(place, name.bytes) } else { :make_folder(place) })
    }
  }

  for turn in 1..=1500 {
    var call = random_call(edit rng, pair.model, names)
    if edit call is :write_file(_, contents) { contents = contents.repeat(rng.below(8)) }
    if call is :open(_) and pair.model.handles.size > 8 { call = :close(rng.below(8)) }

    // A mount starts the tables afresh, so most are left out to let those age.
    if call is not :remount or rng.chance(0.1) { pair.call(call) }
    if turn % 500 == 0 { pair.compare_all() }
  }
}

test "searches up agree with the model, as folders are freed and their ids used again" (seed: u32) {
  set_time_limit(120s)
  var rng = random.new(seed), pair = Pair.new(16_384)
  pair.call(:write_file(at("/prop"), []))

  // The links up are listed once a search down has followed about a thousand, and from then on a
  // few dozen are enough to start a search up.
  for n in 0..12 { pair.make_crowded("/{n}", rng.between(30, 70)) }
  pair.make_crowded("/crowd", 1200)
  expect pair.call(:link(at("/crowd"), at("/0/crowd"))) is none
  expect pair.real.fs.loop_checks().links_followed > 1024
  expect pair.real.fs.loop_checks().links_followed < 1200
  for path in ["/crowd", "/0/crowd"] { pair.call(:unlink(at(path))) }

  for _ in 0..300 {
    (a, b, c) = (rng.below(12), rng.below(12), rng.below(12))
    match rng.below(13) {
      0..=5 => pair.call(:link(at("/{a}"), at("/{b}/{a}")))
      6..=7 => pair.call(:move(at("/{b}/{a}"), at("/{c}/{a}")))
      8 => pair.call(:unlink(at("/{b}/{a}")))
      9..=10 => {
        inside = pair.real.fs.list("/{c}").filter(entry => entry.kind is :folder)
        Entry { name, .. } = rng.choice(inside) else continue
        pair.call(:move_over(at("/{b}/{a}"), at("/{c}/{name}")))
      }
      11 => {
        // Copies of copies could double the disk each time.
        if pair.real.shared_blocks(at("/{b}")) <= 40 { pair.call(:make_private(at("/{b}"))) }
      }
      else => {
        for parent in 0..12 { pair.call(:unlink(at("/{parent}/{a}"))) }
        pair.call(:unlink(at("/{a}")))
        pair.make_crowded("/{a}", rng.between(30, 70))
      }
    }
  }

  pair.compare_all()
}

// Makes a small disk on which much has several names, and some is only kept by handles.
fn Pair.tangled(edit rng: Rng) -> Pair {
  var pair = Pair.new(512)
  names: List<Text> = ["a", "b", "c", "d", "e"]
  for _ in 0..rng.between(10, 60) {
    place = random_place(edit rng, pair.model, names, random_handle(edit rng, pair.model), false)
    new_place = random_place(edit rng, pair.model, names, random_handle(edit rng, pair.model), true)
    pair.call(match rng.below(12) {
      0..=3 => :make_folder(new_place)
      4 => :write_file(new_place, rng.bytes(rng.below(1500)))
      5..=8 => :link(place, new_place)
      9 => :open(place)
      else => :unlink(place)
    })
  }

  pair
}

// Returns a path that ends in each name on the disk.
fn every_name(model: Model) -> List<Place> {
  var folders = [at("/.")].list(), seen = Set<Int>(), names = List<Place>()
  for handle, route in model.handles {
    for ups in 0..route.size {
      folders.push(Place { path: "." + "/..".repeat(ups), base: handle })
    }
  }

  while folders.pop() is some(folder) {
    id = end_of(model.follow(folder))
    if not seen.add(id) { continue }
    inside =
      model.nodes[id].names.map((name, _) => Place { ..folder, path: "{folder.path}/{name}" })
    names.extend(inside)
    folders.extend(inside)
  }

  names
}

fn plus(a: Usage, b: Usage) -> Usage {
  report(a.folders + b.folders, a.files + b.files, a.bytes + b.bytes, a.blocks + b.blocks)
}

test "own and shared add up to the size report, for every name" (seed: u32) {
  var rng = random.new(seed), pair = Pair.tangled(edit rng)
  for place in every_name(pair.model) {
    expect pair.call(:sharing(place)) is none
    Sharing { own, shared } = pair.real.fs.sharing(place.path, pair.real.base(place))
    expect plus(own, shared) == pair.real.fs.usage(place.path, pair.real.base(place))
  }
}

test "own is what unlinking the name frees" (seed: u32) {
  var rng = random.new(seed), pair = Pair.tangled(edit rng)
  pair.call(:remount)
  for place in every_name(pair.model) {
    var fs = FileSystem.mount(pair.real.fs.image())
    (own, whole, free) = (fs.sharing(place.path).own, fs.usage("/"), fs.free_blocks())
    fs.unlink(place.path)
    expect plus(fs.usage("/"), own) == whole and fs.free_blocks() == free + own.blocks
  }
}

// Returns what each path from a place reads or lists as, and the first path that led to that thing.
fn contents_of(real: Real, top: Place) -> List<(Text, Text, List<u8>)> {
  var paths = [top.path].list()
  var first_paths = Map<Int, Text>()
  var found = List<(Text, Text, List<u8>)>()
  while paths.pop() is some(path) {
    info = real.fs.info(path, real.base(top))
    first = first_paths.get_or_insert(info.id, path)
    contents = if info.kind is :file { real.fs.read_file(path, real.base(top)) } else { [] }
    found.push((path, first, contents))
    if info.kind is :folder and first == path {
      paths.extend(real.fs.list(path, real.base(top)).map(entry => "{path}/{entry.name}"))
    }
  }

  found
}

test "a name that's made private reads as before, and shares nothing" (seed: u32) {
  set_time_limit(120s)
  var rng = random.new(seed), pair = Pair.tangled(edit rng)
  for _ in 0..3 {
    place = rng.choice(every_name(pair.model)) else return
    before = contents_of(pair.real, place)
    expect pair.call(:make_private(place)) is none
    expect contents_of(pair.real, place) == before
    expect pair.real.fs.sharing(place.path, pair.real.base(place)).shared == Usage {}
    pair.compare_all()
  }

  pair.call(:remount)
  pair.compare_all()
}

test "after a name is made private, no write crosses it either way" (seed: u32) {
  var rng = random.new(seed), pair = Pair.tangled(edit rng)
  pair.call(:remount)
  place = rng.choice(every_name(pair.model)) else return
  pair.call(:make_private(place))

  // A handle keeps the inside, and with the name gone, the root leads to just the outside.
  pair.call(:open(place))
  pair.call(:unlink(place))
  sides = [at("/."), Place { path: ".", base: 0 }]
  for side in 0..2 {
    (here, there) = (sides[side], sides[1 - side])
    before = contents_of(pair.real, there)
    for (path, _, _) in contents_of(pair.real, here) {
      base = pair.real.base(here)
      if pair.real.fs.info(path, base).kind is :folder {
        pair.real.fs.write_file("{path}/note {side}", "", base)
      } else {
        pair.real.fs.write(pair.real.fs.open(path, base), 0, "side {side}")
      }
    }

    expect contents_of(pair.real, there) == before
  }
}

test "on a full disk, any name can be moved over another, and a mount finds it there" (seed: u32) {
  set_time_limit(120s)
  var rng = random.new(seed), pair = Pair.tangled(edit rng)
  pair.call(:write_file(at("/fill"), []))
  for _ in 0..12 {
    fill = pair.real.fs.info("/fill").size + pair.real.fs.free_blocks() * multiparent.block_size
    pair.call(:write_file(at("/fill"), filler(fill)))
    expect pair.real.fs.free_blocks() == 0

    names = every_name(pair.model).filter(place => not place.path.ends_with("/fill"))
    (place, new_place) = (rng.choice(names) else return, rng.choice(names) else return)
    moved = pair.real.fs.info(place.path, pair.real.base(place)).id
    if pair.call(:move_over(place, new_place)) is some(problem) {
      expect problem is :would_loop | :not_a_file | :not_a_folder
    } else {
      expect pair.real.fs.info(new_place.path, pair.real.base(new_place)).id == moved
    }

    pair.compare_all()
    pair.backup().restore(false).compare_all()
  }
}

fn from_foreign(place: Place) -> Place { Place { ..place, base: foreign_handle } }

// Returns each way to make a call with another file system's handle.
fn foreign_versions(call: Call) -> List<Call> {
  match call {
    :make_folder(a) => [:make_folder(from_foreign(a))]
    :write_file(a, contents) => [:write_file(from_foreign(a), contents)]
    :link(a, b) => [:link(from_foreign(a), b), :link(a, from_foreign(b))]
    :move(a, b) => [:move(from_foreign(a), b), :move(a, from_foreign(b))]
    :move_over(a, b) => [:move_over(from_foreign(a), b), :move_over(a, from_foreign(b))]
    :unlink(a) => [:unlink(from_foreign(a))]
    :users(a, b) => [:users(from_foreign(a), b), :users(a, from_foreign(b))]
    :sharing(a) => [:sharing(from_foreign(a))]
    :make_private(a) => [:make_private(from_foreign(a))]
    :open(a) => [:open(from_foreign(a))]
    :go(_, path) => [:go(foreign_handle, path)]
    :up(_) => [:up(foreign_handle)]
    :read(_, offset, limit) => [:read(foreign_handle, offset, limit)]
    :write(_, offset, contents) => [:write(foreign_handle, offset, contents)]
    :resize(_, size) => [:resize(foreign_handle, size)]
    :close(_) => [:close(foreign_handle)]
    :remount => []
  }
}

// Tries another file system's handle in a call, and in each of those that only look.
fn Pair.refuse(edit self, call: Call, foreign: Handle) {
  @real.foreign = foreign
  for version in foreign_versions(call) { expect @call(version) is not none }
  for path in [".", "/"] {
    expect @real.fs.read_file(path, foreign) fails :closed_handle
    expect @real.fs.list(path, foreign) fails :closed_handle
    expect @real.fs.info(path, foreign) fails :closed_handle
    expect @real.fs.usage(path, foreign) fails :closed_handle
  }

  expect @real.fs.route(foreign) fails :closed_handle
  expect not @real.handles.has(foreign)
}

type Backup { image: List<u8>, model: Model, capacity: Int }

fn Pair.backup(self) -> Backup {
  Backup { image: @real.fs.image(), model: Model { ..@model, handles: [] }, capacity: @capacity }
}

fn Backup.restore(self, is_in_place: Bool) -> Pair {
  fs = if is_in_place { FileSystem.mount_in_place(@image) } else { FileSystem.mount(@image) }
  Pair { real: Real { fs }, model: @model, capacity: @capacity }
}

test "file systems refuse each other's handles, however they were made" (seed: u32) {
  set_time_limit(120s)
  var rng = random.new(seed), pairs = List.filled_by(3, _ => Pair.new(256))
  var backups = List<Backup>()

  // These were open when their file systems were dropped.
  var abandoned = List<Handle>()
  for _ in 0..120 {
    turn = rng.below(pairs.size)
    if rng.chance(0.1) {
      backups.push(pairs[rng.below(pairs.size)].backup())
      backup = backups[rng.below(backups.size)]
      abandoned.extend(pairs[turn].real.handles)
      pairs[turn] = if rng.chance(0.3) { Pair.new(256) } else { backup.restore(rng.chance(0.5)) }
    }

    var foreign = copy abandoned
    for other, pair in pairs {
      if other != turn { foreign.extend(pair.real.handles) }
    }

    edit pair = pairs[turn]
    call = random_call(edit rng, pair.model, ["a", "b", "c"])
    (image, loop_checks) = (copy pair.real.fs.image(), pair.real.fs.loop_checks())
    for handle in foreign { pair.refuse(call, handle) }
    expect pair.real.fs.image() == image and pair.real.fs.loop_checks() == loop_checks

    if call is :remount { abandoned.extend(pair.real.handles) }
    pair.call(call)
    for each_pair in pairs { each_pair.compare_all() }
  }
}
