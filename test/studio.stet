// Times a studio's work on three fresh disks, and panics if an answer is wrong.

import multiparent { FileSystem, Handle, Usage }
import random { Rng }

const episode_count = 10_000
const scenes_per_episode = 10
const cast_size = 10_000
const star_count = 20
const open_handles = 100

// What each round's answers hashed to before the package was tuned.
const digests: List<u64> = [14625475275957778457, 7115685022602142827, 1114661291289343915]

const parts: List<Text> = ["model", "poses", "props"]

// What the studio remembers in order to spell its paths. Each `label` is the number in a name.
type Scene { episode: u32, label: u32 }
type Character { episode: u32?, label: u32 }
type Role { scene: u32, character: u32, label: u32 }

type Studio {
  fs: FileSystem,
  rng: Rng,
  artwork: List<u8>,
  scenes: List<Scene> = [],
  characters: List<Character> = [],
  roles: List<Role> = [],
  next_label: u32 = 100_000,
  // A hash of all the answers so far.
  digest: u64 = 0,
}

fn Studio.note(edit self, answer: Int) { @digest = (@digest +% u64(answer)) *% 0x100_0000_01b3 }

fn Studio.note_usage(edit self, usage: Usage) {
  for count in [usage.folders, usage.files, usage.bytes, usage.blocks] { @note(count) }
}

fn episode_path(episode: Int) -> Text { "/episodes/episode{episode}" }

fn Scene.path(self) -> Text { "/episodes/episode{@episode}/scene{@label}" }

fn Character.path(self) -> Text {
  match @episode {
    none => "/cast/character{@label}"
    some(episode) => "/episodes/episode{episode}/character{@label}"
  }
}

fn Studio.role_path(self, role: Role) -> Text {
  scene = @scenes[role.scene]
  "/episodes/episode{scene.episode}/scene{scene.label}/character{role.label}"
}

fn Studio.make_character(edit self, episode: u32?) {
  character = Character { episode, label: u32(@characters.size) }
  @characters.push(character)
  home = character.path()
  @fs.make_folder(home)
  for part in parts {
    @fs.make_folder("{home}/{part}")
    @fs.write_file("{home}/{part}/drawing", @artwork[..@rng.between(200, 2000)])
  }
}

// Returns false if the scene already has that character.
fn Studio.cast(edit self, character: Int, scene: Int) -> Bool {
  role = Role { scene: u32(scene), character: u32(character), label: u32(character) }
  @fs.link(@characters[character].path(), @role_path(role)) catch :name_taken { return false }
  @roles.push(role)
  true
}

fn Studio.lend_props(edit self) -> Bool {
  (lender, borrower) = (@rng.below(@characters.size), @rng.below(@characters.size))
  (from, to) = (@characters[lender].path(), @characters[borrower].path())
  @fs.link("{from}/props", "{to}/props{lender}") catch :name_taken { return false }
  true
}

// Links a new scene into an earlier one, or the other way round.
fn Studio.add_flashback(edit self, first_scene: Int) -> Bool {
  (new, other) = (first_scene + @rng.below(scenes_per_episode), @rng.below(@scenes.size))
  (inner, outer) = if @rng.chance(0.5) { (new, other) } else { (other, new) }
  @fs.link(@scenes[inner].path(), "{@scenes[outer].path()}/flashback{inner}") catch :would_loop {
    return false
  }

  true
}

fn Studio.make_episode(edit self, episode: Int) {
  @fs.make_folder(episode_path(episode))
  first_scene = @scenes.size
  for label in 0..scenes_per_episode {
    scene = Scene { episode: u32(episode), label: u32(label) }
    @scenes.push(scene)
    @fs.make_folder(scene.path())
  }

  @make_character(u32(episode))
  var roles = Int(@cast(@characters.size - 1, first_scene)), loans = 0
  while roles < 50 {
    character = @rng.below(if @rng.chance(0.3) { star_count } else { @characters.size })
    roles += Int(@cast(character, first_scene + @rng.below(scenes_per_episode)))
  }

  while loans < 4 { loans += Int(@lend_props()) }
  while not @add_flashback(first_scene) {}
}

fn Studio.make(edit self) {
  for top in ["/episodes", "/cast"] { @fs.make_folder(top) }
  for _ in 0..cast_size { @make_character(none) }
  for episode in 0..episode_count { @make_episode(episode) }
}

// Renames a scene, a character or one of a character's roles, and half the time moves it too.
fn Studio.move_something(edit self) {
  label = @next_label
  @next_label += 1
  is_moved = @rng.chance(0.5)
  episode = u32(@rng.below(episode_count))
  match @rng.below(3) {
    0 => {
      edit scene = @scenes[@rng.below(@scenes.size)]
      moved = Scene { episode: if is_moved { episode } else { scene.episode }, label }
      @fs.move(scene.path(), moved.path())
      scene = moved
    }
    1 => {
      edit character = @characters[@rng.below(@characters.size)]
      moved = Character { episode: if is_moved { episode } else { character.episode }, label }
      @fs.move(character.path(), moved.path())
      character = moved
    }
    else => {
      index = @rng.below(@roles.size)
      role = @roles[index]
      scene = if is_moved { u32(@rng.below(@scenes.size)) } else { role.scene }
      moved = Role { ..role, scene, label }
      @fs.move(@role_path(role), @role_path(moved))
      @roles[index] = moved
    }
  }
}

// Tries to put a scene or its episode inside one of its characters. Neither path shows the loop.
fn Studio.try_loop(edit self) {
  role = @roles[@rng.below(@roles.size)]
  scene = @scenes[role.scene]
  outer = if @rng.chance(0.5) { scene.path() } else { episode_path(scene.episode) }
  inner = "{@characters[role.character].path()}/poses/loop"
  (if @rng.chance(0.5) {
    @fs.link(outer, inner)
  } else {
    @fs.move(outer, inner)
  }) catch :would_loop {
    return
  }

  panic("a loop was allowed")
}

fn Studio.start_visit(edit self) -> Handle {
  handle = @fs.open(@role_path(@roles[@rng.below(@roles.size)]))
  @fs.go(handle, "{parts[@rng.below(parts.size)]}/drawing")
  if @rng.chance(0.5) {
    contents = @fs.read(handle, 0, 2000)
    @note(contents.size + contents[contents.size / 2])
  } else {
    (start, size) = (@rng.below(2000), @rng.between(200, 2000))
    @fs.write(handle, 0, @artwork[start..start + size])
    @fs.resize(handle, size)
  }

  handle
}

fn Studio.end_visit(edit self, handle: Handle) {
  for _ in 0..4 { @fs.up(handle) }
  @fs.close(handle)
}

fn Studio.visit(edit self, count: Int) {
  var handles = Deque<Handle>()
  for _ in 0..count {
    handles.push_back(@start_visit())
    if handles.size > open_handles and handles.pop_front() is some(oldest) { @end_visit(oldest) }
  }

  for handle in handles { @end_visit(handle) }
}

fn Studio.report(edit self) {
  for episode in 0..episode_count {
    path = episode_path(episode)
    for entry in @fs.list(path) { @note(entry.name.size) }
    @note_usage(@fs.usage(path))
  }

  for _ in 0..20 { @note_usage(@fs.usage("/")) }
}

fn Studio.unlink_episodes(edit self) {
  var episodes = List.filled_by(episode_count, episode => episode)
  @rng.shuffle(edit episodes)
  for episode in episodes {
    @fs.unlink(episode_path(episode))
    @note(@fs.free_blocks())
  }
}

fn timed<E>(what: Str, edit times: Map<Text, Int>, work: fn() fails E) {
  start = Clock.monotonic()
  work()
  times.get_or_insert(what, 0) += (Clock.monotonic() - start).micros()
}

fn run(seed: Int, edit times: Map<Text, Int>) -> u64 {
  var rng = random.new(seed)
  artwork = rng.bytes(4000)
  var studio = Studio { fs: FileSystem.format(600_000), rng, artwork }
  timed("making and linking", edit times, () => studio.make())
  timed("moves", edit times, () => for _ in 0..100_000 { studio.move_something() })
  timed("refused loops", edit times, () => for _ in 0..20_000 { studio.try_loop() })
  timed("visits", edit times, () => studio.visit(1_000_000))
  timed("listings and reports", edit times, () => studio.report())

  cost = studio.fs.loop_checks()
  Console.print(
    "{cost.searches} of {cost.checks} checks searched, following {cost.links_followed} links"
  )
  if cost.searches * 5 > cost.checks { panic("too many links needed a search") }

  timed("mount", edit times, () => { studio.fs = FileSystem.mount(studio.fs.image()) })
  timed("unlinking", edit times, () => studio.unlink_episodes())
  studio.note_usage(studio.fs.usage("/"))
  studio.digest
}

fn main() {
  var times = Map<Text, Int>()
  start = Clock.monotonic()
  for seed, digest in digests {
    if run(seed, edit times) != digest { panic("round {seed} gave a wrong answer") }
  }

  for what, micros in times { Console.print("{what}: {micros / 1000} ms") }
  Console.print("in all: {(Clock.monotonic() - start).ms()} ms")
}
