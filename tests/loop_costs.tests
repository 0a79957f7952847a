// What the checks for loops cost, as `loop_checks` counts it. Few of a studio's links should need a
// search, however it goes about its work, and the searches shouldn't get longer with use.

import multiparent { FileSystem, Problem }
import random { Rng }
import ./helpers { with_folders }

test "few of a studio's links need a search, whichever folders were made first" {
  casts_first = each(false, true)
  tops: List<Str> = if each(false, true) { ["/cast", "/shows"] } else { ["/shows", "/cast"] }
  var fs = with_folders(tops, blocks: 4096)
  for is_cast in [casts_first, not casts_first] {
    for n in 0..(if is_cast { 20 } else { 100 }) {
      folder = if is_cast { "/cast/{n}" } else { "/shows/{n}" }
      fs.make_folder(folder)
      for part in 0..10 { fs.make_folder("{folder}/{part}") }
    }
  }

  for episode in 0..100 {
    for role in 0..10 {
      fs.link("/cast/{(episode * 7 + role * 3) % 20}", "/shows/{episode}/{role}/star")
    }
  }

  expect fs.loop_checks().checks == 1000 and fs.loop_checks().searches <= 20
}

test "a new character needs at most one search, which only follows its own links" {
  tops: List<Str> = if each(false, true) { ["/cast", "/shows"] } else { ["/shows", "/cast"] }
  appearances = each(1, 2, 10)
  var fs = with_folders(tops, blocks: 4096)
  for n in 0..100 {
    for folder in ["/shows/{n}", "/cast/{n}", "/cast/{n}/poses"] { fs.make_folder(folder) }
    for guest in max(n + 1 - appearances, 0)..=n {
      fs.link("/cast/{guest}", "/shows/{n}/guest {guest}")
    }
  }

  expect fs.loop_checks().searches <= 100 and fs.loop_checks().links_followed <= 100
}

// README.md gives these numbers. Each episode is ranked later than the last, which is the worst
// case.
test "a character's links search four times, or up to eight with mounts between them" {
  (links_per_mount, searches) = each<(Int?, Int)>((none, 4), (1, 8), (2, 8))
  frames = each(0, 200, 3000)
  var fs = with_folders(["/episodes", "/otter"], blocks: 4096), tally = Tally {}
  for frame in 0..frames { fs.write_file("/otter/{frame}", "") }
  for episode in reverse 0..30 { fs.make_folder("/episodes/{episode}") }
  for episode in 0..30 {
    if links_per_mount is some(n) and episode % n == 0 { fs = FileSystem.mount(fs.image()) }
    tally.count(edit fs, (edit disk) => disk.link("/otter", "/episodes/{episode}/otter"))
  }

  expect tally.searches == searches
}

const orders_of_three = [[0, 1, 2], [0, 2, 1], [1, 0, 2], [1, 2, 0], [2, 0, 1], [2, 1, 0]]

// Makes /cast, /episodes and one more top folder in this order, and five characters of 50 folders.
fn with_cast(third_top: Str, order: [Int]) -> FileSystem {
  tops = ["/cast", "/episodes", third_top]
  var fs = with_folders(order.map(at => tops[at]), blocks: 200_000)
  for character in 0..5 {
    fs.make_folder("/cast/{character}")
    for pose in 0..50 { fs.make_folder("/cast/{character}/{pose}") }
  }

  fs
}

test "few links search when episodes are filed by season" {
  var fs = with_cast("/seasons", each(orders_of_three))
  for episode in 0..1000 {
    fs.make_folder("/episodes/{episode}")
    if episode % 6 == 0 { fs.make_folder("/seasons/{episode / 6}") }
    fs.link("/episodes/{episode}", "/seasons/{episode / 6}/{episode}")
    for character in 0..5 {
      fs.link("/cast/{character}", "/episodes/{episode}/{character}")
    }
  }

  cost = fs.loop_checks()
  expect cost.checks == 6000 and cost.searches <= 1500 and cost.links_followed <= 25_000
}

test "few links search when scenes are moved in from the drafts" {
  var fs = with_cast("/drafts", each(orders_of_three))
  for episode in 0..1000 {
    fs.make_folder("/episodes/{episode}")
    fs.make_folder("/drafts/scene")
    fs.move("/drafts/scene", "/episodes/{episode}/scene")
    for character in 0..5 {
      fs.link("/cast/{character}", "/episodes/{episode}/scene/{character}")
    }
  }

  cost = fs.loop_checks()
  expect cost.checks == 6000 and cost.searches <= 1500 and cost.links_followed <= 25_000
  expect fs.link("/episodes/999", "/cast/3/7/episode") fails :would_loop
}

test "few of a large character's links search, in episodes that are copied from a template" {
  set_time_limit(120s)
  files = each(2000, 20_000)
  mounts = each(true, false)
  var fs = with_folders(["/template", "/otter", "/episodes"], blocks: 32_768), tally = Tally {}
  for scene in 0..3 { fs.make_folder("/template/{scene}") }
  for frame in 0..files { fs.write_file("/otter/{frame}", "x") }
  for episode in 0..200 {
    if mounts { fs = FileSystem.mount(fs.image()) }
    tally.count(edit fs, (edit disk) => {
      disk.link("/template", "/episodes/{episode}")
      disk.make_private("/episodes/{episode}")
      for scene in 0..3 { disk.link("/otter", "/episodes/{episode}/{scene}/otter") }
    })
  }

  expect tally.checks == 800 and tally.searches <= 200
}

type Habit =
  | copies_a_template
  | drafts_episodes
  | drafts_scenes
  | files_by_season
  | files_by_week
  | files_by_director
  | files_after_casting
  | links_each_episode_into_the_last
  | makes_episodes_ahead
  | works_backward
  | has_guests
  | shares_props
  | has_large_characters
  | mounts_for_each_episode

const episode_count = 100

type Tally { checks: Int = 0, searches: Int = 0 }

// `casting` counts the links of the characters that are in every episode, and `filing` those that
// put a new episode or scene in its place.
type Studio {
  fs: FileSystem,
  habits: Set<Habit>,
  scenes: Int,
  characters: Int,
  casting: Tally = Tally {},
  filing: Tally = Tally {},
}

fn Tally.count<E>(edit self, edit fs: FileSystem, work: fn(edit FileSystem) fails E) {
  before = fs.loop_checks()
  work(edit fs)
  @checks += fs.loop_checks().checks - before.checks
  @searches += fs.loop_checks().searches - before.searches
}

fn Studio.new(edit rng: Rng) -> Studio {
  habits = Set.of(Habit.all.filter(_ => rng.chance(0.4)))
  var tops = "cast directors drafts episodes props seasons template weeks".words().list()
  rng.shuffle(edit tops)
  most_poses = if habits.has(:has_large_characters) { 3000 } else { 200 }
  var fs = with_folders(tops, blocks: 2048 + 7 * most_poses)
  (scenes, characters) = (rng.between(1, 6), rng.between(1, 6))
  for scene in 0..scenes { fs.make_folder("/template/{scene}") }
  fs.make_folder("/props/hat")
  for character in 0..characters {
    home = "/cast/{character}"
    fs.make_folder(home)
    has_files = rng.chance(0.5)
    for pose in 0..rng.below(most_poses) {
      if has_files { fs.write_file("{home}/{pose}", "") } else { fs.make_folder("{home}/{pose}") }
    }

    if habits.has(:shares_props) { fs.link("/props/hat", "{home}/hat") }
  }

  Studio { fs, habits, scenes, characters }
}

fn Studio.make_folder(edit self, path: Str, is_drafted: Bool) {
  if not is_drafted { return @fs.make_folder(path) }
  @fs.make_folder("/drafts/new")
  @filing.count(edit @fs, (edit fs) => fs.move("/drafts/new", path))
}

fn Studio.make_episode(edit self, episode: Int) {
  path = "/episodes/{episode}"
  if @habits.has(:copies_a_template) {
    @filing.count(edit @fs, (edit fs) => fs.link("/template", path))
    @fs.make_private(path)
  } else {
    @make_folder(path, @habits.has(:drafts_episodes))
    for scene in 0..@scenes { @make_folder("{path}/{scene}", @habits.has(:drafts_scenes)) }
  }
}

fn Studio.file_under(edit self, shelf: Str, episode: Int) {
  @fs.make_folder(shelf) catch :name_taken {}
  @filing.count(edit @fs, (edit fs) => fs.link("/episodes/{episode}", "{shelf}/{episode}"))
}

fn Studio.file(edit self, episode: Int, last: Int?) {
  if @habits.has(:files_by_season) { @file_under("/seasons/{episode / 6}", episode) }
  if @habits.has(:files_by_week) { @file_under("/weeks/{episode / 2}", episode) }
  if @habits.has(:files_by_director) { @file_under("/directors/{episode % 3}", episode) }
  if @habits.has(:links_each_episode_into_the_last) and last is some(earlier) {
    @fs.link("/episodes/{episode}", "/episodes/{earlier}/next")
  }
}

fn Studio.cast(edit self, edit rng: Rng, episode: Int) {
  if @habits.has(:has_guests) {
    @fs.make_folder("/cast/guest {episode}")
    @fs.link("/cast/guest {episode}", "/episodes/{episode}/0/guest")
  }

  for character in 0..@characters {
    role = "/episodes/{episode}/{rng.below(@scenes)}/{character}"
    @casting.count(edit @fs, (edit fs) => fs.link("/cast/{character}", role))
  }
}

fn Studio.work(edit self, edit rng: Rng) {
  var episodes = List.filled_by(episode_count, episode => episode), last: Int? = none
  if @habits.has(:makes_episodes_ahead) {
    for episode in episodes { @make_episode(episode) }
  }

  if @habits.has(:works_backward) { episodes.reverse() }
  for episode in episodes {
    if @habits.has(:mounts_for_each_episode) { @fs = FileSystem.mount(@fs.image()) }
    if not @habits.has(:makes_episodes_ahead) { @make_episode(episode) }
    if not @habits.has(:files_after_casting) { @file(episode, last) }
    @cast(edit rng, episode)
    if @habits.has(:files_after_casting) { @file(episode, last) }
    last = episode
  }
}

// README.md allows two searches for each drafted episode that takes drafted scenes, and one after
// each mount.
fn Studio.allowed_searches(self) -> Int {
  drafts_both = @habits.has(:drafts_episodes) and @habits.has(:drafts_scenes)
  episode_count * (2 * Int(drafts_both) + Int(@habits.has(:mounts_for_each_episode)))
}

// A guest's one link may search, and so may each link in a chain of episodes. Those aren't counted.
test "few links search, whatever a studio's habits" (seed: u32) {
  set_time_limit(120s)
  var rng = random.new(seed), studio = Studio.new(edit rng)
  studio.work(edit rng)
  expect studio.casting.searches <= studio.casting.checks / 5
  expect studio.filing.searches <= episode_count / 5 + studio.allowed_searches()
}

// Gives each of these folders more files than a search down follows before one up starts.
fn with_large_folders(tops: [Str]) -> FileSystem {
  var fs = FileSystem.format(16_384)
  for top in tops {
    fs.make_folder(top)
    for n in 0..4000 { fs.write_file("{top}/{n}", "") }
  }

  fs
}

// Returns how many links the checks follow in the first 100 rounds, and the most in any later 100.
fn links_early_and_late(
  edit fs: FileSystem,
  round: fn(edit FileSystem) fails Problem,
) -> (Int, Int) {
  var followed = List<Int>()
  for _ in 0..12 {
    before = fs.loop_checks().links_followed
    for _ in 0..100 { round(edit fs) }
    followed.push(fs.loop_checks().links_followed - before)
  }

  (followed[0], followed[1..].max() else panic("there are twelve"))
}

test "moving two large folders into each other and back doesn't get slower" {
  var fs = with_large_folders(["/a", "/b"])
  (early, late) = links_early_and_late(edit fs, (edit disk) => {
    for (inner, outer) in [("/a", "/b"), ("/b", "/a")] {
      disk.move(inner, outer + inner)
      disk.move(outer + inner, inner)
    }
  })

  expect late <= 2 * early
}

// Ways to put one folder inside another for a moment, or to change the root around them.
type Errand = move_in | link_in | link_by_a_draft | move_over_a_folder | save_a_file

fn run_errand(edit fs: FileSystem, errand: Errand, inner: Str, outer: Str) {
  match errand {
    :move_in => {
      fs.move(inner, "{outer}/in")
      fs.move("{outer}/in", inner)
    }
    :link_in => {
      fs.link(inner, "{outer}/in")
      fs.unlink("{outer}/in")
    }
    :link_by_a_draft => {
      fs.make_folder("{outer}/draft")
      fs.link(inner, "{outer}/draft/in")
      fs.unlink("{outer}/draft")
    }
    :move_over_a_folder => {
      fs.make_folder("{outer}/in")
      fs.move_over(inner, "{outer}/in")
      fs.make_folder(inner)
      fs.move_over("{outer}/in", inner)
    }
    :save_a_file => {
      fs.write_file("/new", "")
      fs.move_over("/new", "/log")
    }
  }
}

test "late rounds follow about as many links as early ones, whatever a round does" (seed: u32) {
  set_time_limit(120s)
  var rng = random.new(seed), tops = ["/a", "/b", "/c"].list()
  tops.truncate(rng.between(2, 3))
  var fs = with_large_folders(tops)
  var errands = List<(Errand, Str, Str)>()
  for _ in 0..rng.between(2, 6) {
    rng.shuffle(edit tops)
    errands.push((Errand.all[rng.below(Errand.all.size)], tops[0], tops[1]))
  }

  (early, late) = links_early_and_late(edit fs, (edit disk) => {
    for (errand, inner, outer) in errands { run_errand(edit disk, errand, inner, outer) }
  })

  expect late <= 2 * early
}
