// Decides how long to search for a loop, and how far to move what's found. It only steers what the
// checks cost, so they give the right answer whatever it decides.
//
// A link that disagrees with the order starts two searches, one down from its child and one up from
// its parent. This is asked three things about them, in this order.
//
// 1. Whose turn is it? See `is_down_next`.
// 2. Once one has finished, how long may the other go on? Moving either side repairs the order, but
//    sometimes it pays to move both. If only an episode moves up, the next episode that links the
//    same character needs a search too, and so does every one after it. See `Policy.extend_down`
//    and `Policy.extend_up`.
// 3. How far does the child's side move? See `History.is_in_demand`. The parent's side always goes
//    as far as it can.

// How many links the search down follows before it's worth listing the links up.
const head_start = 1024

// How many it follows first if they're listed already.
const short_head_start = 32

// A link up costs about as much to follow as this many links down.
pub const up_cost = 4

// A folder is in demand once linking it has taken this many searches.
pub const high_demand = 4

// This many names count as one of those searches. They count for less, since an episode that's
// filed has several too, but they outlast a mount.
const names_per_search = 2

// How many more links a search may follow for each of its folder's misses.
const links_per_miss = 128

// A search up waits for this many misses, since it may have to list all the links up first.
const fewest_misses_up = 8

// A glance is a short look up, for a folder that has had too few misses to earn more.
const links_per_glance = 16

// A folder gets a glance at this miss.
const glance_miss = 2

// So do the first few searches of each period. They come in a run, so that no habit falls between
// them.
const glance_period = 1024
const glance_run = 32

// How many links a search may follow on credit, for each position that's filled in a folder.
const credit_per_position = 2

// What's remembered of one folder, until it's freed or the disk is mounted again.
pub type History {
  // How many of the searches from it were still going when the other one finished.
  misses: u16 = 0,
  // How many searches it has taken to link it, or its names are worth, up to `high_demand`.
  demand: u8 = 0,
}

// What's remembered of the whole disk, until it's mounted again.
pub type Policy {
  // How many links the folders that are in demand may follow between them, beyond their own share.
  pub readonly credit: Int = 0,
  // How many checks have searched, including one that's under way.
  searches: Int = 0,
}

// How many more links the slower search may follow. It uses the free ones first.
pub data Extension { free: Int, on_credit: Int = 0 }

pub fn History.new() -> History { History {} }

pub fn Policy.new() -> Policy { Policy {} }

// Credit is earned by work that has been done anyway, so that spending it at most adds a fixed
// share to that. It comes from each link or gap that's made, copied or mounted, and from each link
// that's written again when a folder's gaps are closed.
pub inline fn Policy.earn_credit(edit self) { @credit += credit_per_position }

// Notes that linking a child, which has this many names, has to search.
pub inline fn Policy.count_search(edit self, edit child: History, names: u32) {
  @searches += 1
  child.demand = u8(min(max(Int(child.demand) + 1, names / names_per_search), high_demand))
}

// Shares the work between the two searches, given how many links each has followed.
pub inline fn is_down_next(followed_down: Int, followed_up: Int, are_parents_listed: Bool) -> Bool {
  lead = if are_parents_listed { short_head_start } else { head_start }
  followed_down < lead + up_cost * followed_up
}

// Counts a miss of the search down from a child, and returns how far it may go on.
//
// A large character would need many misses to earn its move, and a mount forgets them. So a folder
// that's in demand may spend the credit too.
pub inline fn Policy.extend_down(self, edit child: History) -> Extension {
  child.count_miss()
  free = child.earned_links()
  Extension { free, on_credit: if free > 0 and child.is_in_demand() { @credit } else { 0 } }
}

// Counts a miss of the search up from a parent, and returns how far it may go on.
//
// A new season never has many misses, but if /seasons moves up once, no later episode needs a
// search to be filed. That's what a glance is for.
pub inline fn Policy.extend_up(self, edit parent: History) -> Extension {
  parent.count_miss()
  earned = if parent.misses >= fewest_misses_up { parent.earned_links() } else { 0 }

  // A run leaves out its first search, so that a lone one doesn't list the links up.
  has_glance = parent.misses == glance_miss or 1 < @searches % glance_period <= glance_run
  Extension { free: earned + if has_glance { links_per_glance } else { 0 } }
}

// Pays for the links that a search followed in its extension. It may have overrun by part of a
// batch, which isn't charged.
pub inline fn Policy.pay(edit self, extension: Extension, followed: Int) {
  @credit -= (followed - extension.free).clamp(0, extension.on_credit)
}

// A child that's in demand, such as a character, moves as far as it can, so that its next link
// needs no search. Any other goes just past its new parent. A new episode that went further would
// pass its characters, and each of those would then need a search.
pub fn History.is_in_demand(self) -> Bool { @demand == high_demand }

// The count only spaces out the longer searches, so it may start again.
inline fn History.count_miss(edit self) { @misses +%= 1 }

// A folder that keeps being left in place gets a longer search each time its misses double. It then
// moves before long, and each miss pays for a fixed number of links.
inline fn History.earned_links(self) -> Int {
  if @misses.is_power_of_two() { links_per_miss * Int(@misses) } else { 0 }
}
