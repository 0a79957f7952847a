// A list of ids in which any two can be compared at once, by their ranks.
//
// Ranks are spread thinly over 62 bits, so an id can nearly always be put between two others
// without touching them. When a gap runs out, only the smallest stretch around it that's sparse
// enough is spread out again, which costs O(log n) for each insertion, amortized (Bender and
// others, "Two simplified algorithms for maintaining order in a list", 2002).

// The list is a ring, and this id stands for both of its ends. Its rank is 0.
pub const ends: u32 = 0

// Every other id has a rank above 0 and below this.
pub const rank_limit = 1 << 62

// Ids that are put at the end are this far apart, so that millions more can follow them.
const end_stride = 1 << 32

type Slot { rank: Int = 0, previous: u32 = ends, next: u32 = ends }

pub type Order { slots: List<Slot> }

// The neighbors from `first` to `last`, of which there are `count`.
type Run { first: u32, last: u32, count: Int }

pub fn Order.new() -> Order { Order { slots: [Slot {}] } }

// Makes room for the ids below `count`.
pub fn Order.grow_to(edit self, count: Size) { @slots.grow_to(count, Slot {}) }

pub fn Order.prefetch(self, id: u32) { @slots.prefetch(id) }

// Returns 0 for an id that isn't in the list.
pub fn Order.rank(self, id: u32) -> Int { @slots[id].rank }

pub fn Order.previous(self, id: u32) -> u32 { @slots[id].previous }

pub fn Order.remove(edit self, id: u32) {
  require id != ends

  slot = @slots[id]
  @slots[slot.previous].next = slot.next
  @slots[slot.next].previous = slot.previous
  @slots[id].rank = 0
}

// Puts ids that aren't in the list straight after `anchor`, which is. It calls `ranked` with each
// id that gets a new rank, and those may include others nearby.
pub fn Order.insert_after(edit self, anchor: u32, ids: [u32], ranked: fn(u32, Int)) {
  require not ids.is_empty()

  low = @rank(anchor)
  var high = @rank_after(anchor)
  if high == rank_limit and (high - low) / end_stride > ids.size {
    high = low + (ids.size + 1) * end_stride
  }

  var last = anchor
  for id in ids {
    @splice(last, id, low)
    last = id
  }

  run = Run { first: ids[0], last, count: ids.size }
  if high - low > run.count { @spread(run, low, high, ranked) } else { @make_room(run, ranked) }
}

// Puts one id straight after an anchor that has had about `earlier` others put there. The more it
// has had, the more are likely to come, so the less of the gap this one takes. A gap then lasts for
// millions of ids, where halving would use it up in sixty.
pub fn Order.insert_sibling(edit self, anchor: u32, id: u32, earlier: Size, ranked: fn(u32, Int)) {
  high = @rank_after(anchor)
  share = (high - @rank(anchor)) / (earlier + 2)
  if share == 0 { return @insert_after(anchor, [id], ranked) }

  @splice(anchor, id, high - share)
  ranked(id, high - share)
}

fn Order.rank_after(self, id: u32) -> Int {
  following = @slots[id].next
  if following == ends { rank_limit } else { @rank(following) }
}

// Adds an id at the end, with a rank that it was given before.
pub fn Order.restore(edit self, id: u32, rank: Int) {
  require @rank(@previous(ends)) < rank < rank_limit

  @splice(@previous(ends), id, rank)
}

fn Order.splice(edit self, previous: u32, id: u32, rank: Int) {
  require id != ends

  @grow_to(Int(id) + 1)
  next = @slots[previous].next
  @slots[id] = Slot { rank, previous, next }
  @slots[previous].next = id
  @slots[next].previous = id
}

// Doubles an aligned range of ranks around a run that doesn't fit, until the range is sparse
// enough, and spreads out all that's in it. A wider range has to be sparser, which is what makes it
// rare to need one.
fn Order.make_room(edit self, crowded: Run, ranked: fn(u32, Int)) {
  center = @rank(crowded.first)
  var run = crowded, width = 1
  loop {
    width *= 2
    low = center & ~(width - 1)
    while @previous(run.first) != ends and @rank(@previous(run.first)) >= low {
      run.first = @previous(run.first)
      run.count += 1
    }

    while @slots[run.last].next != ends and @rank(@slots[run.last].next) < low + width {
      run.last = @slots[run.last].next
      run.count += 1
    }

    if run.count < width / run.count or width == rank_limit {
      @spread(run, low, low + width, ranked)
      return
    }
  }
}

// Gives a run evenly spaced ranks, strictly between `low` and `high`.
fn Order.spread(edit self, run: Run, low: Int, high: Int, ranked: fn(u32, Int)) {
  require high - low > run.count

  gap = (high - low) / (run.count + 1)
  var id = run.first
  for position in 1..=run.count {
    rank = low + position * gap
    @slots[id].rank = rank
    ranked(id, rank)
    id = @slots[id].next
  }
}
