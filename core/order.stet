// A list of ids in which any two can be compared at once, by their ranks.
//
// Ranks are spread thinly over 62 bits, so an id can nearly always be put between two others
// without touching them. When a gap runs out, only the smallest stretch around it that's sparse
// enough is spread out again, which costs O(log n) for each insertion, amortized (Bender and
// others, "Two simplified algorithms for maintaining order in a list", 2002).

// The list is a ring, and this id stands for both of its ends. Its rank is 0.
pub const ends: u32 = 0

// Every other id has a rank above 0 and below this.
pub const rank_limit = 1 << 62

// Ids that are put at the end are this far apart, so that millions more can follow them.
const end_stride = 1 << 32

type Slot { rank: Int = 0, previous: u32 = ends, next: u32 = ends }

// For the proofs, this says how far each id is from the start of the list, or has `nowhere`.
spec data Positions { of: List<Int>, count: Int }

const nowhere = -1

pub type Order { slots: List<Slot>, positions: ProofOnly<Positions> }

// The neighbors from `first` to `last`, of which there are `count`.
type Run { first: u32, last: u32, count: Int }

pub fn Order.new() -> Order {
  claim result.is_sound()
  claim every id: u32 { result.rank_of(id) == 0 }

  Order { slots: [Slot {}], positions: proof_only(Positions { of: [0], count: 1 }) }
}

// Makes room for the ids below `count`.
pub fn Order.grow_to(edit self, count: Size) {
  claim if (old self).is_sound() { @is_sound() }
  claim if (old self).is_linked() { @is_linked() }
  claim every id: u32 { @rank_of(id) == (old self).rank_of(id) }
  claim every id: u32 { @position(id) == (old self).position(id) }

  @slots.grow_to(count, Slot {})
}

pub fn Order.prefetch(self, id: u32) { @slots.prefetch(id) }

// Returns 0 for an id that isn't in the list.
pub fn Order.rank(self, id: u32) -> Int { @slots[id].rank }

pub fn Order.previous(self, id: u32) -> u32 {
  claim if @is_sound() and @has(id) {
    @has(result) and (id == ends or @rank_of(result) < @rank_of(id)) and every other: u32 {
      if id == ends or @rank_of(other) < @rank_of(id) { @rank_of(other) <= @rank_of(result) }
    }
  }

  @slots[id].previous
}

pub fn Order.next(self, id: u32) -> u32 {
  claim if @is_sound() and @has(id) {
    @has(result) and (result == ends or @rank_of(id) < @rank_of(result)) and every other: u32 {
      if @rank_of(id) < @rank_of(other) { result != ends and @rank_of(result) <= @rank_of(other) }
    }
  }

  @slots[id].next
}

pub fn Order.remove(edit self, id: u32) {
  require id != ends
  proved require @is_sound() and @has(id)
  claim @is_sound()
  claim every other: u32 {
    @rank_of(other) == if other == id { 0 } else { (old self).rank_of(other) }
  }

  slot = @slots[id]
  @slots[slot.previous].next = slot.next
  @slots[slot.next].previous = slot.previous
  @slots[id].rank = 0
  @positions = proof_only(@positions.without(id))
}

// Puts ids that aren't in the list straight after `anchor`, which is. It calls `ranked` with each
// id that gets a new rank, and those may include others nearby.
pub fn Order.insert_after(edit self, anchor: u32, ids: [u32], ranked: fn(u32, Int)) {
  require not ids.is_empty()
  proved require @is_sound() and @has(anchor) and are_distinct(ids)
  proved require every id in ids { not @has(id) }
  claim @is_sound() and @adds(ids, anchor, old self)

  low = @rank(anchor)
  var high = @rank_after(anchor)
  if high == rank_limit and (high - low) / end_stride > ids.size {
    high = low + (ids.size + 1) * end_stride
  }

  var last = anchor
  for at, id in ids {
    invariant @is_linked() and @position(anchor) >= 0
    invariant last == if at == 0 { anchor } else { ids[at - 1] }
    invariant @position(last) == (old self).position(anchor) + at
    invariant every i in 0..at { @position(ids[i]) == (old self).position(anchor) + 1 + i }
    invariant every i in at..ids.size { @position(ids[i]) == nowhere }
    invariant every other: u32 {
      was = (old self).position(other)
      if was == nowhere {
        if @position(other) == nowhere {
          @rank_of(other) == 0
        } else {
          ids.has(other)
            and @rank_of(other) == low
            and @position(anchor) < @position(other) <= @position(last)
        }
      } else {
        @position(other) == was + (if was > (old self).position(anchor) { at } else { 0 })
          and @rank_of(other) == (old self).rank_of(other)
      }
    }

    @splice(last, id, low)
    last = id
  }

  run = Run { first: ids[0], last, count: ids.size }
  if high - low > run.count { @spread(run, low, high, ranked) } else { @make_room(run, ranked) }
}

// Puts one id straight after an anchor that has had about `earlier` others put there. The more it
// has had, the more are likely to come, so the less of the gap this one takes. A gap then lasts for
// millions of ids, where halving would use it up in sixty.
pub fn Order.insert_sibling(edit self, anchor: u32, id: u32, earlier: Size, ranked: fn(u32, Int)) {
  proved require @is_sound() and @has(anchor) and not @has(id)
  claim @is_sound() and @adds([id], anchor, old self)

  high = @rank_after(anchor)
  share = (high - @rank(anchor)) / (earlier + 2)
  if share == 0 { return @insert_after(anchor, [id], ranked) }

  @splice(anchor, id, high - share)
  ranked(id, high - share)
}

fn Order.rank_after(self, id: u32) -> Int {
  claim if @is_sound() and @has(id) {
    @rank_of(id) < result <= rank_limit
      and every other: u32 { @rank_of(other) <= @rank_of(id) or @rank_of(other) >= result }
  }

  following = @slots[id].next
  if following == ends { rank_limit } else { @rank(following) }
}

// Adds an id at the end, with a rank that it was given before.
pub fn Order.restore(edit self, id: u32, rank: Int) {
  require @rank(@previous(ends)) < rank < rank_limit
  proved require @is_sound() and not @has(id)
  claim @is_sound() and rank > 0
  claim every other: u32 {
    @rank_of(other) == if other == id { rank } else { (old self).rank_of(other) }
  }

  @splice(@previous(ends), id, rank)
}

fn Order.splice(edit self, previous: u32, id: u32, rank: Int) {
  require id != ends
  proved require @is_linked() and @position(previous) >= 0 and @position(id) == nowhere
  claim @is_linked()
  claim @position(id) == (old self).position(previous) + 1 and @rank_of(id) == rank
  claim every other: u32 {
    was = (old self).position(other)
    other == id
      or (@position(other) == was + Int(was > (old self).position(previous))
        and @rank_of(other) == (old self).rank_of(other))
  }

  @grow_to(Int(id) + 1)
  next = @slots[previous].next
  @slots[id] = Slot { rank, previous, next }
  @slots[previous].next = id
  @slots[next].previous = id
  @positions = proof_only(@positions.with_after(previous, id))
}

// Doubles an aligned range of ranks around a run that doesn't fit, until the range is sparse
// enough, and spreads out all that's in it. A wider range has to be sparser, which is what makes it
// rare to need one.
fn Order.make_room(edit self, crowded: Run, ranked: fn(u32, Int)) {
  proved require @is_sound_outside(crowded) and 0 <= @rank_of(crowded.first) < rank_limit
  claim @is_sound() and identical(@positions, old @positions)

  center = @rank(crowded.first)
  var run = crowded, width = 1
  loop {
    invariant identical(self, old self) and @is_sound_outside(run)

    // The width is a power of two, so the range that it aligns never passes the limit.
    invariant 0 < width < rank_limit and width & (width - 1) == 0

    width *= 2
    low = center & ~(width - 1)
    prove 0 <= low and low + width <= rank_limit and width & (width - 1) == 0 by bits
    while @previous(run.first) != ends and @rank(@previous(run.first)) >= low {
      run.first = @previous(run.first)
      run.count += 1
    }

    while @slots[run.last].next != ends and @rank(@slots[run.last].next) < low + width {
      run.last = @slots[run.last].next
      run.count += 1
    }

    if run.count < width / run.count or width == rank_limit {
      @spread(run, low, low + width, ranked)
      return
    }
  }
}

// Gives a run evenly spaced ranks, strictly between `low` and `high`.
fn Order.spread(edit self, run: Run, low: Int, high: Int, ranked: fn(u32, Int)) {
  require high - low > run.count
  proved require @is_sound_outside(run) and high <= rank_limit
  proved require @rank_of(@slots[run.first].previous) <= low
  proved require @slots[run.last].next == ends or high <= @rank_of(@slots[run.last].next)
  claim @is_sound() and identical(@positions, old @positions)

  gap = (high - low) / (run.count + 1)
  var id = run.first
  for done in 0..run.count {
    invariant @is_linked() and identical(@positions, old @positions)
    invariant done == run.count or @position(id) == @position(run.first) + done
    invariant every other: u32 {
      if 0 <= @position(other) - @position(run.first) < done {
        low < @rank_of(other) <= low + done * gap
      } else {
        @rank_of(other) == (old self).rank_of(other)
      }
    }

    invariant every a: u32 {
      every b: u32 {
        if @position(run.first) <= @position(a) < @position(b) < @position(run.first) + done {
          @rank_of(a) < @rank_of(b)
        }
      }
    }

    rank = low + (done + 1) * gap
    @slots[id].rank = rank
    ranked(id, rank)
    id = @slots[id].next
  }
}

// The claims are written in terms of these definitions.

pub spec fn Order.rank_of(self, id: u32) -> Int {
  if id < @slots.size { @slots[id].rank } else { 0 }
}

pub spec fn Order.has(self, id: u32) -> Bool { id == ends or @rank_of(id) != 0 }

pub spec fn are_distinct(ids: [u32]) -> Bool {
  every j in 0..ids.size {
    every i in 0..j { ids[i] != ids[j] }
  }
}

// Whether `ids` now come straight after `anchor`, and the others are in the order that they were.
pub spec fn Order.adds(self, ids: [u32], anchor: u32, before: Order) -> Bool {
  (every id: u32 { @has(id) == (before.has(id) or ids.has(id)) })
    and (every a: u32 {
      every b: u32 {
        if before.has(a) and before.rank_of(a) < before.rank_of(b) { @rank_of(a) < @rank_of(b) }
      }
    })
    and (every j in 0..ids.size {
      every i in 0..j { @rank_of(ids[i]) < @rank_of(ids[j]) }
    })
    and every id in ids {
      @rank_of(anchor) < @rank_of(id) and every other: u32 {
        if before.rank_of(anchor) < before.rank_of(other) { @rank_of(id) < @rank_of(other) }
      }
    }
}

// Whether the ranks rise along the list, and no other id has one.
pub spec fn Order.is_sound(self) -> Bool {
  opaque

  claim if result {
    @rank_of(ends) == 0 and (every id: u32 { @rank_of(id) >= 0 }) and every a: u32 {
      every b: u32 { a == b or @rank_of(a) == 0 or @rank_of(a) != @rank_of(b) }
    }
  }

  @is_linked() and @rises_outside(1, 0)
}

// Whether all that's wrong is the ranks of a run.
spec fn Order.is_sound_outside(self, run: Run) -> Bool {
  @is_linked()
    and 0 < @position(run.first) <= @position(run.last)
    and run.count == @position(run.last) - @position(run.first) + 1
    and @rises_outside(@position(run.first), @position(run.last))
}

spec fn Order.rises_outside(self, first: Int, last: Int) -> Bool {
  @rank_of(ends) == 0
    and (every id: u32 { @position(id) != nowhere or @rank_of(id) == 0 })
    and (every id: u32 {
      first <= @position(id) <= last or 0 <= @rank_of(id) < rank_limit
    })
    and every a: u32 {
      every b: u32 {
        if 0 <= @position(a) < @position(b)
            and not first <= @position(a) <= last
            and not first <= @position(b) <= last {
          @rank_of(a) < @rank_of(b)
        }
      }
    }
}

// Whether the slots' links agree with the positions.
spec fn Order.is_linked(self) -> Bool {
  @slots.size > 0
    and @position(ends) == 0
    and (every id: u32 { @position(id) >= nowhere })
    and (every id: u32 {
      if @position(id) != nowhere {
        id < @slots.size and @is_next(id, @slots[id].next) and @is_next(@slots[id].previous, id)
      }
    })
    and (every id: u32 { @position(id) < @positions.count })
    and every a: u32 {
      every b: u32 {
        a == b or @position(a) == nowhere or @position(a) != @position(b)
      }
    }
}

spec fn Order.is_next(self, id: u32, next: u32) -> Bool {
  @position(id) >= 0
    and @position(id) + 1 == if next == ends { @positions.count } else { @position(next) }
}

spec fn Order.position(self, id: u32) -> Int { @positions.at(id) }

spec fn Positions.at(self, id: Int) -> Int {
  if 0 <= id < @of.size { @of[id] } else { nowhere }
}

spec fn Positions.without(self, id: u32) -> Positions {
  opaque

  claim result.count == @count - 1
  claim every other: u32 {
    result.at(other) == if other == id { nowhere } else { @at(other) - Int(@at(other) > @at(id)) }
  }

  of = range_list(0, 1 << 32).map(other => {
    if other == id { nowhere } else { @at(other) - Int(@at(other) > @at(id)) }
  })

  Positions { of, count: @count - 1 }
}

spec fn Positions.with_after(self, previous: u32, id: u32) -> Positions {
  opaque

  claim result.count == @count + 1
  claim every other: u32 {
    result.at(other)
      == if other == id { @at(previous) + 1 } else { @at(other) + Int(@at(other) > @at(previous)) }
  }

  of = range_list(0, 1 << 32).map(other => {
    if other == id { @at(previous) + 1 } else { @at(other) + Int(@at(other) > @at(previous)) }
  })

  Positions { of, count: @count + 1 }
}
