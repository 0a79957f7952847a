import random

// An Order beside a plain list of its ids, and the ranks that it has reported.
type Pair { order: Order = Order.new(), ids: List<u32> = [], reported: Map<u32, Int> = Map() }

fn Pair.insert(edit self, position: Int, ids: [u32]) {
  anchor = if position == 0 { ends } else { @ids[position - 1] }
  @order.insert_after(anchor, ids, (id, rank) => { @reported[id] = rank })
  @ids.replace_range(position, position, copy ids)
}

fn Pair.agrees(self) -> Bool {
  var previous = ends
  for id in @ids {
    if @order.previous(id) != previous or @reported[id] != @order.rank(id) { return false }
    if not @order.rank(previous) < @order.rank(id) < rank_limit { return false }
    previous = id
  }

  @order.previous(ends) == previous
}

type Spot = front | back | middle | after_first

fn position_of(spot: Spot, size: Int) -> Int {
  match spot {
    :front => 0
    :back => size
    :middle => size / 2
    :after_first => min(1, size)
  }
}

test "ranks keep rising when one spot is crowded" {
  spot = each(Spot.all)
  var pair = Pair {}
  for id in 1..=400 {
    pair.insert(position_of(spot, pair.ids.size), [u32(id)])
    expect pair.agrees()
  }
}

test "ranks keep rising as runs are taken out and put back elsewhere" (seed: u32) {
  var rng = random.new(seed), pair = Pair {}
  pair.insert(0, List.filled_by(30, i => u32(i + 1)))

  // Keeping to one spot for a while uses up its gap.
  for _ in 0..3 {
    spot = Spot.all[rng.below(4)]
    for _ in 0..80 {
      start = rng.below(25)
      moved = copy pair.ids[start..start + 1 + rng.below(5)]
      for id in moved { pair.order.remove(id) }
      pair.ids.remove_range(start, start + moved.size)
      pair.insert(position_of(spot, pair.ids.size), moved)
      expect pair.agrees()
    }
  }
}

test "crowding one spot changes only a few ranks for each insertion" {
  var order = Order.new(), changes = 0
  order.insert_after(ends, [1], (_, _) => {})
  for id in 2..=20_000 {
    order.insert_after(1, [u32(id)], (_, _) => { changes += 1 })
  }

  expect changes < 20_000 * 16
}

test "siblings, and ids at the end, change no other ranks" {
  var order = Order.new(), changes = 0
  order.insert_sibling(ends, 1, 0, (_, _) => {})
  for earlier in 0..10_000 {
    (sibling, last) = (u32(2 * earlier + 2), u32(2 * earlier + 3))
    order.insert_sibling(1, sibling, earlier, (_, _) => { changes += 1 })
    order.insert_after(order.previous(ends), [last], (_, _) => { changes += 1 })
  }

  expect changes == 20_000
}

test "ranks keep rising when siblings use up their gap" {
  earlier = each(0, 3, 1000)
  var pair = Pair {}
  for id in 1..=200 {
    pair.order.insert_sibling(u32(id - 1), u32(id), earlier, (moved, rank) => {
      pair.reported[moved] = rank
    })

    pair.ids.push(u32(id))
    expect pair.agrees()
  }
}
