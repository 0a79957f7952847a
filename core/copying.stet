// Gives a name its own copies of the things that it shares.
//
// Each shared thing is duplicated, and at first a folder's copy has the same names for the same
// things as the original. Then the names on the private side are pointed at the copies. A record is
// changed where it lies, so nothing but the duplicates takes any room.

part copying_rules

import ./contents
import ./graph
import ./links { has_link, is_inside }
import ./name { Name }
import ./order { are_distinct }
import ./problem { Problem }
import ./sharing { is_own, is_reached_without, is_shared, is_start, links_without }
import ./usage { share_of, total_where }
import ./volume { Link, Volume, has_no_loops, is_redirected, links_are_live, stand_in }

pub fn make_private(edit volume: Volume, name: Name, link: Link) {
  proved require volume.is_sound() and volume.has_link_at(link)
  claim volume.is_sound() and volume.keeps_nodes(old volume)
  claim succeeds
    == (shared_blocks(old volume, link) <= (old volume).disk.capacity() - (old volume).disk.used())
  claim if succeeds { is_made_private(volume, old volume, link) } else { fails :disk_full }
  claim if fails or shares_nothing(old volume, link) { identical(volume, old volume) }

  // Things are copied and redirected with their parents first. That decides the copies' ids.
  var parts = sharing.split(volume, link)
  parts.shared = contents.parents_first(volume, take parts.shared)
  needed = usage.add_up(volume, parts.shared)
  proof usage.adds_up_to_total(needed, volume, parts.shared, id => is_shared(volume, link, id))
  prove needed.blocks == needed.amount(:blocks)
  if needed.blocks > volume.disk.free_count() { fail Problem.disk_full }
  if parts.shared.is_empty() {
    proof is_private_already(volume, link)
    return
  }

  prove is_shared(volume, link, parts.shared[0])
  parts.own = contents.parents_first(volume, take parts.own)
  copies = duplicate_each(edit volume, parts.shared)
  proof lists_the_private_side(volume, old volume, link, copies, parts.own)
  redirect_each(edit volume, parts.own + copies.values(), copies)
  proof graph.parents_come_first(volume.graph)
  prove volume.has_link_at(link)
  if copies.get(link.child) is some(made) {
    volume.redirect(link.parent, name, link.position, made)
  }

  prove is_copy_of(volume, old volume, link, copies)
  proof copy_is_sound(volume, old volume, link, copies)
  proof copy_shares_nothing(volume, old volume, link, copies)
}

// Returns the duplicate of each original.
fn duplicate_each(edit volume: Volume, originals: [u32]) -> Map<u32, u32> {
  proved require volume.is_counted([]) and are_distinct(originals)
  proved require every id in originals { volume.is_live(id) }
  claim volume.is_counted([]) and has_plain_duplicates(volume, old volume, result)
  claim every id: u32 { result.has(id) == originals.has(id) }
  claim volume.disk.used()
    == (old volume).disk.used() + originals.sum(id => share_of(old volume, id, :blocks))

  var copies = Map<u32, u32>()
  for at, original in originals {
    invariant volume.is_counted([]) and has_plain_duplicates(volume, old volume, copies)
    invariant every id: u32 { copies.has(id) == originals[..at].has(id) }
    invariant volume.disk.used()
      == (old volume).disk.used() + originals[..at].sum(id => share_of(old volume, id, :blocks))

    spec (earlier, fewer) = (volume, copies)
    made = volume.duplicate(original)
    copies[original] = made
    proof one_more_duplicate(volume, earlier, old volume, copies, fewer, original, made)
  }

  copies
}

fn redirect_each(edit volume: Volume, ids: [u32], copies: Map<u32, u32>) {
  proved require volume.is_counted([]) and volume.can_stand_in(copies)
  proved require every id: u32 {
    if copies.get(id) is some(made) { not copies.has(made) }
  }

  claim volume.is_counted([]) and volume.only_relinks(old volume)
  claim has_redirected(volume, old volume, ids, copies)

  for at, id in ids {
    invariant has_redirected(volume, old volume, ids[..at], copies)

    volume.redirect_all(id, copies)
  }
}
