// Gives a name its own copies of the things that it shares.
//
// Each shared thing is duplicated, and at first a folder's copy has the same names for the same
// things as the original. Then the names on the private side are pointed at the copies. A record is
// changed where it lies, so nothing but the duplicates takes any room.

import ./name { Name }
import ./problem { Problem }
import ./sharing
import ./usage
import ./volume { Link, Volume }

pub fn make_private(edit volume: Volume, name: Name, link: Link) {
  parts = sharing.split(volume, link)
  if parts.shared.is_empty() { return }
  if usage.add_up(volume, parts.shared).blocks > volume.disk.free_count() { fail Problem.disk_full }

  var copies = Map<u32, u32>()
  for original in parts.shared { copies[original] = volume.duplicate(original) }
  for id in parts.own + copies.values() { volume.redirect_all(id, copies) }
  if copies.get(link.child) is some(made) {
    volume.redirect(link.parent, name, link.position, made)
  }
}
