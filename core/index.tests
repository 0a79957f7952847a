import random
import ./name { name_at }

fn entry_number(n: Int) -> Entry {
  Entry { place: Place { node: u32(n), key: no_key }, position: 0 }
}

test "it agrees with a plain map, even when names overflow" (seed: u32) {
  var rng = random.new(seed), plain = Map<(u32, Text), Entry>()
  var index = Index.new(reach: each(1, 3, 512))
  var folders = List.filled_by(3, _ => index.add_folder(1))
  names =
    List.filled_by(24, n => "n".repeat(n / 2 * 2) + "{n % 2}") + ["x".repeat(16), "y".repeat(300)]
  for turn in 0..200 {
    which = rng.below(folders.size)
    (folder, text) = (folders[which], names[rng.below(names.size)])
    name = name_at(text, 0)
    if rng.chance(0.02) {
      // The new folder asks for the old one's key, and mustn't inherit its names.
      index.remove_folder(folder)
      plain.retain(((owner, _), _) => owner != folder)
      folders[which] = index.add_folder(1)
    } else if not plain.has((folder, text)) {
      index.add(folder, name, entry_number(turn))
      plain[(folder, text)] = entry_number(turn)
    } else if rng.chance(0.3) {
      index.set_position(folder, name, u32(turn))
      plain[(folder, text)].position = u32(turn)
    } else if rng.chance(0.3) {
      index.set_place(folder, name, entry_number(turn).place)
      plain[(folder, text)].place = entry_number(turn).place
    } else {
      expect plain.swap_remove((folder, text)) == index.remove(folder, name)
    }

    if turn % 10 != 9 { continue }
    for key in folders {
      for other in names {
        expect index.find(key, name_at(other, 0)) == plain.get((key, other))
      }
    }
  }
}

test "long names with the same hash are told apart" {
  // `mix` gives 0 for a first word that's equal to its constant, whatever came before.
  ending = (u64(0xa076_1d64_78bd_642f) ^ 0x2f2f_2f2f_2f2f_2f2f).le_bytes()
  names = List.filled_by(40, n => concat([n.zero_pad(16), ending]))
  expect names.all(bytes => name_at(bytes, 0).high == 0)

  var index = Index.new(reach: 16)
  folder = index.add_folder(1)
  for n, bytes in names { index.add(folder, name_at(bytes, 0), entry_number(n)) }
  for n, bytes in names {
    expect index.remove(folder, name_at(bytes, 0)) == entry_number(n)
  }
}

test "what freed folders and removed names leave behind doesn't pile up" {
  var index = Index.new()
  top = index.add_folder(1)
  text = "n".repeat(each(1, 1000))
  for _ in 0..1000 {
    folder = index.add_folder(2)
    for owner in [top, folder] { index.add(owner, name_at(text, 0), entry_number(1)) }
    _ = index.remove(top, name_at(text, 0))
    index.remove_folder(folder)
    expect index.slots.size == fewest_slots and index.spellings.size < 5000
  }
}
