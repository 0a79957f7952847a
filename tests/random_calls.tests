// Draws calls at random, most of them on things that the model has.

import random { Rng }
import ./calls { Call }
import ./model { Model, Place, end_of }

// Wanders through what exists. With `is_new`, it ends with any name, which may or may not be taken.
pub fn random_place(edit rng: Rng, model: Model, names: [Text], base: Int?, is_new: Bool) -> Place {
  var place = Place { path: if base is none { "/." } else { "." }, base }
  for _ in 0..rng.between(if is_new { 0 } else { 1 }, 4) {
    node = model.nodes[end_of(model.follow(place))]
    name = if rng.chance(0.1) { ".." } else { rng.choice(node.names.keys()) else break }
    place.path += "/{name}"
  }

  if is_new or rng.chance(0.05) { place.path += "/{names[rng.below(names.size)]}" }
  place
}

// Does what `random_place` does, and sometimes adds slashes at the end.
fn sloppy_place(edit rng: Rng, model: Model, names: [Text], base: Int?, is_new: Bool) -> Place {
  var place = random_place(edit rng, model, names, base, is_new)
  while rng.chance(0.1) { place.path += "/" }
  place
}

pub fn random_handle(edit rng: Rng, model: Model) -> Int? {
  if model.handles.is_empty() or rng.chance(0.4) { none } else { rng.below(model.handles.size) }
}

// How often each kind of call is drawn, against the others.
table CallKind           | weight: Int {
  make_folder            | 8
  write_file             | 3
  link                   | 8
  move                   | 5
  unlink                 | 5
  go                     | 2
  up                     | 2
  write                  | 2
  close                  | 3
  remount                | 1
  resize                 | 2
  open                   | 1
  read                   | 3
  users                  | 4
  sharing                | 4
  make_private           | 4
  move_over_any_name     | 2
  move_over_a_taken_name | 3
}

fn random_kind(edit rng: Rng) -> CallKind {
  var left = rng.below(CallKind.all.sum(kind => kind.weight))
  for kind in CallKind.all {
    left -= kind.weight
    if left < 0 { return kind }
  }

  panic("the weights add up to more than was drawn")
}

pub fn random_call(edit rng: Rng, model: Model, names: [Text]) -> Call {
  handle = random_handle(edit rng, model)
  place = sloppy_place(edit rng, model, names, handle, false)
  new_place = sloppy_place(edit rng, model, names, random_handle(edit rng, model), true)
  contents = rng.bytes(rng.below(700))
  match (random_kind(edit rng), handle) {
    (:make_folder, _) => :make_folder(new_place)
    (:write_file, _) => :write_file(new_place, contents)
    (:link, _) => :link(place, new_place)
    (:move, _) => :move(place, new_place)
    (:move_over_any_name, _) => :move_over(place, new_place)
    (:move_over_a_taken_name, _) => {
      :move_over(place, sloppy_place(edit rng, model, names, new_place.base, false))
    }
    (:unlink, _) => :unlink(place)
    (:users, _) => :users(place, Place { ..new_place, path: new_place.path.cut_last('/').0 })
    (:sharing, _) => :sharing(place)
    (:make_private, _) => :make_private(place)
    (:open, _) => :open(place)
    (:go, some(i)) => :go(i, place.path)
    (:up, some(i)) => :up(i)
    (:read, some(i)) => :read(i, rng.below(1200), rng.below(1200))
    (:write, some(i)) => :write(i, rng.below(700), contents)
    (:resize, some(i)) => :resize(i, rng.below(2600))
    (:close, some(i)) => :close(i)
    (:remount, none) => :remount

    // A call that needs a handle opens one instead, and a mount doesn't drop one that was drawn.
    (:go | :up | :read | :write | :resize | :close, none) | (:remount, some(_)) => :open(place)
  }
}
