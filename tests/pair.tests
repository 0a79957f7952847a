// Makes the same calls on a FileSystem and on the plain model, and expects the same answers.

import multiparent { FileSystem, Problem }
import ./calls { Call, Real, call_model }
import ./comparing { blocks_added, compare_all }
import ./model { Model }

// A FileSystem beside its model. Unless it's one that may fill, no call may be refused for room,
// and nothing is copied for each call, so that a run can be long.
pub data Pair { real: Real, model: Model = Model {}, capacity: Int, may_fill: Bool = false }

pub fn Pair.new(blocks: multiparent.BlockCount, may_fill: Bool = false) -> Pair {
  fs = FileSystem.format(blocks)
  Pair { capacity: fs.free_blocks() + 1, real: Real { fs }, may_fill }
}

// Makes a call on both, and returns why it was refused, if it was.
pub fn Pair.call(edit self, call: Call) -> ignorable Problem? {
  image: List<u8>? = if @may_fill { copy @real.fs.image() } else { none }
  outcome = outcome_of(() => @real.call(call))
  if @may_fill and outcome.problem == :disk_full {
    expect @blocks_needed(call) > @real.fs.free_blocks()
  } else {
    expect outcome == outcome_of(() => call_model(edit @model, call))
  }

  if outcome.problem is not none and image is some(before) { expect @real.fs.image() == before }
  outcome.problem
}

// The model has no disk, so it only says that a call has no other fault, and how much it would add.
fn Pair.blocks_needed(self, call: Call) -> Int {
  var after = copy @model
  expect call_model(edit after, call) succeeds
  if call is :make_private(place) {
    @real.shared_blocks(place)
  } else {
    blocks_added(@model, after)
  }
}

pub fn Pair.compare_all(self) { compare_all(@real, @model, @capacity) }

data Outcome { problem: Problem? = none, bytes: List<u8> = [] }

fn outcome_of(action: fn() -> List<u8> fails Problem) -> Outcome {
  bytes = action() catch problem { return Outcome { problem } }
  Outcome { bytes }
}

pub type Backup { image: List<u8>, model: Model, capacity: Int }

pub fn Pair.backup(self) -> Backup {
  Backup { image: @real.fs.image(), model: Model { ..@model, handles: [] }, capacity: @capacity }
}

pub fn Backup.restore(self, is_in_place: Bool) -> Pair {
  fs = if is_in_place { FileSystem.mount_in_place(@image) } else { FileSystem.mount(@image) }
  Pair { real: Real { fs }, model: @model, capacity: @capacity }
}
