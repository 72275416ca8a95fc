// Shares out the time before a fixed start among the items that want it.

must only panic explicitly

import ./timeline { Frame, end_of_time }

// What one item asks for.
pub data Need {
  is_program: Bool,
  want: Frame,

  // The fewest frames that it may be shortened to.
  least: Frame,

  // It's on air or has a fixed start, so it takes what there is, even if that's less than `least`.
  must_air: Bool = false,

  // Among optional items, the higher number is kept longer.
  priority: u8 = 0,

  // The frames that are left for it and all that follows it, by the time that its source is ready.
  room: Frame = end_of_time,
} where least <= want

// The need of an item that can't air.
pub const nothing = Need { is_program: false, want: 0, least: 0 }

// Returns the frames that each item gets out of `room`, with 0 for one that's dropped.
pub fn share(needs: [Need], room: Frame) -> List<Frame> {
  claim is_permitted(needs, result) and result.sum() <= room

  // Optional items go before any program is cut.
  claim keeps_programs_whole(needs, result) or drops_optional_items(needs, result)

  // No program is cut if the programs alone would fit.
  claim if needs.sum(need => program_frames(need)) <= room { keeps_programs_whole(needs, result) }

  // A program that must air does, if it's first and there's any room at all.
  claim if opens_with_program(needs, room) { result[0] > 0 }

  var left = room
  for need in needs {
    if program_frames(need) > left { return cut_programs(needs, room) }
    left -= program_frames(need)
  }

  add_optional_items(needs, left)
}

fn program_frames(need: Need) -> Frame {
  if need.is_program { need.want } else { 0 }
}

// Shares out a room that's too small for the programs alone.
fn cut_programs(needs: [Need], room: Frame) -> List<Frame> {
  claim is_permitted(needs, result) and result.sum() <= room
  claim drops_optional_items(needs, result)
  claim if opens_with_program(needs, room) { result[0] > 0 }

  var frames = List.filled(needs.size, Frame(0)), left = room

  // Each program in turn gets its least if it can, before any of them gets more.
  for i, need in needs {
    invariant if i == 0 { left == room } else if opens_with_program(needs, room) { frames[0] > 0 }
    invariant left >= 0 and frames.sum() + left <= room
    invariant allows_for_waits(needs, frames, left) and every j in i..needs.size { frames[j] == 0 }

    usable = min(left, need.room)
    least = min(need.least, usable)
    if need.is_program and least > 0 and (least == need.least or need.must_air) {
      frames[i] = least
      left = usable - least
    }
  }

  // The earlier ones are made whole first, so the cuts fall as late as they can. By then a live
  // program may have ended early, and made them needless. They can also use a later one's wait.
  var rest = frames.sum()
  var spare = room - rest
  for i, need in needs {
    invariant spare >= 0 and frames.sum() + spare <= room and rest == frames[i..].sum()

    if frames[i] > 0 { spare = min(spare, need.room - rest) }
    rest -= frames[i]

    if need.is_program and need.least <= frames[i] < need.want {
      extra = min(need.want - frames[i], spare)
      frames[i] += extra
      spare -= extra
    }
  }

  frames
}

// Keeps every program whole, and gives the `spare` frames to the optional items that rank highest.
fn add_optional_items(needs: [Need], spare: Frame) -> List<Frame> {
  claim is_permitted(needs, result) and keeps_programs_whole(needs, result)
  claim result.sum() <= needs.sum(need => program_frames(need)) + spare

  var ranking = List.filled_by(needs.size, i => i)
  ranking.sort_by(i => (not needs[i].must_air, -Int(needs[i].priority)))

  var frames = needs.map(need => program_frames(need)), left = spare
  for i in ranking {
    invariant frames.sum() + left <= needs.sum(need => program_frames(need)) + spare

    need = needs[i]
    if not need.is_program and (need.least <= min(left, need.room) or need.must_air) {
      frames[i] = min(need.want, left)
      left -= frames[i]
    }
  }

  frames
}

// Nothing is stretched, and nothing that could have been dropped is shortened below its least.
pub spec fn is_permitted(needs: [Need], frames: [Frame]) -> Bool {
  frames.size == needs.size and every i, need in needs {
    frames[i] <= need.want and (frames[i] == 0 or frames[i] >= need.least or need.must_air)
  }
}

spec fn keeps_programs_whole(needs: [Need], frames: [Frame]) -> Bool {
  frames.size == needs.size
    and every i, need in needs { not need.is_program or frames[i] == need.want }
}

spec fn drops_optional_items(needs: [Need], frames: [Frame]) -> Bool {
  frames.size == needs.size and every i, need in needs { need.is_program or frames[i] == 0 }
}

pub spec fn insists(need: Need) -> Bool { need.is_program and need.must_air and need.least > 0 }

spec fn opens_with_program(needs: [Need], room: Int) -> Bool {
  needs.size > 0 and insists(needs[0]) and min(room, needs[0].room) > 0
}

// No item that airs is counted on before its source is ready, even with `spare` frames after it.
spec fn allows_for_waits(needs: [Need], frames: [Frame], spare: Int) -> Bool {
  frames.size == needs.size
    and every i, need in needs { frames[i] == 0 or frames[i..].sum() + spare <= need.room }
}
