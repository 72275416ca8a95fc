// Shares out the time before a fixed start among the items that want it.

must only panic explicitly

import ./timeline { Frame }

// What one item asks for.
pub data Need {
  is_program: Bool,
  want: Frame,

  // The fewest frames that it may be shortened to.
  least: Frame,

  // It's on air or has a fixed start, so it takes what there is, even if that's less than `least`.
  must_air: Bool = false,

  // Among optional items, the higher number is kept longer.
  priority: u8 = 0,
} where least <= want

// The need of an item that can't air.
pub const nothing = Need { is_program: false, want: 0, least: 0 }

// Returns the frames that each item gets out of `room`, with 0 for one that's dropped.
pub fn share(needs: [Need], room: Frame) -> List<Frame> {
  claim is_permitted(needs, result) and result.sum() <= room

  // Optional items go before any program is cut.
  claim keeps_programs_whole(needs, result) or drops_optional_items(needs, result)

  // No program is cut if the programs alone would fit.
  claim if needs.sum(need => program_frames(need)) <= room { keeps_programs_whole(needs, result) }

  // A program that must air does, if it's first and there's any room at all.
  claim if needs.size > 0 and insists(needs[0]) and room > 0 { result[0] > 0 }

  var left = room
  for need in needs {
    if program_frames(need) > left { return cut_programs(needs, room) }
    left -= program_frames(need)
  }

  add_optional_items(needs, left)
}

fn program_frames(need: Need) -> Frame {
  if need.is_program { need.want } else { 0 }
}

// Shares out a room that's too small for the programs alone.
fn cut_programs(needs: [Need], room: Frame) -> List<Frame> {
  claim is_permitted(needs, result) and result.sum() <= room
  claim drops_optional_items(needs, result)
  claim if needs.size > 0 and insists(needs[0]) and room > 0 { result[0] > 0 }

  var frames = List.filled(needs.size, Frame(0)), left = room

  // As many programs as possible get their least, before any of them gets more.
  for i, need in needs {
    invariant if i == 0 { left == room } else if insists(needs[0]) and room > 0 { frames[0] > 0 }

    if need.is_program and (need.least <= left or need.must_air) {
      frames[i] = min(need.least, left)
      left -= frames[i]
    }
  }

  // The earlier ones are made whole first, so the cuts fall as late as they can. By then a live
  // program may have ended early, and made them needless.
  for i, need in needs {
    invariant left >= 0 and frames.sum() + left <= room

    if need.is_program and need.least <= frames[i] < need.want {
      extra = min(need.want - frames[i], left)
      frames[i] += extra
      left -= extra
    }
  }

  frames
}

// Keeps every program whole, and gives the `spare` frames to the optional items that rank highest.
fn add_optional_items(needs: [Need], spare: Frame) -> List<Frame> {
  claim is_permitted(needs, result) and keeps_programs_whole(needs, result)
  claim result.sum() <= needs.sum(need => program_frames(need)) + spare

  var ranking = List.filled_by(needs.size, i => i)
  ranking.sort_by(i => (not needs[i].must_air, -Int(needs[i].priority)))

  var frames = needs.map(need => program_frames(need)), left = spare
  for i in ranking {
    invariant frames.sum() + left <= needs.sum(need => program_frames(need)) + spare

    need = needs[i]
    if not need.is_program and (need.least <= left or need.must_air) {
      frames[i] = min(need.want, left)
      left -= frames[i]
    }
  }

  frames
}

// Nothing is stretched, and nothing that could have been dropped is shortened below its least.
pub spec fn is_permitted(needs: [Need], frames: [Frame]) -> Bool {
  frames.size == needs.size and every i, need in needs {
    frames[i] <= need.want and (frames[i] == 0 or frames[i] >= need.least or need.must_air)
  }
}

spec fn keeps_programs_whole(needs: [Need], frames: [Frame]) -> Bool {
  frames.size == needs.size
    and every i, need in needs { not need.is_program or frames[i] == need.want }
}

spec fn drops_optional_items(needs: [Need], frames: [Frame]) -> Bool {
  frames.size == needs.size and every i, need in needs { need.is_program or frames[i] == 0 }
}

pub spec fn insists(need: Need) -> Bool { need.is_program and need.must_air and need.least > 0 }
