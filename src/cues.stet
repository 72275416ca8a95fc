// Remembers what the daemon has been told, and tells it only what has changed.

must only panic explicitly

import ./timeline { Frame, Source }

// `at` is the first frame that comes from the source.
pub data Switch { at: Frame, source: Source }

// Carry these out in the order that they're given.
pub type Instruction =
  // Cue the source now, at its first frame, or for the rest of a recording at its `resume_frame`.
  // The next switch to it uses that up.
  | prepare(Source)

  // Remember to switch at that frame. What was on air until then is finished with. If the frame is
  // after the program's fixed start, join it in progress.
  | switch_to(Switch)

  // Forget a switch that hasn't happened yet.
  | cancel(Switch)

  // A source that was prepared isn't needed after all.
  | release(Source)

pub type Cues {
  // Each source that's prepared, and the frame from which it's ready.
  prepared: Map<Source, Frame> = Map(),

  // The sources that were prepared with what's no longer right, and have yet to be released.
  outdated: List<Source> = [],

  // The switches that the daemon has yet to make, in order, and the last one that it made.
  pending: List<Switch> = [],
  last_made: Switch? = none,
}

pub fn Cues.new() -> Cues { Cues {} }

// Returns when the source can go on air, if one that's asked for now takes until `prepared_by`.
pub fn Cues.ready(self, source: Source, prepared_by: Frame) -> Frame {
  @prepared.get(source) else prepared_by
}

// Has the next update release the source, and prepare it afresh if it's still wanted.
pub fn Cues.outdate(edit self, source: Source) {
  if @prepared.swap_remove(source) is not none { @outdated.push(source) }
}

// Takes the switches before `now` as made.
pub fn Cues.pass(edit self, now: Frame) {
  for switch in @pending {
    if switch.at < now {
      _ = @prepared.swap_remove(switch.source)
      @last_made = switch
    }
  }

  @pending.retain(switch => switch.at >= now)
}

// Returns the instructions that leave the daemon with just these switches to make, and with just
// their sources and the standbys prepared.
pub fn Cues.update(
  edit self,
  switches: [Switch],
  standbys: [Source],
  prepared_by: Frame,
) -> List<Instruction> {
  due = switches.filter(switch => some(switch) != @last_made)
  var wanted = Set.of(due.map(switch => switch.source))
  wanted.extend(standbys)

  // What's withdrawn comes first, so that the daemon has its players back before it needs more.
  var instructions = List<Instruction>()
  for switch in @pending {
    if not due.has(switch) { instructions.push(:cancel(switch)) }
  }

  for source in @outdated { instructions.push(:release(source)) }
  @outdated.clear()

  for source, _ in @prepared {
    if not wanted.has(source) { instructions.push(:release(source)) }
  }

  @prepared.retain((source, _) => wanted.has(source))

  for source in wanted {
    if source is not :holding and not @prepared.has(source) {
      @prepared[source] = prepared_by
      instructions.push(:prepare(source))
    }
  }

  for switch in due {
    if not @pending.has(switch) { instructions.push(:switch_to(switch)) }
  }

  @pending = due
  instructions
}
