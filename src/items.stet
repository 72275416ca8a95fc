// The items of a running order, as the daemon gives them and as they're kept.

must only panic explicitly

import ./refusal { Refusal }
import ./sharing { Need }
import ./timeline { Frame, ItemId, Length, MediaId, end_of_time, frames_after }

pub data Program {
  // A live program stays on air until its end is reported, or until it has to be cut.
  is_live: Bool = false,

  // Without one, it follows the item before it.
  fixed_start: Int? = none,

  // The fewest frames that it may be cut to, to make room for other programs. Without this, only a
  // fixed start can cut it.
  shortest: Int? = none,
}

// A trailer, an ident or anything else that may be dropped.
pub data Optional {
  // The higher number is kept longer.
  priority: u8 = 0,

  // For a trailer, the program that it's for. That needn't be in the running order yet.
  promotes: ItemId? = none,
}

pub type Role = program(Program) | optional(Optional)

// The length is in frames, and for a live program it's what's expected.
pub data Item { id: ItemId, media: MediaId, length: Int, role: Role }

// A live program's length is a guess until its end has been reported. That end is a frame on the
// clock, so a rest gets less than its length if it starts later.
pub type Ending = recorded | expected | reported(Frame)

// An item whose numbers have been checked.
pub data Entry {
  id: ItemId,
  media: MediaId,
  length: Frame,
  is_program: Bool,
  ending: Ending = :recorded,
  fixed_start: Frame? = none,
  shortest: Length? = none,
  priority: u8 = 0,
  promotes: ItemId? = none,

  // It's what is left of a program that was interrupted. A recording resumes at `first_frame`.
  is_rest: Bool = false,
  first_frame: Frame = 0,
}

pub fn check_frame(frame: Int) -> Frame fails Refusal {
  claim succeeds == (0 <= frame < end_of_time)
  claim if succeeds { result == frame }

  if not 0 <= frame < end_of_time { fail :bad_frame }
  frame
}

pub fn Entry.of(item: Item) -> Entry fails Refusal {
  claim if succeeds { is_checked(result) and is_kept_as(item, result) }

  length = Length.of(item.length) else fail :bad_length(item.id)
  var entry = Entry { id: item.id, media: item.media, length, is_program: item.role is :program(_) }

  match item.role {
    :program(program) => {
      if program.is_live { entry.ending = :expected }
      if program.fixed_start is some(start) { entry.fixed_start = check_frame(start) }
      if program.shortest is some(shortest) {
        if not 1 <= shortest <= length { fail :bad_length(item.id) }
        entry.shortest = shortest
      }
    }
    :optional(optional) => (entry.priority, entry.promotes) = (optional.priority, optional.promotes)
  }

  entry
}

pub fn Entry.check_start(self, earliest: Frame) fails Refusal {
  if @fixed_start is some(start) and start < earliest { fail :too_soon(@id) }
}

// The frame by which a rest has to be off the air. Any other program's length says that already.
pub fn Entry.until(self) -> Frame {
  if @is_rest and @ending is :reported(end) { end } else { end_of_time }
}

// It has no frames at all, since it ended before it could air, or is a rest with nothing to resume.
pub fn Entry.is_empty(self) -> Bool { @length == 0 }

// Nothing would be left of it, if it started at this frame.
pub fn Entry.is_over_by(self, frame: Int) -> Bool {
  @is_empty() or (@ending is :reported(end) and end <= frame)
}

// Returns what it asks for, once `aired` of its frames have gone out. A live program whose end
// isn't known always wants more than the notice. So the switch away from it is never given on a
// guess, and if it has to be cut, that's known in time.
pub fn Entry.need(self, aired: Frame, notice: Frame) -> Need {
  left = max(@length - aired, 0)
  is_open = @ending is :expected and not @is_empty()
  want = if is_open { max(left, frames_after(notice, 1)) } else { left }

  // A live program can't be shown another day, so it's cut and not left out, unless it has a limit.
  takes_any_room = @ending is not :recorded and @shortest is none

  Need {
    is_program: @is_program,
    want,
    least: if @shortest is some(shortest) { min(max(shortest - aired, 0), want) } else { want },
    must_air: aired > 0 or @is_rest or @fixed_start is not none or takes_any_room,
    priority: @priority,
  }
}

// Returns a rest of this program that has nothing to resume. It's live if the program is.
pub fn Entry.empty_rest(self, id: ItemId) -> Entry {
  ending: Ending = if @ending is :recorded { :recorded } else { :expected }
  Entry { id, media: @media, length: 0, is_program: true, ending, is_rest: true }
}

// Returns what's left of this program once `aired` of its frames have gone out, unless it's over.
pub fn Entry.rest(self, id: ItemId, aired: Frame) -> Entry? {
  proved require is_checked(self)

  // A live program with no reported end isn't over, however far it has overrun.
  left = if @ending is :expected { max(@length - aired, 1) } else { @length - aired }
  if left <= 0 { return none }

  Entry {
    ..@empty_rest(id),
    length: left,
    ending: @ending,
    shortest: if @shortest is some(shortest) { max(shortest - aired, 1) } else { none },
    first_frame: if @ending is :recorded { @first_frame + aired } else { 0 },
  }
}

pub spec fn is_checked(entry: Entry) -> Bool {
  (if entry.is_program { entry.promotes is none })
    and (if entry.ending is :recorded { entry.first_frame + entry.length <= end_of_time })
    and if entry.fixed_start is some(start) { entry.is_program and start < end_of_time }
}

// Only a rest can wait with an end that has yet to come.
pub spec fn can_wait(entry: Entry) -> Bool {
  entry.is_rest or entry.ending is not :reported(_) or entry.length == 0
}

pub spec fn is_kept_as(item: Item, entry: Entry) -> Bool {
  (entry.id, entry.media) == (item.id, item.media)
    and entry.length == item.length
    and not entry.is_rest
    and entry.first_frame == 0
    and match item.role {
      :program(program) => entry.is_program
        and entry.ending == (if program.is_live { Ending.expected } else { :recorded })
        and entry.fixed_start == program.fixed_start
        and entry.shortest == program.shortest
      :optional(optional) => not entry.is_program
        and entry.ending is :recorded
        and entry.fixed_start is none
        and entry.shortest is none
        and entry.priority == optional.priority
        and entry.promotes == optional.promotes
    }
}
