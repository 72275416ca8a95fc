// Keeps a channel's running order, for a playout daemon that has the clock and the video equipment.
// The daemon calls `advance` as its clock runs, reports what happens, and carries out the
// instructions that each call returns. A report takes effect at the frame of the last `advance`.
//
// Each call that edits a channel claims what it does to the running order and the failed media. One
// `claim every method` would be shorter, but the C header lists that form as not proved.

must only panic explicitly

import ./src/cues { Cues, Instruction }
import ./src/edits { Change }
import ./src/items { Entry, Item, check_frame }
import ./src/refusal { Refusal }
import ./src/rotation { FillerClip, Rotation }
import ./src/rules
import ./src/schedule { Loss, Schedule, Timing }
import ./src/timeline { ItemId, Length, MediaId, Slot, end_of_time }

// These are counts of frames.
pub data Settings {
  // How long a source takes to get ready, once it's told to prepare.
  preroll: Int,

  // How far ahead switches are given. It has to be longer than the preroll, and the difference is
  // the longest that the daemon may go between calls to `advance`.
  notice: Int,

  // How far ahead fillers are chosen, which is usually an hour and can't be less than the notice.
  // The plan shows a later gap as the holding picture until its time comes nearer.
  horizon: Int,
}

pub type Channel { schedule: Schedule, cues: Cues }
  // The news is planned for its very frame. Each call's claims say what it does to fixed starts.
  claim @schedule.meets_fixed_starts()

  // The plan keeps the running order, and no item that it has yet to air is recorded as past.
  claim @schedule.follows_running_order()

  // Optional items go before any program is cut.
  claim @schedule.puts_programs_first()

  claim @schedule.plans_no_failed_item()

  // Viewers are never sent back to a live program whose reported end has come.
  claim @schedule.plans_nothing_past_its_end()

  // A program whose media came back too late isn't shown before it's ready.
  claim @schedule.waits_for_late_programs()

  // Viewers never see a trailer for a program that has already started, as an item or a filler.
  claim @schedule.airs_no_stale_trailer() and @schedule.airs_no_stale_filler()

  // A pending take is a fixed start before all the others, and keeps the other items as they are. A
  // recording that it cuts plays up to that frame, and its rest has just the frames from there on.
  claim @schedule.follows_take() and @schedule.plays_up_to_its_rest()

// Opens a channel that shows the holding picture from frame `now`. `started` has the programs that
// began before then, so that their trailers are dropped.
export fn Channel.new(settings: Settings, now: Int, started: [ItemId]) -> Channel fails Refusal {
  claim if succeeds {
    result.schedule.now() == now and every id in started { result.schedule.order.past.has(id) }
  }

  claim if succeeds { result.schedule.faults.recovered.is_empty() }

  if not 0 <= settings.preroll < settings.notice <= settings.horizon < end_of_time {
    fail :bad_settings
  }

  timing = Timing { preroll: settings.preroll, notice: settings.notice, horizon: settings.horizon }
  Channel { schedule: Schedule(timing, check_frame(now), started), cues: Cues() }
}

// Adds items to the end of the running order.
export fn Channel.append(edit self, items: [Item]) -> List<Instruction> fails Refusal {
  claim if fails { identical(self, old self) }
  claim if succeeds {
    @schedule.booked().has_appended(items, old @schedule.booked())
  }

  claim @schedule.has_no_new_take(old @schedule)
  claim identical(@schedule.faults, old @schedule.faults)

  @schedule.append(items.map(item => Entry.of(item)))
  rework(edit @schedule, edit @cues)
}

// An operator's edit to the running order. The changes are made in order, and one that's bad
// refuses them all. Fixed starts need be in order only once the last has been made.
export fn Channel.edit_order(edit self, changes: [Change]) -> List<Instruction> fails Refusal {
  claim if fails { identical(self, old self) }
  claim if succeeds {
    @schedule.booked().has_only_changes(changes, old @schedule.booked())
  }

  claim @schedule.has_no_new_take(old @schedule)
  claim identical(@schedule.faults, old @schedule.faults)

  for id in @schedule.amend(changes) { @cues.outdate(:item(id)) }
  rework(edit @schedule, edit @cues)
}

// An operator's order to put a waiting program on air as soon as it's ready, which may be at once.
// What's on air plays until then, and is cut. If the program can't go on air after all, the take
// lapses and what's on air carries on.
//
// `rest` is a new id for what's left of the program that's interrupted, which then waits directly
// after the one that's taken. Without it, the interrupted program is over.
export fn Channel.take_program(edit self, id: ItemId, rest: ItemId?) -> List<Instruction>
    fails Refusal {
  claim if fails { identical(self, old self) }
  claim if succeeds {
    @schedule.is_taken(id) and @schedule.booked().has_only_new_rest(rest, old @schedule.booked())
  }

  claim identical(@schedule.faults, old @schedule.faults)

  @schedule.take_program(id, rest, @cues)
  rework(edit @schedule, edit @cues)
}

// Replaces the clips that close the gap before a fixed start. Trailers are favored over plain
// fillers, and within each kind, the first are favored until they've aired. In a gap that needs
// repeats they all take turns. A trailer is played only before its program.
export fn Channel.set_fillers(edit self, clips: [FillerClip]) -> List<Instruction> fails Refusal {
  claim if fails { identical(self, old self) }
  claim identical(@schedule.booked(), old @schedule.booked())
  claim @schedule.has_no_new_take(old @schedule)
  claim identical(@schedule.faults, old @schedule.faults)
  claim if succeeds {
    every clip in clips { @schedule.promoted_by(clip.media) == clip.promotes }
  }

  @schedule.set_fillers(Rotation.of(clips))
  rework(edit @schedule, edit @cues)
}

// Says that every frame before `now` has aired. After a call that comes too late, the plan has run
// on regardless, and a switch may be for a frame that's past. Join that source in progress.
export fn Channel.advance(edit self, now: Int) -> List<Instruction> fails Refusal {
  claim if fails { identical(self, old self) }
  claim succeeds == (old @schedule.now() <= now < end_of_time)
  claim if succeeds { @schedule.now() == now }

  // No fixed start moves, and none is passed over before its frame has aired.
  claim if succeeds { @schedule.order.has_moved_on_until(now, old @schedule.order) }
  claim @schedule.has_no_new_take(old @schedule)
  claim identical(@schedule.faults, old @schedule.faults)

  target = check_frame(now)
  if target < @schedule.now() { fail :clock_went_back }

  @cues.pass(target)
  @schedule.advance(target, @cues)
  instruct(@schedule, edit @cues)
}

// Reports that `end` is the first frame after a live program. That can be a frame that's still to
// come, and it can be corrected until then. A program that ends before it's on air is skipped.
// If a take interrupts the program, its rest ends at the same frame.
export fn Channel.end_live(edit self, id: ItemId, end: Int) -> List<Instruction> fails Refusal {
  claim if fails { identical(self, old self) }
  claim @schedule.booked().has_only_new_length(id, old @schedule.booked())
  claim @schedule.has_no_new_take(old @schedule)
  claim identical(@schedule.faults, old @schedule.faults)

  // A waiting program loses its place only to an end that has already come. A rest is held to one
  // that hasn't, though that of a pending take is empty until it's planned.
  claim if succeeds {
    every entry in @schedule.booked().upcoming {
      if entry.id == id {
        if end <= @schedule.now() {
          entry.length == 0
        } else {
          entry.is_rest and (entry.ending == :reported(end) or (old @schedule).is_pending_rest(id))
        }
      }
    }
  }

  @schedule.end_live(id, check_frame(end))
  rework(edit @schedule, edit @cues)
}

// Reports a new guess at a live program's whole length, so that optional items can be dropped
// before they've taken its time. It also takes back an end that was reported and hasn't come yet.
export fn Channel.expect_live(edit self, id: ItemId, length: Int) -> List<Instruction>
    fails Refusal {
  claim if fails { identical(self, old self) }
  claim @schedule.booked().has_only_new_length(id, old @schedule.booked())
  claim @schedule.has_no_new_take(old @schedule)
  claim identical(@schedule.faults, old @schedule.faults)

  // The rest of a pending take has no length until it's planned, in case that take lapses.
  claim if succeeds and not (old @schedule).is_pending_rest(id) {
    every entry in @schedule.booked().upcoming {
      if entry.id == id { entry.length == length }
    }
  }

  @schedule.expect_live(id, Length.of(length) else fail :bad_length(id))
  rework(edit @schedule, edit @cues)
}

// Reports that a clip or a feed can't be played. If it's on air, that item is over. Other items and
// fillers that use it are skipped until it's restored.
export fn Channel.fail_media(edit self, media: MediaId) -> List<Instruction> {
  claim identical(@schedule.booked(), old @schedule.booked())
  claim @schedule.has_no_new_take(old @schedule)
  claim every each: MediaId {
    @schedule.faults.has_failed(each) == (each == media or (old @schedule.faults).has_failed(each))
  }

  claim identical(@schedule.faults.recovered, old @schedule.faults.recovered)

  @schedule.fail_media(media)
  rework(edit @schedule, edit @cues)
}

// Reports that failed media works again, for the items whose turn is still to come. A program that
// can't be ready by its fixed start is switched to once it is, and the daemon joins it in progress.
// This is never refused. Its type is kept for the daemons that were written when it could be.
export fn Channel.restore_media(edit self, media: MediaId) -> List<Instruction> fails Refusal {
  claim succeeds
  claim identical(@schedule.booked(), old @schedule.booked())
  claim @schedule.has_no_new_take(old @schedule)
  claim every each: MediaId {
    @schedule.faults.has_failed(each) == (each != media and (old @schedule.faults).has_failed(each))
  }

  // A program can only be late because its media had failed, and by no more than the preroll.
  claim every each: MediaId {
    @schedule.faults.recovered.get(each)
      == if each == media and (old @schedule.faults).has_failed(media) {
        some(min(@schedule.now() + @schedule.timing.preroll, end_of_time))
      } else {
        (old @schedule.faults).recovered.get(each)
      }
  }

  @schedule.restore_media(media)
  rework(edit @schedule, edit @cues)
}

// An operator's order to start a program at this frame, or with none, to let it follow the item
// before it. The program keeps its place in the running order.
export fn Channel.set_fixed_start(edit self, id: ItemId, start: Int?) -> List<Instruction>
    fails Refusal {
  claim if fails { identical(self, old self) }
  claim if succeeds {
    @schedule.booked().has_only_new_start(id, start, old @schedule.booked())
  }

  claim @schedule.has_no_new_take(old @schedule)
  claim identical(@schedule.faults, old @schedule.faults)

  @schedule.set_fixed_start(id, if start is some(frame) { check_frame(frame) } else { none })
  rework(edit @schedule, edit @cues)
}

// Returns the source of every frame from now up to `end_of_time`.
export fn Channel.plan(self) -> List<Slot> {
  claim timeline.tiles(result, @schedule.now(), end_of_time)
  claim rules.meets_fixed_starts(result, @schedule.order, @schedule.faults)

  // It differs from the schedule's own plan only by the wait for a late program, so that program
  // ends where it would have, and nothing else moves.
  claim @schedule.is_shown_as(result, @schedule.plan.slots.size)
  claim @schedule.shows_items_when_ready(result)

  @schedule.shown_until(end_of_time).slots
}

// If the item is the rest of a recording, returns the frame at which to cue it, counting from that
// recording's frame 0. Ask whenever you're told to prepare it, since it's prepared again if that
// frame changes. For any other item, this is none.
export fn Channel.resume_frame(self, id: ItemId) -> Int? {
  claim every entry in @schedule.order.upcoming {
    if entry.id == id and entry.is_rest and entry.ending is :recorded and entry.length > 0 {
      result == entry.first_frame
    }
  }

  @schedule.resume_frame(id)
}

// Returns the items that the plan drops or shortens, for an operator to see before it happens.
export fn Channel.losses(self) -> List<Loss> { @schedule.losses(@cues) }

fn rework(edit schedule: Schedule, edit cues: Cues) -> List<Instruction> {
  schedule.review_take(edit cues)
  schedule.replan(cues)
  instruct(schedule, edit cues)
}

fn instruct(schedule: Schedule, edit cues: Cues) -> List<Instruction> {
  proved require schedule.follows_running_order()

  instructions = cues.update(schedule.switches(), schedule.standbys(cues), schedule.prepared_by())

  // A switch that's given late is made at once.
  cues.pass(schedule.now())
  instructions
}
