// Makes the model daemon's switches, and checks each frame that viewers would have seen.

import ./daemon { Cue, Daemon, Take }
import /src/timeline { Source }

pub fn air_one_frame(edit daemon: Daemon) {
  if daemon.fixed_starts.values().has(daemon.now) { daemon.aired_in_gap.clear() }
  if daemon.on_air is :item(id) and daemon.is_skipped(id) {
    daemon.put_on_air(:holding, daemon.now)
  }

  if daemon.switches.swap_remove(daemon.now) is some(source) { switch_to(edit daemon, source) }
  expect daemon.pending?.at != daemon.now

  for id in daemon.fixed_starts.filter_map((id, start) => if start == daemon.now {
    some(id)
  } else {
    none
  }) {
    if daemon.can_air(id) and daemon.is_late(id) {
      expect daemon.on_air is :holding
      (daemon.on_air, daemon.since, daemon.is_held) = (:item(id), daemon.now, true)
      daemon.started.push(id)
    }

    if daemon.can_air(id) {
      expect daemon.on_air == :item(id) and daemon.since == daemon.now
    }

    daemon.pass(id)
  }

  match daemon.on_air {
    :holding => {}
    :filler(media) => {
      expect not daemon.failed.has(media)
      expect daemon.now - daemon.since < daemon.clip(media).length
      if daemon.clip(media).promotes is some(program) { expect daemon.is_still_to_come(program) }
    }
    :item(id) => {
      expect daemon.can_air(id)
      expect daemon.is_live(id) or daemon.now - daemon.since < daemon.items[id].length
      if daemon.program(id) is none and daemon.pending is none { check_frame_is_spare(daemon, id) }
      if daemon.items[id].role is :optional(optional) and optional.promotes is some(program) {
        expect not daemon.started.has(program) and not daemon.has_ended(program)
        expect not daemon.removed.has(program) and not daemon.rests.has(program)
      }
    }
  }

  daemon.now += 1
}

fn switch_to(edit daemon: Daemon, source: Source) {
  if source is :holding {
    expect daemon.picture() is not :holding or daemon.now == 0
  } else {
    expect daemon.prepared.swap_remove(source) is some(asked)
      and daemon.now - asked >= daemon.settings.preroll
  }

  if source is :item(id) {
    expect daemon.cues.get(id)
      == Cue { media: daemon.items[id].media, frame: daemon.rests.get(id) else 0 }
  }

  if daemon.pending is some(pending) and source != daemon.on_air {
    switch_for_take(edit daemon, pending, source)
    return
  }

  if daemon.is_held {
    expect source == daemon.on_air
    daemon.is_held = false
    return
  }

  if daemon.on_air is :item(id) { check_cut(daemon, id, daemon.now - daemon.since) }
  if daemon.on_air is :filler(media) { check_filler_cut(daemon, media, source) }

  if source is :item(id) {
    expect daemon.is_waiting(id)
    expect (daemon.fixed_starts.get(id) else daemon.now) == daemon.now
    daemon.started.push(id)
    daemon.pass(id)
  }

  if source is :filler(media) {
    expect daemon.fillers.any(clip => clip.media == media)
    if daemon.filler_ends.get(media) is some(end) {
      expect daemon.now - end >= daemon.settings.notice
    }

    later = daemon.waiting.find_where(
      id => daemon.fixed_starts.get(id) is some(start) and start > daemon.now
    )
    daemon.waiting.remove_range(0, later else daemon.waiting.size)
  }

  daemon.put_on_air(source, daemon.now)
}

// Until the take, what's on air leaves only when it has run out, and only for the holding picture.
fn switch_for_take(edit daemon: Daemon, pending: Take, source: Source) {
  if daemon.now < pending.at {
    expect source is :holding and match daemon.on_air {
      :holding => true
      :item(id) => not daemon.can_air(id) or daemon.frames_left(id) == 0 or daemon.is_stale(id)
      :filler(media) =>
        daemon.must_leave(media) or daemon.now - daemon.since == daemon.clip(media).length
    }
  } else {
    expect source == :item(pending.id)
    daemon.pending = none
    daemon.started.push(pending.id)
    daemon.waiting.retain(id => id != pending.id)
  }

  daemon.put_on_air(source, daemon.now)
  daemon.review_take()
}

// A program comes off air early only for a fixed start, or as far as it permits.
fn check_cut(daemon: Daemon, id: Int, aired: Int) {
  program = daemon.program(id) else return
  is_whole = not program.is_live and aired == daemon.items[id].length
  is_permitted = program.shortest is some(shortest) and aired >= shortest
  expect is_whole
    or is_permitted
    or not daemon.can_air(id)
    or daemon.fixed_starts.values().has(daemon.now)
}

// A filler airs for less than its shortest only if it has failed or gone stale, for a fixed start,
// or for programs that need all the time up to one.
fn check_filler_cut(daemon: Daemon, media: Int, next: Source) {
  clip = daemon.clip(media)
  if daemon.now - daemon.since >= (clip.shortest else clip.length) { return }
  if daemon.must_leave(media) or daemon.fixed_starts.values().has(daemon.now) { return }

  programs = if next is :item(id) { daemon.programs_beside(id) } else { [] }
  needed = programs.sum(id => daemon.frames_to_allow(id))
  expect daemon.next_fixed_start() is some(deadline) and daemon.now + needed >= deadline
}

// A frame goes to an optional item only if the programs after it can all air whole without it.
fn check_frame_is_spare(daemon: Daemon, optional: Int) {
  deadline = daemon.next_fixed_start() else return
  expect daemon.now + daemon.programs_beside(optional).sum(id => daemon.frames_left(id)) < deadline
}
