// Checks the channel's plan against what the model daemon knows.

import ./daemon { Daemon }
import /src/timeline { Slot }

// Returns the plan with each late program's wait counted as its own time.
fn plan_with_waits(daemon: Daemon) -> List<Slot> {
  var plan = daemon.channel.plan()
  for i in 1..plan.size {
    :item(id) = plan[i].source else continue
    if not daemon.is_late(id) { continue }

    start = max(daemon.fixed_starts.get(id) else panic("it's late for one"), daemon.now)
    expect plan[i - 1].source is :holding and plan[i - 1].start <= start
    (plan[i - 1].end, plan[i].start) = (start, start)
  }

  plan.filter(slot => slot.start < slot.end)
}

// A late program is switched to as soon as it's ready, and skipped only if it may be over by then.
pub fn check_late_programs(daemon: Daemon) {
  for id, start in daemon.fixed_starts {
    if not daemon.is_late(id) or daemon.failed.has(daemon.items[id].media) { continue }

    if daemon.pending is not none and daemon.on_air == :item(id) { continue }

    if daemon.prepared.get(:item(id)) is some(asked) {
      expect daemon.switches.get(asked + daemon.settings.preroll) == :item(id)
      continue
    }

    ready = daemon.now + daemon.settings.preroll
    least = daemon.program(id)?.shortest
      else if daemon.is_live(id) { none } else { some(daemon.items[id].length) }
    expect (least is some(frames) and start + frames <= ready)
      or (daemon.live_ends.get(id) is some(end) and end <= ready)
      or daemon.fixed_starts.values().any(next => start < next <= ready)
  }
}

// A waiting item is planned whole if there's time for all of its block, even after a preroll.
pub fn check_nothing_is_lost_needlessly(daemon: Daemon) {
  planned = Map.of(plan_with_waits(daemon), slot => (slot.source, slot.end - slot.start))
  prepared_by = daemon.now + daemon.settings.preroll
  var end = prepared_by + match daemon.on_air {
    :holding => 0
    :item(id) => max(daemon.frames_to_allow(id), 0)
    :filler(media) => daemon.clip(media).length
  }

  var has_loss = false, is_far = false
  for id in daemon.waiting {
    if daemon.fixed_starts.get(id) is some(start) {
      expect end > start or not has_loss
      (end, has_loss, is_far) = (max(start, prepared_by), false, start >= prepared_by)
    }

    if not daemon.can_air(id) or daemon.is_stale(id) { continue }

    // An optional item that's nearer may have been dropped for not being ready.
    is_short = (planned.get(:item(id)) else 0) < daemon.frames_left(id)
    if is_short and (is_far or daemon.program(id) is not none) { has_loss = true }
    end += daemon.frames_to_allow(id)
  }

  expect not has_loss
}

// The plan has the waiting items in their order, and none that isn't waiting or on air.
pub fn check_order_is_kept(daemon: Daemon) {
  planned = daemon.channel.plan().filter_map(slot => {
    if slot.source is :item(id) and slot.source != daemon.on_air { some(id) } else { none }
  })

  expect planned == daemon.waiting.filter(id => planned.has(id))
}

// A rest is left out only if no frame after its turn is left for it, once it's prepared. It's no
// loss if its end has come by then.
pub fn check_rests_are_planned(daemon: Daemon) {
  plan = daemon.channel.plan()
  for id in daemon.waiting {
    if not daemon.rests.has(id)
        or not daemon.can_air(id)
        or plan.any(slot => slot.source == :item(id)) {
      continue
    }

    if daemon.frames_left(id) == 0 {
      expect daemon.channel.losses().all(loss => loss.id != id)
    } else {
      (_, after) = daemon.around(id)
      expect daemon.starts_of(after).min() is some(deadline) and deadline <= daemon.turn_of(id)
    }
  }
}

// Wherever the plan has an optional item, all the programs in its block are whole.
pub fn check_optional_items_go_first(daemon: Daemon) {
  plan = plan_with_waits(daemon)
  for slot in plan {
    :item(optional) = slot.source else continue
    if daemon.program(optional) is not none { continue }

    for id in daemon.programs_beside(optional) {
      planned = plan.filter(each => each.source == :item(id)).sum(each => each.end - each.start)
      expect planned >= daemon.frames_left(id)
    }
  }
}

// A program is shortened only if programs take every frame from there up to a fixed start.
pub fn check_cuts_are_needed(daemon: Daemon) {
  plan = plan_with_waits(daemon)
  for id, _ in daemon.items {
    slot = plan.first_where(slot => slot.source == :item(id))
    if slot is none and daemon.on_air != :item(id) { continue }
    if daemon.program(id) is none or not daemon.can_air(id) { continue }

    end = slot?.end else daemon.now
    if end - (slot?.start else daemon.now) >= daemon.frames_left(id) { continue }

    expect daemon.fixed_starts.values().filter(start => start >= end).min() is some(deadline)
      and plan.all(each => each.source is :item(_) or each.end <= end or each.start >= deadline)
  }
}

// Before a fixed start, a new plan has no holding picture in which a filler could be played.
pub fn check_holding_is_last_resort(daemon: Daemon) {
  plan = daemon.channel.plan()
  starts = daemon.fixed_starts.values().filter(start => start > daemon.now).sorted()
  for n, deadline in starts {
    opening = if n == 0 { daemon.now } else { starts[n - 1] }
    if opening > daemon.now + daemon.settings.horizon { break }

    block = plan.filter(slot => slot.end > opening and slot.start < deadline)
    gap = block[(block.find_last_where(slot => slot.source is :item(_)) else -1) + 1..]
    for hold in gap.filter(slot => slot.source is :holding) {
      // Nor does the filler on air stop short, if there's still time to prepare what follows it,
      // unless that's for the sake of a repeat.
      played = gap.map(slot => slot.source).filter(source => source is :filler(_))
      is_on_air = gap[0].start == daemon.now and not daemon.switches.has(daemon.now)
      if gap[0].source is :filler(media) and is_on_air and Set.of(played).size == played.size {
        is_free = gap[0].end >= daemon.now + daemon.settings.preroll or gap[0].end == hold.start
        expect gap[0].end == daemon.since + daemon.clip(media).length or not is_free
      }

      earlier = plan.filter(slot => slot.end <= hold.start)
      for clip in daemon.fillers {
        if daemon.must_leave(clip.media) or daemon.is_stale_before(clip, deadline) { continue }

        from = max(max(hold.start, opening), daemon.filler_ready(clip.media, earlier))
        expect from + (clip.shortest else clip.length) > min(hold.end, deadline)
      }
    }
  }
}

// A new plan has no holding picture that a dropped optional item could replace once it's prepared,
// unless a filler comes first or a program beside it isn't whole.
pub fn check_optional_items_beat_holding(daemon: Daemon) {
  plan = plan_with_waits(daemon)
  planned = Map.of(plan, slot => (slot.source, slot.end - slot.start))
  for id in daemon.waiting {
    if daemon.program(id) is not none
        or planned.has(:item(id))
        or not daemon.can_air(id)
        or daemon.is_stale(id) {
      continue
    }

    programs = daemon.programs_beside(id)
    if programs.any(each => (planned.get(:item(each)) else 0) < daemon.frames_to_allow(each)) {
      continue
    }

    (before, after) = daemon.around(id)
    opening = daemon.starts_of(before).max() else 0
    deadline = daemon.starts_of(after).min()
    earlier = plan.last_where(slot => slot.source is :item(other) and not after.has(other))
    turn = max(max(daemon.now, opening), earlier?.end else 0)

    if plan.first_where(slot => slot.end > turn) is some(slot) and slot.source is :holding {
      expect max(turn, daemon.now + daemon.settings.preroll) + daemon.items[id].length
        > min(slot.end, deadline else slot.end)
    }
  }
}

// Returns the frames that are planned for items and fillers before each fixed start, and the
// repeats among those fillers as a negative number.
pub fn gap_scores(daemon: Daemon) -> List<(Int, Int)> {
  plan = daemon.channel.plan()
  var from = daemon.now, seen = daemon.aired_in_gap
  daemon.fixed_starts.values().filter(start => start >= daemon.now).sorted().map(deadline => {
    var covered = 0, repeats = 0
    for slot in plan.filter(slot => from <= slot.start < deadline and slot.source is not :holding) {
      covered += slot.length()
      if slot.source is :item(_) { seen.clear() }
      if seen.has(slot.source) and (slot.start, slot.source) != (daemon.now, daemon.on_air) {
        repeats += 1
      }

      seen.add(slot.source)
    }

    (from, seen) = (deadline, Set())
    (covered, -repeats)
  })
}
