// Lays the running order out in time. A *block* is the items from one fixed start up to the next,
// and each block is planned by itself.

must only panic explicitly

import ./gaps { Filling }
import ./gaps/keeping { Fit, LastPlan }
import ./gaps/opening { Playing }
import ./gaps/pool { Pool }
import ./rotation { Turns }
import ./sharing { Need }
import ./timeline { Frame, MediaId, Slot, Source, Timeline, end_of_time, frames_after, keeps }

// An item that wants air time, or what's left of the one that's on air.
pub data Request {
  source: Source,
  need: Need,
  fixed_start: Frame? = none,

  // The first frame at which the daemon could switch to it.
  ready: Frame = 0,

  // A rest's reported end. It stops there, and wants no more, however late it starts.
  until: Frame = end_of_time,
}

// Returns the same request, asking for no time.
pub fn Request.withdrawn(self) -> Request { Request { ..self, need: sharing.nothing } }

// Returns the frame at which it can start, if its turn comes at this one.
fn Request.start_from(self, turn: Frame) -> Frame {
  if @fixed_start is none { max(turn, @ready) } else { turn }
}

// A fixed start never waits for its source.
fn Request.need_before(self, deadline: Frame) -> Need {
  Need { ..@need, room: if @fixed_start is none { max(deadline - @ready, 0) } else { deadline } }
}

// The slot has all that it wants, or is empty because its turn comes after its end.
fn Request.is_whole_in(self, slot: Slot) -> Bool {
  reached = if slot.length() > 0 { slot.end } else { max(slot.end, @ready) }
  slot.length() == @need.want or (@until < end_of_time and @until <= reached)
}

pub data Situation {
  now: Frame,
  requests: List<Request>,
  pool: Pool = Pool {},
  playing: Playing? = none,

  // The frame by which each filler that's a trailer has to be over.
  expiries: Map<MediaId, Frame> = Map(),

  // The fillers that have aired in the gap that's open now, and the last plan's fit for each gap.
  turns: Turns = Turns(),
  last_fits: List<Frozen<Fit>> = [],

  // The second request has been taken to air, and this is its fixed start.
  take_at: Frame? = none,

  // Fillers are chosen only for the blocks that begin by this frame.
  horizon: Frame = end_of_time,

  // The holding picture comes up at this frame anyway, so optional items are waited for from then.
  holding_from: Frame = end_of_time,
}

pub spec fn Situation.playing_source(self) -> Source? {
  @playing.map(playing => Source.filler(playing.filler.media))
}

// Returns the first request's slot up to the take, if it wants all of that time.
pub spec fn Situation.slot_until_take(self) -> Slot? {
  at = try @take_at
  first = try @requests.first()
  if @now < at <= min(@now + first.need.want, first.until) {
    Slot { start: @now, end: at, source: first.source }
  } else {
    none
  }
}

// The fixed starts are in order and still to come, and each of them is asked for as one that must
// air.
pub spec fn is_plannable(requests: [Request], now: Int) -> Bool {
  every i, request in requests {
    if request.fixed_start is some(start) {
      now <= start < end_of_time
        and (request.need.want == 0 or sharing.insists(request.need))
        and every j in 0..i {
          if requests[j].fixed_start is some(earlier) { earlier < start }
        }
    }
  }
}

// No two are for the same source, and only items want time.
pub spec fn are_for_items(requests: [Request]) -> Bool {
  every i, request in requests {
    (request.source is :item(_) or request.need.want == 0)
      and every j in 0..i { requests[j].source != request.source }
  }
}

pub data Plan {
  timeline: Timeline,

  // A very long gap isn't filled to its end, and has to be planned again by this frame.
  refill_by: Frame,
  fits: List<Frozen<Fit>>,
}

// Returns the source of every frame from now on.
pub fn plan(situation: Situation) -> Plan {
  proved require is_plannable(situation.requests, situation.now)
  proved require are_for_items(situation.requests)
  proved require if situation.take_at is some(at) {
    situation.requests.size > 1
      and can_start_at_once(situation.requests)
      and situation.requests[1].fixed_start == at
      and (situation.playing is none or situation.requests[0].need.want == 0)
  }

  claim result.timeline.start == situation.now and result.timeline.end == end_of_time
  claim follows(result.timeline.slots, situation.requests, situation.requests.size)
  claim every request in situation.requests { is_met(request, result.timeline.slots) }
  claim puts_programs_first(result.timeline.slots, situation.requests, situation.now)

  spec on_air = situation.playing_source()
  claim fills_last(result.timeline.slots, situation.requests, on_air, end_of_time)
  claim has_nothing_expired(result.timeline.slots, situation.requests, on_air, situation.expiries)

  // An item that's on air isn't left and then come back to.
  claim if situation.playing is none and can_start_at_once(situation.requests) {
    is_first_or_never(result.timeline.slots, situation.requests)
  }

  // What's on air plays up to a take, if it lasts that long.
  spec kept = situation.slot_until_take()
  claim if kept is some(slot) { result.timeline.slots.first() == slot }

  requests = situation.requests[..]
  var timeline = Timeline(situation.now), first: Size = 0
  last_plan = LastPlan(situation.now, situation.last_fits)
  var filling = Filling(situation.pool, situation.expiries, situation.turns, last_plan)
  if situation.take_at is some(at) {
    wait_for_take(requests[0], situation.playing, at, edit filling, edit timeline)
    first = 1
  } else if situation.playing is some(playing) {
    first = play_on(playing, requests, situation.holding_from, edit filling, edit timeline)
  }

  var is_near = true
  for i in first..requests.size {
    // The requests before `first` have been placed, and the timeline ends where the next block
    // begins.
    invariant follows(timeline.slots, requests, first)
      and is_block(requests, first, i, timeline.end)

    invariant every j in i..requests.size {
      if requests[j].fixed_start is some(start) { timeline.end <= start }
    }

    invariant timeline.start == situation.now
      and puts_programs_first(timeline.slots, requests, situation.now)
    invariant every j in 0..first { is_met(requests[j], timeline.slots) }
    invariant fills_last(timeline.slots, requests, on_air, timeline.end)

    // Every gap is held to the same expiries.
    invariant identical(filling.expiries, situation.expiries)
      and has_nothing_expired(timeline.slots, requests, on_air, situation.expiries)

    invariant if situation.playing is none and can_start_at_once(requests) {
      is_first_or_never(timeline.slots, requests) and (first > 0 or timeline.slots.is_empty())
    }

    deadline = requests[i].fixed_start else continue
    place_block(edit timeline, requests, first, i, deadline, situation.holding_from)
    if is_near { filling.fill(edit timeline, deadline) } else { timeline.hold_until(deadline) }
    (first, is_near) = (i, deadline <= situation.horizon)
  }

  // After the last item there's no start to meet, and so no gap for fillers.
  place_block(edit timeline, requests, first, requests.size, end_of_time, situation.holding_from)
  timeline.hold_until(end_of_time)
  Plan { timeline, refill_by: filling.refill_by, fits: filling.fits }
}

// Begins the timeline with what's on air, which plays for as long as it can until the take. Nothing
// else is started in the wait.
fn wait_for_take(
  on_air: Request,
  playing: Playing?,
  take_at: Frame,
  edit filling: Filling,
  edit timeline: Timeline,
) {
  proved require timeline.slots.is_empty() and timeline.end <= take_at

  if playing is some(filler) {
    filling.play_until(filler, edit timeline, filler.last_end().clamp(timeline.end, take_at))
  } else {
    end = min(timeline.end + on_air.need.want, min(on_air.until, take_at))
    if end > timeline.end { timeline.add(on_air.source, end) }
  }

  timeline.hold_until(take_at)
}

// Begins the timeline with what's left of the filler that's on air. It gives up only the frames
// that programs will use, so it isn't cut for one that's left out. If no item can follow it, it
// opens the gap, which is filled too, and the first block's requests are all dropped. Returns how
// many were.
fn play_on(
  playing: Playing,
  requests: [Request],
  holding_from: Frame,
  edit filling: Filling,
  edit timeline: Timeline,
) -> Size {
  proved require is_plannable(requests, timeline.end) and timeline.slots.is_empty()
  claim timeline.start == old timeline.start and is_plannable(requests, timeline.end)
  claim gaps.is_opened_by(playing, timeline.slots, filling.expiries)
    and identical(filling.expiries, old filling.expiries)
  claim playing.is_all_of(timeline.slots) or requests.get(result)?.fixed_start == timeline.end
  claim result == 0 or (result < requests.size and requests[result].fixed_start is not none)
  claim every j in 0..result { requests[j].fixed_start is none }

  now = timeline.end
  count = requests.find_where(request => request.fixed_start is not none) else requests.size
  block = requests[..count]
  deadline: Frame = requests.get(count)?.fixed_start else end_of_time

  programs = fit(block, now, deadline, holding_from, with_optional_items: false)
  var taken: Frame = 0
  for i, slot in programs {
    invariant now + taken <= if i == 0 { now } else { programs[i - 1].end }

    taken += slot.length()
  }

  var end: Frame = playing.wanted_end().clamp(now, deadline - taken)

  // If what follows isn't ready by then, the filler covers as much of the wait as it can.
  follower = lay_out(block, end, deadline, holding_from: now).first_where(slot => slot.length() > 0)
  if follower is some(slot) { end = max(end, min(slot.start, playing.last_end())) }

  is_gap = deadline < end_of_time
    and lay_out(block, end, deadline, holding_from).all(slot => slot.length() == 0)

  if is_gap {
    filling.fill_after(playing, edit timeline, deadline)
    count
  } else {
    filling.play_until(playing, edit timeline, end)
    0
  }
}

// Places the requests from `first` up to `after` that fit before the deadline, one after the other.
fn place_block(
  edit timeline: Timeline,
  requests: [Request],
  first: Size,
  after: Size,
  deadline: Frame,
  holding_from: Frame,
) {
  proved require is_block(requests, first, after, timeline.end) and timeline.end <= deadline
  proved require first == after
    or requests[first].fixed_start is none
    or (timeline.end < deadline
      and (requests[first].need.want == 0 or sharing.insists(requests[first].need)))
  proved require are_for_items(requests) and follows(timeline.slots, requests, first)
  proved require every j, request in requests {
    if request.fixed_start is some(start) {
      if j < after { start <= timeline.end } else { deadline <= start }
    }
  }

  proved require first == 0 or (first < requests.size and requests[first].fixed_start is not none)
  proved require after == requests.size or requests[after].fixed_start is not none
  proved require first == after
    or has_no_turn_before(timeline.slots, requests, timeline.start, first, timeline.end)
  proved require puts_programs_first(timeline.slots, requests, timeline.start)
  claim puts_programs_first(timeline.slots, requests, timeline.start)

  spec is_first_settled = is_first_or_never(old timeline.slots, requests)
    and (first > 0 or ((old timeline.slots).is_empty() and can_start_at_once(requests)))

  claim adds_items_from(old timeline.slots, timeline.slots, old timeline.end)
  claim if is_first_settled { is_first_or_never(timeline.slots, requests) }
  claim timeline.start == old timeline.start and timeline.end <= deadline
  claim follows(timeline.slots, requests, after) and keeps(old timeline.slots, timeline.slots)
  claim every j in first..after { is_met(requests[j], timeline.slots) }

  slots = lay_out(requests[first..after], timeline.end, deadline, holding_from)
  for i, slot in slots {
    invariant timeline.end <= if i == 0 { old timeline.end } else { slots[i - 1].end }
    invariant follows(timeline.slots, requests, first + i)
      and keeps(old timeline.slots, timeline.slots)
    invariant adds_just(old timeline.slots, timeline.slots, slots, i)

    if slot.length() == 0 { continue }

    timeline.hold_until(slot.start)
    timeline.add(slot.source, slot.end)
  }

  proof block_puts_programs_first(
    old timeline.slots,
    timeline.slots,
    requests,
    first,
    slots,
    timeline.start,
    old timeline.end,
  )
}

// Returns a slot for each of a block's requests, which is empty for one that's dropped.
fn lay_out(block: [Request], start: Frame, deadline: Frame, holding_from: Frame) -> List<Slot> {
  proved require can_open(block, start, deadline)
  claim is_layout(block, result, start, deadline) and drops_in_turn(result, start)

  // Optional items go before any program is cut, even by the wait for its source.
  claim has_whole_programs(block, result) or has_only_programs(block, result)

  slots = fit(block, start, deadline, holding_from, with_optional_items: true)
  for i, request in block {
    if request.need.is_program and not request.is_whole_in(slots[i]) {
      return fit(block, start, deadline, holding_from, with_optional_items: false)
    }
  }

  slots
}

// Shares out the time, and shares it again wherever a source isn't ready for its turn.
fn fit(
  block: [Request],
  start: Frame,
  deadline: Frame,
  holding_from: Frame,
  with_optional_items: Bool,
) -> List<Slot> {
  proved require can_open(block, start, deadline)
  claim is_layout(block, result, start, deadline) and drops_in_turn(result, start)
  claim with_optional_items or has_only_programs(block, result)

  needs = needs_of(block, start, deadline).map(need => {
    if with_optional_items or need.is_program { need } else { sharing.nothing }
  })

  var frames = sharing.share(needs, deadline - start), slots = List<Slot>(), next = start
  for i, request in block {
    invariant is_within_wants(block, frames) and next + frames[i..].sum() <= deadline
    invariant slots.size == i and is_layout(block[..i], slots, start, next) and start <= next
    invariant drops_in_turn(slots, start) and is_turn(slots, start, i, next)
    invariant with_optional_items or every j, each in block {
      each.need.is_program or if j < i { slots[j].length() == 0 } else { frames[j] == 0 }
    }

    invariant if i == 0 and block.size > 0 {
      next == start and (not block[0].is_due() or frames[0] > 0)
    }

    // A fixed start never waits, and an optional item isn't worth putting up the holding picture.
    if frames[i] > 0 and request.ready > next and request.fixed_start is none {
      may_wait = request.need.is_program or next >= holding_from
      after_wait = share_again(needs, i, max(deadline - request.ready, 0))
      if may_wait and after_wait[i] > 0 {
        (frames, next) = (after_wait, request.ready)
      } else {
        // If it can't be waited for, nor can the optional items after it that aren't ready either.
        later = block[i + 1..]
        skipped = later.find_where(each => may_wait or each.need.is_program or each.ready <= next)
        frames = share_again(needs, i + 1 + (skipped else later.size), deadline - next)
      }
    }

    end = min(next + frames[i], max(next, request.until))
    slots.push(Slot { start: next, end, source: request.source })
    next = end
  }

  slots
}

// Returns what each of a block's requests asks for. One with a reported end asks for the time from
// the end of the programs before it.
pub fn needs_of(block: [Request], start: Frame, deadline: Frame) -> List<Need> {
  proved require start <= deadline
  claim are_needs_of(result, block, start, deadline)

  var needs = List<Need>()
  for request in block {
    var need = request.need_before(deadline)
    if request.until < end_of_time and need.want > 0 {
      frames = sharing.share(
        needs.map(each => if each.is_program { each } else { sharing.nothing }),
        deadline - start,
      )
      var turn = start
      for j, given in frames {
        if given > 0 { turn = frames_after(block[j].start_from(turn), given) }
      }

      want = min(need.want, max(request.until - request.start_from(turn), 0))
      need = Need { ..need, want, least: min(need.least, want) }

      // It would take up any time before its end that the earlier programs gave to later ones.
      if need.least == want { limit_cuts(edit needs, frames, max(turn - request.until, 0)) }
    }

    needs.push(need)
  }

  needs
}

// Lets these needs be cut by no more than `most` frames in all, the last one first.
fn limit_cuts(edit needs: List<Need>, frames: [Frame], most: Frame) {
  proved require sharing.is_permitted(needs, frames)
  claim needs.size == old needs.size and every i, need in needs {
    was = (old needs)[i]
    need.least >= was.least and was == Need { ..need, least: was.least }
  }

  var left = most
  for i in reverse 0..needs.size {
    cut = min(left, max(frames[i] - needs[i].least, 0))
    needs[i].least = max(needs[i].least, frames[i] - cut)
    left -= cut
  }
}

// Shares a new room among the items from `first` on.
fn share_again(needs: [Need], first: Size, room: Frame) -> List<Frame> {
  proved require first <= needs.size
  claim sharing.is_permitted(needs, result) and result.sum() <= room
  claim every i in 0..first { result[i] == 0 }

  remaining = List.filled_by(needs.size, i => if i >= first { needs[i] } else { sharing.nothing })
  sharing.share(remaining, room)
}

// Only the block's first request may have a fixed start, and then it has some time and insists on
// it.
spec fn can_open(block: [Request], start: Int, deadline: Int) -> Bool {
  start <= deadline and every i, request in block {
    if request.fixed_start is some(fixed) {
      i == 0
        and fixed == start
        and start < deadline
        and (request.need.want == 0 or sharing.insists(request.need))
    }
  }
}

// The slots are in order, and each is granted to its request, or is empty if that can be dropped.
spec fn is_layout(block: [Request], slots: [Slot], start: Int, deadline: Int) -> Bool {
  slots.size == block.size and every i, slot in slots {
    start <= slot.start <= slot.end <= deadline
      and (i == 0 or slots[i - 1].end <= slot.start)
      and if slot.length() > 0 {
        grants(block[i], slot) and (i > 0 or block[0].ready > start or slot.start == start)
      } else {
        not block[i].is_due()
      }
  }
}

// An empty slot is at the frame where its turn came.
spec fn drops_in_turn(slots: [Slot], start: Int) -> Bool {
  every i, slot in slots { slot.length() > 0 or is_turn(slots, start, i, slot.end) }
}

// The frame is the block's start, or the end of a slot that's played before the ith.
spec fn is_turn(slots: [Slot], start: Int, i: Int, frame: Int) -> Bool {
  frame == start or any a, slot in slots { a < i and slot.length() > 0 and slot.end == frame }
}

spec fn has_whole_programs(block: [Request], slots: [Slot]) -> Bool {
  slots.size == block.size
    and every i, request in block { not request.need.is_program or request.is_whole_in(slots[i]) }
}

spec fn has_only_programs(block: [Request], slots: [Slot]) -> Bool {
  slots.size == block.size
    and every i, request in block { request.need.is_program or slots[i].length() == 0 }
}

// The slot is one that the request could be given. It's no longer than was asked for, and it's at
// the fixed start if there is one, or else no sooner than its source is ready.
pub spec fn grants(request: Request, slot: Slot) -> Bool {
  slot.source == request.source
    and 0 < slot.end - slot.start <= request.need.want
    and slot.end <= request.until
    and if request.fixed_start is some(start) {
      slot.start == start
    } else {
      slot.start >= request.ready
    }
}

// The slot of the jth request is on the right side of every fixed start.
pub spec fn is_in_its_block(requests: [Request], j: Int, slot: Slot) -> Bool {
  every i, request in requests {
    if request.fixed_start is some(start) {
      if i <= j { start <= slot.start } else { slot.end <= start }
    }
  }
}

// No item comes between a filler and the next fixed start, unless that filler is on air already.
pub spec fn fills_last(slots: [Slot], requests: [Request], on_air: Source?, end: Int) -> Bool {
  every a, slot in slots {
    if slot.source is :filler(_) and (a > 0 or on_air != some(slot.source)) {
      any request in requests {
        request.fixed_start is some(start)
          and start <= end
          and timeline.leads_up_to(slots, a, start)
      }
    }
  }
}

// Each filler is over by its expiry, or else it's on air already and is over by the next fixed
// start.
pub spec fn has_nothing_expired(
  slots: [Slot],
  requests: [Request],
  on_air: Source?,
  expiries: Map<MediaId, Frame>,
) -> Bool {
  every a, slot in slots {
    if slot.source is :filler(media) {
      slot.end <= gaps.expiry(expiries, media)
        or (a == 0 and on_air == some(slot.source) and every request in requests {
          if request.fixed_start is some(start) { slot.end <= start }
        })
    }
  }
}

spec fn adds_items_from(before: [Slot], after: [Slot], start: Int) -> Bool {
  every i, slot in after {
    slot.source is :holding
      or (i < before.size and before[i] == slot)
      or (slot.source is :item(_) and slot.start >= start)
  }
}

// Wherever an optional item has a slot, each program in its block has all the frames that it wants.
pub spec fn puts_programs_first(slots: [Slot], requests: [Request], now: Int) -> Bool {
  every slot in slots {
    if slot.source is :item(_) {
      any j in 0..requests.size {
        requests[j].source == slot.source
          and requests[j].need.want > 0
          and (requests[j].need.is_program or has_whole_block(slots, requests, now, j))
      }
    }
  }
}

// The items that have been added are the first `count` of a block's slots, less the empty ones.
spec fn adds_just(before: [Slot], after: [Slot], block: [Slot], count: Int) -> Bool {
  count <= block.size
    and (every j in 0..count {
      block[j].length() == 0 or any slot in after { slot == block[j] }
    })
    and every b, slot in after {
      if slot.source is :item(_) {
        (b < before.size and before[b] == slot)
          or any j in 0..count { slot == block[j] and slot.length() > 0 }
      }
    }
}

proof fn block_puts_programs_first(
  before: [Slot],
  after: [Slot],
  requests: [Request],
  first: Size,
  block: [Slot],
  now: Int,
  start: Int,
) {
  spec end = first + block.size

  require end == requests.size or (end < requests.size and requests[end].fixed_start is not none)
  require first == 0 or (first < requests.size and requests[first].fixed_start is not none)
  require are_for_items(requests) and puts_programs_first(before, requests, now)
  require keeps(before, after) and adds_just(before, after, block, block.size)
  require every slot in before {
    if slot.source is :item(_) {
      any j in 0..first { requests[j].source == slot.source }
    }
  }

  require every j, slot in block { slot.length() == 0 or grants(requests[first + j], slot) }
  require has_whole_programs(requests[first..end], block)
    or has_only_programs(requests[first..end], block)

  require drops_in_turn(block, start)
  require block.size == 0 or has_no_turn_before(before, requests, now, first, start)

  claim puts_programs_first(after, requests, now)
}

pub spec fn has_whole_block(slots: [Slot], requests: [Request], now: Int, j: Int) -> Bool {
  0 <= j < requests.size and every k, request in requests {
    not request.need.is_program
      or (any i in min(j, k) + 1..max(j, k) + 1 { requests[i].fixed_start is not none })
      or timeline.gives(slots, request.source, request.need.want)
      or (request.source is :item(_)
        and request.until < end_of_time
        and timeline.never_cuts(slots, request.source, request.until)
        and (timeline.plays(slots, request.source)
          or request.until <= request.ready
          or has_no_turn_before(slots, requests, now, k, request.until)))
  }
}

// This frame has come, or the kth request is held back until then by a fixed start, by the filler
// on air or by an earlier item.
pub spec fn has_no_turn_before(
  slots: [Slot],
  requests: [Request],
  now: Int,
  k: Int,
  frame: Int,
) -> Bool {
  frame <= now
    or (any i, request in requests {
      i <= k and request.fixed_start is some(start) and frame <= start
    })
    or any b, slot in slots {
      frame <= slot.end and match slot.source {
        :holding => false
        :filler(_) => b == 0
        :item(_) => any i, request in requests { i < k and request.source == slot.source }
      }
    }
}

// The first request has no slot but the first.
pub spec fn is_first_or_never(slots: [Slot], requests: [Request]) -> Bool {
  every b in 1..slots.size {
    if slots[b].source is :item(_) {
      any j in 1..requests.size { requests[j].source == slots[b].source }
    }
  }
}

spec fn can_start_at_once(requests: [Request]) -> Bool {
  requests.size > 0 and requests[0].fixed_start is none and requests[0].ready == 0
}

// Every item in the slots is granted to one of the first `count` requests, and they keep their
// order.
pub spec fn follows(slots: [Slot], requests: [Request], count: Int) -> Bool {
  count <= requests.size and every b, slot in slots {
    if slot.source is :item(_) {
      any j in 0..count {
        grants(requests[j], slot) and is_in_its_block(requests, j, slot) and every a in 0..b {
          if slots[a].source is :item(_) {
            any i in 0..j { requests[i].source == slots[a].source }
          }
        }
      }
    }
  }
}

// If the request has a fixed start and can air, it goes on air at that very frame.
pub spec fn is_met(request: Request, slots: [Slot]) -> Bool {
  if request.fixed_start is some(start) and request.source is :item(_) and request.is_due() {
    any slot in slots { slot.start == start and slot.source == request.source }
  }
}

// Only the first of these requests may have a fixed start, and that's at `start`.
spec fn is_block(requests: [Request], first: Int, after: Int, start: Int) -> Bool {
  0 <= first <= after <= requests.size and every j in first..after {
    if requests[j].fixed_start is some(fixed) { j == first and fixed == start }
  }
}

// It has a fixed start, and something to air there.
spec fn Request.is_due(self) -> Bool {
  @fixed_start is some(start) and start < @until and @need.want > 0
}

// None asks for more than its request, or for anything if it's only ready after its end. One that
// opens the block at a fixed start still insists.
pub spec fn are_needs_of(needs: [Need], block: [Request], start: Int, deadline: Int) -> Bool {
  needs.size == block.size and every i, need in needs {
    need.want <= block[i].need.want
      and need.is_program == block[i].need.is_program
      and (need.want == 0
        or block[i].until == end_of_time
        or block[i].start_from(0) < block[i].until)
      and if i == 0 and block[0].is_due() and block[0].fixed_start == start {
        need.room == deadline and (sharing.insists(need) or not sharing.insists(block[0].need))
      }
  }
}

spec fn is_within_wants(block: [Request], frames: [Frame]) -> Bool {
  frames.size == block.size and every i, request in block { frames[i] <= request.need.want }
}
