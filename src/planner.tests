import random
import ./gaps/fillers
import ./timeline { ItemId }

fn program(id: ItemId, want: Frame, least: Frame, ready: Frame = 0) -> Request {
  Request { source: :item(id), need: Need { is_program: true, want, least }, ready }
}

fn optional(id: ItemId, want: Frame, ready: Frame = 0) -> Request {
  Request { source: :item(id), need: Need { is_program: false, want, least: want }, ready }
}

fn fixed(id: ItemId, start: Frame, want: Frame) -> Request {
  need = Need { is_program: true, want, least: want, must_air: true }
  Request { source: :item(id), need, fixed_start: start }
}

// Returns the frame at which each source starts.
fn starts(situation: Situation) -> List<(Frame, Source)> {
  plan(situation).timeline.slots.map(slot => (slot.start, slot.source))
}

expect starts(Situation { now: 7, requests: [] }) == [(7, :holding)]

test "items follow each other, and the holding picture waits for a fixed start" {
  requests: List<Request> = [program(1, 40, 40), optional(2, 10), fixed(3, 100, 20), optional(4, 5)]
  expect starts(Situation { now: 0, requests }) == [
    (0, :item(1)),
    (40, :item(2)),
    (50, :holding),
    (100, :item(3)),
    (120, :item(4)),
    (125, :holding),
  ]
}

test "a fixed start cuts the one before it, and is met even if it isn't ready" {
  requests: List<Request> = [fixed(1, 0, 500), Request { ..fixed(2, 100, 20), ready: 101 }]
  expect starts(Situation { now: 0, requests }) == [(0, :item(1)), (100, :item(2)), (120, :holding)]
}

test "the wait for a program is taken from the optional items after it" {
  requests: List<Request> = [program(1, 90, 50, ready: 5), optional(2, 10), fixed(3, 100, 20)]
  expect starts(Situation { now: 0, requests })
    == [(0, :holding), (5, :item(1)), (95, :holding), (100, :item(3)), (120, :holding)]
}

test "a program that no longer fits once it's ready gives its time to the next" {
  requests: List<Request> = [program(1, 98, 98, ready: 5), program(2, 100, 2), fixed(3, 100, 20)]
  expect starts(Situation { now: 0, requests }) == [(0, :item(2)), (100, :item(3)), (120, :holding)]
}

test "a program comes back if the one that crowded it out can't be ready" {
  requests: List<Request> = [program(1, 98, 98, ready: 5), program(2, 50, 50), fixed(3, 100, 20)]
  expect starts(Situation { now: 0, requests })
    == [(0, :item(2)), (50, :holding), (100, :item(3)), (120, :holding)]
}

test "no optional item stays beside a program that's cut or left out for not being ready" {
  (least, source) = each((90, Source.item(2)), (96, Source.holding))
  requests: List<Request> = [
    optional(1, 2),
    program(2, 96, least, ready: 5),
    optional(3, 2),
    fixed(4, 100, 20),
  ]
  sources = starts(Situation { now: 0, requests }).map(start => start.1)
  expect Set.of(sources) == Set.of([Source.holding, source, :item(4)])
}

test "an optional item is only waited for if the holding picture is up already" {
  requests: List<Request> = [optional(1, 10, ready: 5), program(2, 20, 20)]
  expect starts(Situation { now: 0, requests }) == [(0, :item(2)), (20, :holding)]
  expect starts(Situation { now: 0, requests, holding_from: 0 })
    == [(0, :holding), (5, :item(1)), (15, :item(2)), (35, :holding)]
}

// This runs out of time if the block is shared out again for each item that's dropped.
test "a long run of optional items that aren't ready is dropped in one step" {
  set_time_limit(20s)
  trailers = List.filled_by(50_000, id => optional(id, 10, ready: 5))
  expect starts(Situation { now: 0, requests: trailers + [program(-1, 20, 20)] })
    == [(0, :item(-1)), (20, :holding)]
}

test "fillers come after a block's items, and not after the last one" {
  filler = fillers.Filler { media: 9, length: 500, shortest: 1 }
  pool = Pool { offers: [fillers.Offer { filler }] }
  expect starts(Situation { now: 0, requests: [program(1, 40, 40), fixed(2, 100, 20)], pool })
    == [(0, :item(1)), (40, :filler(9)), (100, :item(2)), (120, :holding)]
}

// Returns every way to give these programs frames that they permit, between `now` and the deadline.
fn all_shares(requests: [Request], now: Int, deadline: Int) -> List<List<Int>> {
  request = requests.first() else return [[]]
  var shares = List<List<Int>>()
  for frames in 0..=request.need.want {
    end = if frames == 0 { now } else { max(now, request.ready) + frames }
    if end > deadline or (0 < frames < request.need.least and not request.need.must_air) {
      continue
    }

    for rest in all_shares(requests[1..], end, deadline) { shares.push([frames] + rest) }
  }

  shares
}

// Programs get their least in their order, and then the earlier ones are made whole first.
fn merit(requests: [Request], frames: [Int]) -> List<Int> {
  List.filled_by(frames.size, i => min(frames[i], requests[i].need.least)) + frames
}

fn check_random_programs(seed: u64) {
  var rng = random.new(seed), requests = List<Request>()
  for id in 0..1 + rng.below(4) {
    want = 1 + rng.below(6)
    is_on_air = id == 0 and rng.below(2) == 0
    least = if is_on_air { rng.below(want + 1) } else { 1 + rng.below(want) }
    requests.push(Request {
      source: :item(id),
      need: Need { is_program: true, want, least, must_air: is_on_air or rng.below(4) == 0 },
      ready: if is_on_air { 0 } else { rng.below(8) },
    })
  }

  deadline = 1 + rng.below(16)
  slots = plan(Situation { now: 0, requests: requests + [fixed(9, deadline, 1)] }).timeline.slots
  frames = requests.map(request => {
    slots.filter(slot => slot.source == request.source).sum(slot => slot.length())
  })

  expect all_shares(requests, 0, deadline).max_by(share => merit(requests, share)) == frames
}

test "programs get the best share that there is, whenever their sources are ready" {
  for seed in 0..5000 { check_random_programs(u64(seed)) }
}

fn check_random_wait(seed: u64) {
  var rng = random.new(seed), requests = List<Request>()
  for id in 0..1 + rng.below(3) {
    (want, ready) = (1 + rng.below(8), rng.below(10))
    least = 1 + rng.below(want)
    is_program = rng.below(2) == 0
    requests.push(
      if is_program { program(id, want, least, ready) } else { optional(id, want, ready) }
    )
  }

  length = 1 + rng.below(10)
  filler = fillers.Filler { media: 7, length, shortest: 1 + rng.below(length) }
  deadline = 1 + rng.below(25)
  situation = Situation {
    now: 0,
    requests: requests + [fixed(9, deadline, 1)],
    playing: Playing { filler, since: 0, planned_end: rng.below(length + 1) },
  }

  slots = plan(situation).timeline.slots
  played = if slots[0].source is :filler(_) { slots[0].end } else { 0 }
  next = slots.first_where(slot => slot.source is :item(_))?.start
  expect played <= length and (next == played or next == deadline or played == length)

  // Nor does that cost any program a frame.
  for slot in plan(Situation { ..situation, playing: none }).timeline.slots {
    if requests.any(request => request.source == slot.source and request.need.is_program) {
      expect slots.any(each => each.source == slot.source and each.length() >= slot.length())
    }
  }
}

test "the filler on air covers as much as it can of the wait for an item" {
  for seed in 0..5000 { check_random_wait(u64(seed)) }
}
