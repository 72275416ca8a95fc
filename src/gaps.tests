import random
import ./gaps/fillers { Filler, Offer }
import ./gaps/search
import ./timeline { Length, Source }

fn offer(media: MediaId, length: Length, ready: Frame = 0) -> Offer {
  Offer { filler: Filler { media, length, shortest: length }, ready }
}

fn trailer(media: MediaId, length: Length) -> Offer {
  Offer { filler: Filler { media, length, shortest: length, is_trailer: true } }
}

// Fills a gap from `start`, which a filler on air may open, and returns its slots.
fn Filling.slots(edit self, start: Frame, deadline: Frame, playing: Playing? = none) -> List<Slot> {
  var timeline = Timeline(start)
  if playing is some(on_air) {
    @fill_after(on_air, edit timeline, deadline)
  } else {
    @fill(edit timeline, deadline)
  }

  timeline.slots
}

// Returns the frame at which each source starts.
fn starts(slots: [Slot]) -> List<(Frame, Source)> { slots.map(slot => (slot.start, slot.source)) }

test "the holding picture covers only what the fillers can't" {
  var filling = Filling(Pool { offers: [offer(1, 30), offer(2, 45), offer(3, 20)] })
  expect starts(filling.slots(0, 65)) == [(0, :filler(2)), (45, :filler(3))]
  expect starts(filling.slots(100, 131)) == [(100, :filler(1)), (130, :holding)]
}

test "gaps take the fillers in turn, and a filler pauses before it's used again" {
  var filling = Filling(Pool { offers: [offer(1, 10), offer(2, 10)], pause: 100 })
  expect starts(filling.slots(0, 10)) == [(0, :filler(1))]
  expect starts(filling.slots(20, 30)) == [(20, :filler(2))]
  expect starts(filling.slots(40, 50)) == [(40, :holding)]
  expect starts(filling.slots(200, 210)) == [(200, :filler(1))]
}

test "a filler that's pausing when a gap opens is played after its pause" {
  pool = Pool {
    offers: [offer(1, 10), offer(2, 50, ready: 30), offer(3, 20, ready: 40)],
    pause: 100,
  }

  expect starts(Filling(pool).slots(0, 100))
    == [(0, :filler(1)), (10, :holding), (30, :filler(2)), (80, :filler(3))]
}

test "a sudden gap opens with the filler that's prepared" {
  pool = Pool { offers: [offer(1, 60, ready: 5), offer(2, 40)], prepared_by: 5 }
  expect starts(Filling(pool).slots(0, 100)) == [(0, :filler(2)), (40, :filler(1))]
}

test "a sudden gap waits, if that makes for less holding picture" {
  pool = Pool { offers: [offer(1, 95, ready: 5), offer(2, 40)], prepared_by: 5 }
  expect starts(Filling(pool).slots(0, 100)) == [(0, :holding), (5, :filler(1))]
}

test "a prepared filler isn't followed by one that isn't ready" {
  pool = Pool { offers: [offer(1, 3), offer(2, 7, ready: 5)], prepared_by: 5, pause: 100 }
  expect starts(Filling(pool).slots(0, 10)) == [(0, :filler(1)), (3, :holding)]
}

test "if the prepared fillers run out, the others get the pause of the gap once they're ready" {
  var pool = Pool { offers: [offer(1, 1, ready: 4), offer(2, 1)], prepared_by: 4, pause: 100 }
  expect starts(Filling(pool).slots(0, 5)) == [(0, :holding), (3, :filler(2)), (4, :filler(1))]

  pool = Pool {
    offers: [offer(1, 1, ready: 4), offer(2, 1), offer(3, 1)],
    prepared_by: 4,
    pause: 100,
  }

  expect starts(Filling(pool).slots(0, 5))
    == [(0, :filler(2)), (1, :filler(3)), (2, :holding), (4, :filler(1))]
}

test "a short filler that's prepared leads into one that isn't" {
  pool = Pool { offers: [offer(1, 5, ready: 5), offer(2, 3)], prepared_by: 5, pause: 100 }
  expect starts(Filling(pool).slots(0, 12))
    == [(0, :holding), (2, :filler(2)), (5, :filler(1)), (10, :holding)]
}

test "the filler on air ends where one that's still pausing makes an exact fit" {
  playing = Playing {
    filler: Filler { media: 9, length: 22, shortest: 3 },
    since: 316,
    planned_end: 333,
  }

  pool = Pool { offers: [offer(11, 19, ready: 323)], prepared_by: 322 }
  expect starts(Filling(pool).slots(317, 356, playing)) == [(317, :filler(9)), (337, :filler(11))]
}

// At a scale of 10,000, a gap can be on either side of the longest that's searched exactly. The
// fillers pause for too long to repeat.
fn random_pool(edit rng: random.Rng, scale: Int) -> Pool {
  var pool = Pool { prepared_by: rng.below(8) * scale, pause: 40 * scale }
  for media in 0..rng.below(6) {
    length = 1 + rng.below(if rng.below(2) == 0 { 5 } else { 40 })
    shortest = if rng.below(3) == 0 { 1 + rng.below(length) } else { length }
    pool.offers.push(Offer {
      filler: Filler { media, length: length * scale, shortest: shortest * scale },
      ready: rng.below(12) * scale,
    })
  }

  pool
}

test "in a gap of any size, each filler is ready, and plays once for a length that it permits" {
  for seed in 0..1000 {
    var rng = random.new(u64(seed))
    scale = if seed % 2 == 0 { 1 } else { 10_000 }
    pool = random_pool(edit rng, scale)
    var unused = Map.of(pool.offers, offer => (offer.filler.media, offer))
    slots = Filling(pool).slots(0, rng.below(40) * scale)

    for slot in slots {
      :filler(media) = slot.source else continue
      expect unused.swap_remove(media) is some(used)
        and slot.start >= used.ready
        and used.filler.shortest <= slot.length() <= used.filler.length
    }
  }
}

// Returns the most frames that these fillers can cover without a break, from `now` on.
fn longest_run(offers: [Offer], now: Int, deadline: Int) -> Int {
  var best = 0
  for next in offers.filter(offer => offer.ready <= now) {
    others = offers.filter(offer => offer != next)
    for frames in next.filler.shortest..=min(next.filler.length, deadline - now) {
      best = max(best, frames + longest_run(others, now + frames, deadline))
    }
  }

  best
}

test "no run of fillers would leave less holding picture, if it opens at once or just in time" {
  for seed in 0..3000 {
    var rng = random.new(u64(seed))
    pool = random_pool(edit rng, 1)
    offers = pool.offers
    deadline = rng.below(16)
    slots = Filling(pool).slots(0, deadline)

    filled = slots.filter(slot => slot.source is :filler(_)).sum(slot => slot.length())
    for offer in offers.filter(offer => offer.ready <= pool.prepared_by) {
      for start in [offer.ready, max(pool.prepared_by - offer.filler.length, 0)] {
        expect filled >= longest_run(offers, start, deadline)
      }
    }
  }
}

test "the filler on air isn't shortened in a gap that has any holding picture" {
  for seed in 0..3000 {
    var rng = random.new(u64(seed))
    pool = random_pool(edit rng, 1)
    length = 1 + rng.below(20)
    filler = Filler { media: 9, length, shortest: 1 + rng.below(length) }
    (planned_end, deadline) = (min(pool.prepared_by + rng.below(20), length), rng.below(40))
    slots = Filling(pool).slots(0, deadline, Playing { filler, since: 0, planned_end })
    end = if slots.first() is some(first) and first.source == :filler(9) { first.end } else { 0 }

    expect end == length or slots.all(slot => slot.source is not :holding)
  }
}

fn frames_filled(slots: [Slot]) -> Int {
  slots.filter(slot => slot.source is :filler(_)).sum(slot => slot.length())
}

// Returns the first frame at which the filler could be played after these slots.
fn ready_after(pool: Pool, offer: Offer, slots: [Slot]) -> Int {
  last = slots.last_where(slot => slot.source == :filler(offer.filler.media))
  last.map(slot => slot.end + pool.pause) else offer.ready
}

test "fillers repeat only for less holding picture, and keep their lengths and their pause" {
  set_time_limit(120s)
  for seed in 0..6000 {
    var rng = random.new(u64(seed))
    scale = if seed % 10 == 0 { 10_000 } else { 1 }
    pool = if seed % 2 == 0 {
      Pool { ..random_pool(edit rng, scale), pause: (8 + rng.below(12)) * scale }
    } else {
      tight_pool(edit rng)
    }

    deadline = rng.below(150) * scale
    slots = Filling(pool).slots(0, deadline)

    for i, slot in slots {
      :filler(media) = slot.source else continue
      expect pool.offers.first_where(offer => offer.filler.media == media) is some(used)
        and slot.start >= ready_after(pool, used, slots[..i])
        and used.filler.shortest <= slot.length() <= used.filler.length
    }

    gap = Gap { start: 0, deadline, pool }
    once = search.without_repeats(gap, gap.queue(:by_age))
    expect frames_filled(slots) > once.total
      or slots.filter(slot => slot.source is :filler(_)).map(slot => (slot.start, slot.end))
        == once.showings.map(showing => (showing.start, showing.end))
  }
}

test "fillers take turns from the start of a gap, if the best fit without repeats leaves no room" {
  pool = Pool { offers: [offer(1, 30), offer(2, 20), offer(3, 75)], pause: 10 }
  expect starts(Filling(pool).slots(0, 80)) == [(0, :filler(1)), (30, :filler(2)), (50, :filler(1))]
}

test "repeats follow the best fit without them, if that leaves less than taking turns" {
  pool = Pool { offers: [offer(1, 10), offer(2, 30), offer(3, 65)], pause: 20 }
  expect starts(Filling(pool).slots(0, 85)) == [(0, :filler(1)), (10, :filler(3)), (75, :filler(1))]
}

// Returns the most frames that can be filled before `end` by the waiting slots and then one more
// showing of this filler. Each may be shortened as it permits, if that lengthens no holding
// picture.
fn most_with(pool: Pool, extra: Offer, played: [Slot], waiting: [Slot], end: Int) -> Int {
  now = played.last()?.end else 0
  slot = waiting.first() else {
    frames = min(extra.filler.length, end - max(now, ready_after(pool, extra, played)))
    return if frames >= extra.filler.shortest { frames_filled(played) + frames } else { 0 }
  }

  offer = pool.offers.first_where(offer => slot.source == :filler(offer.filler.media))
  if offer is some(used) and ready_after(pool, used, played) > now { return 0 }

  var best = 0
  for frames in (offer?.filler.shortest else 0)..=slot.length() {
    shortened = Slot { ..slot, start: now, end: now + frames }
    best = max(best, most_with(pool, extra, played + [shortened], waiting[1..], end))
  }

  best
}

// Its fillers are about as long as their pause, so that many can't be shortened freely.
fn tight_pool(edit rng: random.Rng) -> Pool {
  prepared_by = rng.below(4)
  var pool = Pool { prepared_by, pause: prepared_by + 1 + rng.below(8) }
  for media in 0..1 + rng.below(4) {
    length = 1 + rng.below(10)
    shortest = if rng.below(2) == 0 { max(length - rng.below(5), 1) } else { length }
    ready = if rng.below(2) == 0 { 0 } else { rng.below(pool.pause + 1) }
    pool.offers.push(Offer { filler: Filler { media, length, shortest }, ready })
  }

  pool
}

test "no holding picture is left where one more filler could be played by shortening the others" {
  set_time_limit(120s)
  for seed in 0..20_000 {
    var rng = random.new(u64(seed))
    pool = tight_pool(edit rng)
    slots = Filling(pool).slots(0, rng.below(36))
    for i, hold in slots {
      if hold.source is not :holding { continue }

      for extra in pool.offers {
        // A filler that's shorter than the preroll can be lost from a gap that opens within it.
        if hold.start < pool.prepared_by and extra.filler.length < pool.prepared_by { continue }

        later = slots[i..].first_where(slot => slot.source == :filler(extra.filler.media))
        end = min(hold.end, later.map(slot => slot.start - pool.pause) else hold.end)
        expect most_with(pool, extra, [], slots[..i], end) <= frames_filled(slots[..i])
      }
    }
  }
}

fn flexible(media: MediaId, shortest: Length, length: Length, ready: Frame = 0) -> Offer {
  Offer { filler: Filler { media, length, shortest }, ready }
}

test "a lone filler is shortened for a repeat only if its pause is less than what's left over" {
  var filling = Filling(Pool { offers: [flexible(1, 100, 1000)], pause: 125 })
  expect starts(filling.slots(0, 1125)) == [(0, :filler(1)), (1000, :holding)]
  expect starts(filling.slots(2000, 3126))
    == [(2000, :filler(1)), (2901, :holding), (3026, :filler(1))]
}

test "two fillers are shortened for one repeat, if the second can't move up" {
  var pool = Pool { offers: [flexible(1, 6, 8), flexible(2, 7, 10, ready: 8)], pause: 8 }
  expect frames_filled(Filling(pool).slots(0, 30)) > 26
}

fn has_repeat(slots: [Slot]) -> Bool {
  played = slots.map(slot => slot.source).filter(source => source is :filler(_))
  Set.of(played).size < played.size
}

fn with_random_trailers(pool: Pool, edit rng: random.Rng) -> Pool {
  var mixed = pool
  for edit offer in mixed.offers { offer.filler.is_trailer = rng.below(2) == 0 }
  mixed
}

fn as_plain(pool: Pool) -> Pool {
  var plain = pool
  for edit offer in plain.offers { offer.filler.is_trailer = false }
  plain
}

fn has_trailer(pool: Pool, media: MediaId) -> Bool {
  pool.offers.any(offer => offer.filler.media == media and offer.filler.is_trailer)
}

test "favoring trailers never costs a gap more holding picture, or its fit without repeats" {
  set_time_limit(120s)
  for seed in 0..20_000 {
    var rng = random.new(u64(seed))
    scale = if seed % 100 == 0 { 10_000 } else { 1 }
    plain = if seed % 2 == 0 {
      Pool { ..random_pool(edit rng, scale), pause: (8 + rng.below(12)) * scale }
    } else {
      tight_pool(edit rng)
    }

    on_air = if rng.below(2) == 0 { none } else { rng.choice(plain.offers) }
    var playing = on_air.map(offer => {
      Playing { filler: offer.filler, since: 0, planned_end: rng.below(offer.filler.length + 1) }
    })

    deadline = rng.below(80) * scale
    before = Filling(plain).slots(0, deadline, playing)
    mixed = with_random_trailers(plain, edit rng)
    if edit playing is some(same) {
      same.filler.is_trailer = has_trailer(mixed, same.filler.media)
    }

    after = Filling(mixed).slots(0, deadline, playing)
    expect frames_filled(after) >= frames_filled(before)
    if frames_filled(before) == deadline { expect has_repeat(before) or not has_repeat(after) }
  }
}

test "a gap has the trailers that it would if they had aired longest ago, unless that leaves more holding picture" {
  for seed in 0..3000 {
    var rng = random.new(u64(seed))
    pool = with_random_trailers(random_pool(edit rng, 1), edit rng)
    oldest_first = pool.offers.sorted_by(offer => not offer.filler.is_trailer)
    deadline = rng.below(40)
    as_oldest = Filling(as_plain(Pool { ..pool, offers: oldest_first })).slots(0, deadline)
    unfavored = Filling(as_plain(pool)).slots(0, deadline)
    fullest = if frames_filled(unfavored) > frames_filled(as_oldest) {
      unfavored
    } else {
      as_oldest
    }

    slots = Filling(pool).slots(0, deadline)
    expect frames_filled(slots) >= frames_filled(fullest)
    for slot in fullest {
      if slot.source is :filler(media) and has_trailer(pool, media) {
        expect slots.any(each => (each.source, each.length()) == (slot.source, slot.length()))
      }
    }
  }
}

test "in a gap with too many repeats to plan, trailers come first and cost it no exact fit" {
  deadline = each(500_000, 500_001, end_of_time - 1)
  pool = Pool { offers: [offer(1, 980), trailer(2, 10), trailer(3, 10)], pause: 5 }
  slots = Filling(pool).slots(0, deadline)
  expect slots[0].source == :filler(2)
  expect deadline > 500_000 or frames_filled(slots) == deadline
}
