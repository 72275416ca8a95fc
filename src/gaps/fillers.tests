import random

fn whole(length: Length, ready: Frame = 0) -> Offer { flexible(length, length, ready) }

fn flexible(shortest: Length, length: Length, ready: Frame = 0) -> Offer {
  Offer { filler: Filler { media: 0, length, shortest }, ready }
}

test "an exact fit is found where taking the longest first would miss it" {
  expect choose([whole(700), whole(450), whole(375), whole(100)], 825) == [0, 450, 375, 0]
}

test "of two exact fits, the one with the earlier fillers is used" {
  expect choose([whole(60), whole(40), whole(100)], 100) == [60, 40, 0]
}

test "a filler is shortened to fit, but only as far as it permits" {
  expect choose([whole(500), flexible(200, 900)], 800) == [0, 800]
  expect choose([whole(500), flexible(200, 900)], 1000) == [500, 500]
  expect choose([whole(500), flexible(200, 900)], 199) == [0, 0]
}

test "a filler isn't played before it's ready, even at the cost of an exact fit" {
  expect choose([whole(60), whole(100, ready: 1)], 100) == [60, 0]
  expect choose([whole(101), whole(100, ready: 1)], 100) == [0, 0]
  expect choose([flexible(1, 90), flexible(1, 90, ready: 70)], 100) == [70, 30]
}

test "a gap that's too long to search still ends in an exact fit" {
  fillers = [whole(1 << 41), whole(1 << 40), whole(70), whole(50), whole(30)]
  expect choose(fillers, (1 << 40) + 80) == [0, 1 << 40, 0, 50, 30]
  expect choose([whole(1), whole(longest_search)], longest_search) == [0, longest_search]
}

// Returns the most of the gap that can be filled, by trying every set of fillers.
fn best_total(offers: [Offer], gap: Int) -> Int {
  var best = 0
  for set in 0..(1 << offers.size) {
    var least = 0, most = 0, is_ready = true
    for i, offer in offers {
      if (set >> i) & 1 == 1 {
        is_ready = is_ready and offer.ready <= most
        (least, most) =
          (max(least, offer.ready) + offer.filler.shortest, most + offer.filler.length)
      }
    }

    if is_ready and least <= gap { best = max(best, min(most, gap)) }
  }

  best
}

type TestGap = Int where 0 <= it <= 900

test "no other choice fills more of the gap" (sizes: [(u8, u8?, u8?)], gap: TestGap) {
  offers = sizes.first_items(8).map(((least, more, ready)) => {
    flexible(Int(least) + 1, Int(least) + 1 + Int(more else 0), Int(ready else 0))
  })

  frames = choose(offers, gap)
  expect frames.sum() == best_total(offers, gap)
  for i, offer in offers { expect frames[i] == 0 or frames[..i].sum() >= offer.ready }
}

test "a filler opens just the runs that some order of repeats could make" {
  for seed in 0..300 {
    var rng = random.new(u64(seed))
    offers = List.filled_by(1 + rng.below(4), media => {
      shortest = 1 + rng.below(if seed % 2 == 0 { 200 } else { 20 })
      length = shortest + if rng.below(3) == 0 { rng.below(150) } else { 0 }
      Offer { filler: Filler { media, length, shortest } }
    })

    // For each total, the fillers that open a run of it.
    var openers = List<List<MediaId>>()
    runs = Runs(offers, 600)
    for total in 0..=600 {
      var found = List<MediaId>()
      for filler in offers.map(offer => offer.filler) {
        var longest: Int? = none
        for frames in filler.shortest..=min(filler.length, total) {
          if frames == total or openers[total - frames].any(next => next != filler.media) {
            longest = frames
          }
        }

        expect runs.opening(filler, total) == longest
        if longest is not none { found.push(filler.media) }
      }

      openers.push(found)
    }
  }
}
