// Airs the same evening with and without a fault in the media of a program with a fixed start, and
// compares what viewers get. It looks only at the switches that the daemon is given.

import random
import ./switcher { Switcher }
import /playout { Channel, Settings }
import /src/items { Item, Optional, Program }
import /src/rotation { FillerClip }
import /src/timeline { Source }

// The news's id and media, and the frame at which it's fixed.
const news = 1
const news_start = 40

data Evening { settings: Settings, items: List<Item>, fillers: List<FillerClip> }

// Returns the source of each frame, if the news's media fails and is restored at these frames.
fn Evening.air(self, failure: Int?, restoration: Int?) -> List<Source> {
  var channel = Channel(@settings, 0, []), switcher = Switcher(), aired = List<Source>()
  switcher.obey(channel.append(@items) + channel.set_fillers(@fillers))
  for now in 0..120 {
    switcher.obey(channel.advance(now))
    if failure == now { switcher.obey(channel.fail_media(news)) }
    if restoration == now { switcher.obey(channel.restore_media(news)) }

    aired.push(switcher.air(now))
  }

  aired
}

fn random_evening(edit rng: random.Rng) -> Evening {
  preroll = rng.below(12)
  settings = Settings { preroll, notice: preroll + 1 + rng.below(6), horizon: 1000 }
  last = 2 + rng.below(4)

  var order = List<Item>()
  for id in 0..=last {
    length = 1 + rng.below(20)
    program = Program {
      is_live: rng.below(3) == 0,
      fixed_start: match id {
        0 => 20
        1 => news_start
        else => if id == last { some(news_start + 1 + rng.below(50)) } else { none }
      },
      shortest: if rng.below(2) == 0 { some(1 + rng.below(length)) } else { none },
    }

    is_optional = program.fixed_start is none and rng.below(2) == 0
    role = if is_optional { items.Role.optional(Optional {}) } else { :program(program) }
    order.push(Item { id, media: id, length, role })
  }

  clips = List.filled_by(rng.below(3), i => FillerClip { media: 10 + i, length: 30, shortest: 1 })
  Evening { settings, items: order, fillers: clips }
}

// A fault may change which fillers are played, so they're left out of the comparison.
fn items_in(aired: [Source]) -> List<Int?> {
  aired.map(source => if source is :item(id) { some(id) } else { none })
}

fn check_fault(seed: u64) {
  var rng = random.new(seed)
  evening = random_evening(edit rng)
  restoration = news_start - rng.below(evening.settings.preroll + 3)
  failure = restoration - rng.below(10)
  ready = restoration + evening.settings.preroll

  aired = evening.air(failure, restoration)
  var expected = evening.air(none, restoration)
  if expected[max(ready, news_start)] == :item(news) {
    for frame in news_start..ready {
      expect aired[frame] == :holding
      expected[frame] = :holding
    }
  } else {
    expected = evening.air(failure, none)
  }

  expect items_in(aired) == items_in(expected)
}

test "a fault costs only the frames before the program is ready, unless it's over by then" {
  for seed in 0..2000 { check_fault(u64(seed)) }
}

test "a program that would be over isn't joined just because the one after it isn't ready" {
  check_fault(each(57_834, 65_834))
}
