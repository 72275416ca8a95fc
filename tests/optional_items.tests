// Airs the same block with and without its optional items, and compares what viewers get of each
// program. It looks only at the switches that the daemon is given, and never at the plan.

import random
import ./switcher { Switcher }
import /playout { Channel, Settings }
import /src/items { Item, Optional, Program, Role }

// It opens with a live program, whose id is 0, and closes with the news.
data Block { settings: Settings, items: List<Item>, live_end: Int, live_fails: Bool, news: Int }

// Returns how many frames of each item air before the news. Later live programs end on time.
fn Block.air(self) -> Map<Int, Int> {
  var channel = Channel(@settings, 0, []), switcher = Switcher(), aired = Map<Int, Int>()
  switcher.obey(channel.append(@items))
  for now in 0..@news {
    switcher.obey(channel.advance(now))
    if switcher.on_air == :item(0) and now == @live_end {
      switcher.obey(if @live_fails { channel.fail_media(0) } else { channel.end_live(0, now) })
    }

    for item in @items[1..] {
      is_live = item.role is :program(program) and program.is_live
      if is_live and switcher.on_air == :item(item.id) and aired.get(item.id) == item.length {
        switcher.obey(channel.end_live(item.id, now))
      }
    }

    if switcher.air(now) is :item(id) { aired.increment(id) }
  }

  aired
}

fn Block.check(self) {
  programs = @items.filter(item => item.role is :program(_))
  aired = @air()
  aired_alone = Block { ..self, items: programs }.air()

  var has_optional_aired = false
  for item in @items[1..@items.size - 1] {
    frames = aired.get(item.id) else 0
    if item.role is :optional(_) {
      if frames > 0 { has_optional_aired = true }
    } else {
      expect frames >= (aired_alone.get(item.id) else 0)
      expect frames == item.length or not has_optional_aired
    }
  }

  expect aired.get(0) == aired_alone.get(0)
}

fn item_of(id: Int, length: Int, role: Role) -> Item { Item { id, media: id, length, role } }

fn fixed_live(id: Int, start: Int, length: Int) -> Item {
  item_of(id, length, :program(Program { is_live: true, fixed_start: start }))
}

test "an ident that's shorter than the preroll doesn't cost the program after it" {
  block = Block {
    settings: Settings { preroll: 50, notice: 125, horizon: 90_000 },
    items: [
      fixed_live(0, 100, 1000),
      item_of(1, 25, :optional(Optional {})),
      item_of(2, 3000, :program(Program {})),
      fixed_live(3, 5000, 1000),
    ],
    live_end: each(1951, 1975, 1976, 2000),
    live_fails: each(false, true),
    news: 5000,
  }

  aired = block.air()
  expect aired.get(2) == 3000
  expect aired.get(1) == if block.live_end <= 1975 { some(25) } else { none }
}

fn random_block(seed: u64) -> Block {
  var rng = random.new(seed)
  preroll = rng.below(8)
  settings = Settings { preroll, notice: preroll + 1 + rng.below(6), horizon: 1000 }

  var order: List<Item> = [fixed_live(0, 10, 20)]
  for id in 1..3 + rng.below(4) {
    is_optional = rng.below(2) == 0
    length = 1 + rng.below(if is_optional { 10 } else { 30 })
    shortest = if rng.below(2) == 0 { some(1 + rng.below(length)) } else { none }
    order.push(
      item_of(
        id,
        length,
        if is_optional {
          :optional(Optional { priority: u8(rng.below(3)) })
        } else {
          :program(Program { is_live: rng.below(4) == 0, shortest })
        },
      )
    )
  }

  news = 10 + order.sum(item => item.length) + rng.below(10)
  order.push(fixed_live(order.size, news, 10))
  live_end = 11 + rng.below(news - 10)
  Block { settings, items: order, live_end, live_fails: rng.below(4) == 0, news }
}

test "no program airs for less because of an optional item" (seed: u64) {
  random_block(seed).check()
}

test "no program airs for less because of an optional item, over many blocks" {
  set_time_limit(120s)
  for seed in 0..2000 { random_block(u64(seed)).check() }
}
