// Gaps that are closed with plain fillers.

import /playout {
  Channel, Settings, channel_with, filler, gap_before, live, long_filler_on_air, outline_of,
  recorded, run_to, settings, ski_day, ski_ends_at, switch_to, switches_until,
}
import /src/cues { Switch }
import /src/rotation { FillerClip }
import /src/timeline { end_of_time }

// --- Choosing fillers ---

test "skiing that ends without warning is followed by fillers, with no holding picture" {
  var channel = ski_day()
  _ = channel.set_fillers([filler(7, 37), filler(8, 12), filler(9, 200, shortest: 30)])
  expect ski_ends_at(edit channel, 401) == "f8@401 f7@413 5@450 hold@550"
}

test "an overrun doesn't have the daemon prepare new fillers at every frame" {
  var channel = channel_with([live(1, 50), recorded(2, 50, fixed_start: 300)])
  _ = channel.set_fillers([filler(7, 37), filler(8, 12), filler(9, 53), filler(6, 101)])
  _ = run_to(edit channel, 6)
  expect run_to(edit channel, 289).is_empty()
}

test "a filler that has aired goes to the back" {
  var channel = channel_with([recorded(1, 50, fixed_start: 25)])
  _ = channel.set_fillers([filler(7, 20), filler(8, 20)])
  _ = run_to(edit channel, 30)
  _ = channel.append([recorded(2, 50, fixed_start: 95)])
  expect outline_of(channel) == "1@30 f8@75 2@95 hold@145"
}

test "fillers that are shorter than the preroll outlast a report about something else" {
  var channel = channel_with([recorded(1, 50, fixed_start: 10), recorded(2, 50, fixed_start: 64)])
  _ = channel.set_fillers([filler(7, 2), filler(8, 2)])
  _ = run_to(edit channel, 59)
  expect outline_of(channel) == "1@59 f7@60 f8@62 2@64 hold@114"
  _ = channel.fail_media(99)
  expect outline_of(channel) == "1@59 f7@60 f8@62 2@64 hold@114"
}

test "a filler's pause outlasts a change of plan" {
  var channel = channel_with([recorded(1, 50, fixed_start: 100)])
  _ = channel.set_fillers([filler(7, 20)])
  _ = run_to(edit channel, 26)
  _ = channel.set_fillers([filler(7, 20)])
  expect outline_of(channel) == "hold@26 f7@35 hold@55 f7@65 hold@85 1@100 hold@150"
}

test "a gap gets its fillers once the fixed start before it is within the horizon" {
  var channel =
    channel_with([recorded(1, 50, fixed_start: 2000), recorded(2, 50, fixed_start: 2070)])
  _ = channel.set_fillers([filler(7, 20), filler(8, 20)])
  _ = run_to(edit channel, 999)
  expect outline_of(channel).ends_with(" 1@2000 hold@2050 2@2070 hold@2120")
  _ = run_to(edit channel, 1000)
  expect outline_of(channel).ends_with(" 1@2000 f8@2050 2@2070 hold@2120")
}

test "bad fillers are refused" {
  var channel = channel_with([])
  expect channel.set_fillers([filler(7, each(0, end_of_time + 1))]) fails :bad_filler(7)
  expect channel.set_fillers([filler(7, 10, shortest: each(0, 11))]) fails :bad_filler(7)
  expect channel.set_fillers([filler(7, 10), filler(7, 20)]) fails :duplicate_filler(7)
}

// --- The filler on air ---

test "a filler that's on air plays on through a change of plan" {
  var channel = channel_with([recorded(1, 500), recorded(2, 50, fixed_start: 105)])
  _ = channel.set_fillers([filler(7, 60), filler(8, 40)])
  _ = run_to(edit channel, 30)
  _ = channel.set_fillers([filler(7, 60), filler(9, 40)])
  expect outline_of(channel) == "f7@30 f9@65 2@105 hold@155"
}

test "a filler that a fixed start cuts is used again after its pause" {
  var channel = long_filler_on_air(100, [
    recorded(1, 500, fixed_start: 3050),
    recorded(2, 500, fixed_start: 6000),
  ])
  _ = channel.set_fixed_start(1, 1000)
  expect outline_of(channel) == "f7@500 1@1000 f7@1500 hold@4500 f7@4625 2@6000 hold@6500"
  expect run_to(edit channel, 1500).has(switch_to(1500, :filler(7)))
}

test "a filler plays on if the start that would have cut it is moved back" {
  var channel = long_filler_on_air(each(none, some(100)), [recorded(1, 500, fixed_start: 3050)])
  _ = channel.set_fixed_start(1, 1000)
  _ = run_to(edit channel, each(500, 1000))
  _ = channel.set_fixed_start(1, 3050)
  expect run_to(edit channel, 3050).filter(instruction => instruction is :switch_to(_))
    == [switch_to(3050, :item(1))]
}

test "a filler that was to be shortened plays for longer if its gap grows" {
  var channel = long_filler_on_air(100, [recorded(1, 500, fixed_start: 1000)])
  _ = channel.set_fixed_start(1, 4000)
  expect outline_of(channel) == "f7@500 hold@3050 f7@3175 1@4000 hold@4500"
}

test "a filler on air is shortened for an exact fit, but only as far as it permits" {
  (shortest, outline) = each((1950, "f7@500 f8@2000 "), (1951, "f7@500 hold@3050 "))
  var channel = long_filler_on_air(shortest, [recorded(1, 500, fixed_start: 4000)])
  _ = channel.set_fillers([filler(7, 3000, shortest), filler(8, 2000)])
  expect outline_of(channel) == outline + "1@4000 hold@4500"
}

test "a filler on air gives way to a program, but not to one that's left out anyway" {
  (length, outline) = each((3000, "f7@500 1@1000 "), (3501, "f7@500 hold@3050 "))
  var channel = long_filler_on_air(none, [
    recorded(1, length, fixed_start: 3050),
    recorded(2, 500, fixed_start: 4000),
  ])
  _ = channel.set_fixed_start(1, none)
  expect outline_of(channel) == outline + "2@4000 hold@4500"
}

test "a filler on air plays on until the item after it is ready" {
  var channel = long_filler_on_air(100, [recorded(1, 500, fixed_start: 1000), recorded(2, 500)])
  _ = run_to(edit channel, 990)
  _ = channel.fail_media(1)
  _ = channel.set_fixed_start(1, none)
  expect outline_of(channel) == "f7@990 2@1040 hold@1540"
}

// --- Very long gaps ---

test "a gap of hours doesn't open with a filler that isn't ready" {
  var channel =
    channel_with([recorded(1, 50, fixed_start: 10), recorded(2, 50, fixed_start: 300_060)])
  _ = channel.set_fillers([filler(7, 300_000), filler(8, 1000), filler(9, 500)])
  _ = run_to(edit channel, 59)
  _ = channel.set_fixed_start(2, 250_000)
  expect outline_of(channel).starts_with("1@59 f9@60 f8@560 f9@1560 ")
  expect outline_of(channel).ends_with(" f8@248060 f9@249060 hold@249560 2@250000 hold@250050")
}

fn three_fillers() -> List<FillerClip> {
  [filler(7, 3000, shortest: 250), filler(8, 7500, shortest: 375), filler(9, 625)]
}

test "no holding picture airs in a gap of a day, or in one with no end in sight" {
  (next_start, end) = each((2_161_000, 2_161_000), (100_000_000_000_000, 20_000_000))
  var channel = gap_before(next_start, three_fillers(), opens: 1000)
  for now in 1000..=end by 75 {
    for instruction in channel.advance(now) {
      expect instruction is not :switch_to(Switch { source: :holding, .. })
    }
  }
}

test "the gaps after a very long one get their repeats in time, so a wide horizon isn't slow" {
  var channel = Channel(Settings { ..settings, horizon: end_of_time - 1 }, 0, [])
  _ = channel.set_fillers([filler(7, 20, shortest: 10), filler(8, 15, shortest: 10)])
  _ = channel.append(List.filled_by(100, id => recorded(id, 50, fixed_start: (id + 1) * 50_000)))
  expect channel.plan().size < 2500
  expect not switches_until(edit channel, 100_000).contains("hold")
}

test "the far end of a very long gap is filled before it airs, and still fits" {
  var channel = channel_with([recorded(1, 50, fixed_start: 100_000)])
  _ = channel.set_fillers([filler(7, 20, shortest: 10), filler(8, 15, shortest: 10)])
  expect channel.plan().count(slot => slot.source is :filler(_)) == 2002
  expect not switches_until(edit channel, 100_000).contains("hold")
}

// --- Repeats ---

test "fillers repeat in a gap that's longer than all of them" {
  (next_start, switches) = each(
    (12_125, "f7@1000 f8@4000 f9@11500 2@12125"),
    (12_225, "f7@1000 f8@4000 f9@11350 f7@11975 2@12225"),
    (19_000, "f7@1000 f8@4000 f9@11500 f7@12125 f8@15125 2@19000"),
  )
  var channel = gap_before(next_start, three_fillers(), opens: 1000)
  expect switches_until(edit channel, next_start) == switches
}

test "the filler on air is shortened to make room for a repeat, and then keeps that end" {
  var channel = gap_before(4625, [filler(7, 3000, shortest: 250), filler(9, 625)], opens: 1000)
  _ = run_to(edit channel, 2000)
  _ = channel.set_fixed_start(2, 4725)
  expect outline_of(channel) == "f7@2000 f9@3850 f7@4475 2@4725 hold@5725"
  _ = run_to(edit channel, 3849)
  _ = channel.fail_media(99)
  expect outline_of(channel) == "f7@3849 f9@3850 f7@4475 2@4725 hold@5725"
}

test "a lone filler repeats after each pause" {
  var channel = gap_before(4500, [filler(7, 1000)], opens: 1000)
  expect switches_until(edit channel, 4500)
    == "f7@1000 hold@2000 f7@2125 hold@3125 f7@3250 hold@4250 2@4500"
}
