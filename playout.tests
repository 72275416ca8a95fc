import ./src/cues { Switch }
import ./src/edits { Insertion, Move }
import ./src/items { Optional, Program }
import ./src/timeline { Frame, Source }

// In these tests an item's media has the item's own number.
fn recorded(id: ItemId, length: Int, shortest: Int? = none, fixed_start: Int? = none) -> Item {
  Item { id, media: id, length, role: :program(Program { shortest, fixed_start }) }
}

fn live(id: ItemId, length: Int, shortest: Int? = none, fixed_start: Int? = none) -> Item {
  Item { id, media: id, length, role: :program(Program { is_live: true, shortest, fixed_start }) }
}

fn optional(id: ItemId, length: Int, promotes: ItemId? = none, priority: u8 = 0) -> Item {
  Item { id, media: id, length, role: :optional(Optional { promotes, priority }) }
}

const settings = Settings { preroll: 5, notice: 10, horizon: 1000 }

fn channel_with(items: [Item]) -> Channel {
  var channel = Channel(settings, 0, [])
  _ = channel.append(items)
  channel
}

// Advances a frame at a time, and returns all the instructions.
fn Channel.run_to(edit self, end: Int) -> List<Instruction> {
  var instructions = List<Instruction>()
  for now in @schedule.now() + 1..=end { instructions.append(@advance(now)) }
  instructions
}

// Writes a source and the frame at which it starts. A filler's number has an f.
fn label(source: Source, start: Frame) -> Text {
  match source {
    :holding => "hold@{start}"
    :item(id) => "{id}@{start}"
    :filler(media) => "f{media}@{start}"
  }
}

fn Channel.outline(self) -> Text {
  @plan().map(slot => label(slot.source, slot.start)).join(" ")
}

fn switch_to(at: Frame, source: Source) -> Instruction { :switch_to(Switch { at, source }) }

test "a new channel holds until its first item is ready" {
  var channel = Channel(settings, 1000, [])
  expect channel.append([optional(1, 20), recorded(2, 100)]) == [
    :prepare(:item(1)),
    :prepare(:item(2)),
    switch_to(1000, :holding),
    switch_to(1005, :item(1)),
  ]
  expect channel.outline() == "hold@1000 1@1005 2@1025 hold@1125"
}

test "a switch is given with its notice" {
  var channel = channel_with([recorded(1, 100, fixed_start: 10), recorded(2, 50)])
  expect not channel.run_to(99).has(switch_to(110, :item(2)))
  expect channel.advance(100).has(switch_to(110, :item(2)))
}

test "items that are added don't disturb what's on air" {
  var channel = channel_with([recorded(1, 100, fixed_start: 10)])
  _ = channel.run_to(50)
  _ = channel.append([optional(2, 30), recorded(3, 50, fixed_start: 120)])
  expect channel.outline() == "1@50 hold@110 3@120 hold@170"
}

test "a trailer airs only before its program" {
  var channel = Channel(settings, 0, [77])
  _ = channel.append([
    optional(1, 10, promotes: 77),
    optional(2, 10, promotes: 3),
    recorded(3, 100),
    optional(4, 10, promotes: 3),
    optional(5, 10, promotes: 88),
  ])
  expect channel.outline() == "hold@0 2@5 3@15 5@115 hold@125"

  _ = channel.run_to(120)
  _ = channel.append([optional(6, 10, promotes: 3), recorded(7, 10)])
  expect channel.outline() == "5@120 7@125 hold@135"
}

test "a daemon that was stalled is told what should be on air" {
  var channel = channel_with([recorded(1, 100), recorded(2, 50), recorded(3, 50, fixed_start: 200)])
  instructions = channel.advance(220)
  expect instructions.has(:prepare(:item(3))) and instructions.last() == switch_to(200, :item(3))
  expect channel.advance(221).is_empty()
}

test "bad numbers are refused" {
  expect Channel(Settings { ..settings, preroll: each(-1, 10) }, 0, []) fails :bad_settings
  expect Channel(Settings { ..settings, horizon: 9 }, 0, []) fails :bad_settings
  expect Channel(settings, -1, []) fails :bad_frame

  var channel = Channel(settings, 100, [])
  expect channel.advance(99) fails :clock_went_back
  expect channel.advance(end_of_time) fails :bad_frame
  expect channel.append([recorded(1, 10, fixed_start: 104)]) fails :too_soon(1)
}

// Skiing from 10, two trailers, a magazine that may lose 40 frames, and the news at 450, with no
// slack.
fn ski_day(ski_shortest: Int? = none) -> Channel {
  channel_with([
    live(1, 300, ski_shortest, fixed_start: 10),
    optional(2, 20, priority: 1),
    optional(3, 20),
    recorded(4, 100, shortest: 60),
    live(5, 100, fixed_start: 450),
  ])
}

fn Channel.ski_ends_at(edit self, end: Int) -> Text {
  _ = @run_to(end)
  _ = @end_live(1, end)
  @outline()
}

test "an overrun costs trailers, then the magazine's end, then the magazine" {
  for (end, outline) in [
    (310, "2@310 3@330 4@350 5@450 hold@550"),
    (311, "2@311 4@331 hold@431 5@450 hold@550"),
    (331, "4@331 hold@431 5@450 hold@550"),
    (351, "4@351 5@450 hold@550"),
    (390, "4@390 5@450 hold@550"),
    (391, "hold@391 5@450 hold@550"),
  ] {
    var channel = ski_day()
    expect channel.ski_ends_at(end) == outline
  }
}

test "the news cuts skiing that never ends, and the switch is given with full notice" {
  var channel = ski_day()
  expect not channel.run_to(439).any(instruction => instruction is :switch_to(_))
  expect channel.advance(440) == [switch_to(450, :item(5))]
  expect channel.run_to(451).is_empty()
  expect channel.end_live(1, 451) fails :already_over(1)
}

test "skiing that may be cut is, in time to save the magazine" {
  var channel = ski_day(ski_shortest: 300)
  _ = channel.run_to(379)
  expect channel.advance(380).has(switch_to(390, :item(4)))
  _ = channel.run_to(390)
  expect channel.outline() == "4@390 5@450 hold@550"
}

test "skiing isn't cut for a program until that program can air" {
  (program, outline) = each(
    (recorded(2, 296), "1@100 3@400 hold@450"),
    (recorded(2, 295), "1@100 2@105 3@400 hold@450"),
    (recorded(2, 300, shortest: 298), "1@100 3@400 hold@450"),
    (live(2, 300), "1@100 2@105 3@400 hold@450"),
  )
  var channel = channel_with([live(1, 500, shortest: 50, fixed_start: 10)])
  _ = channel.run_to(100)
  _ = channel.append([program, recorded(3, 50, fixed_start: 400)])
  expect channel.outline() == outline
}

test "an end that's still to come can be taken back" {
  var channel = ski_day()
  _ = channel.run_to(200)
  expect channel.end_live(1, 208) == [switch_to(208, :item(2))]
  expect channel.expect_live(1, 300) == [:cancel(Switch { at: 208, source: :item(2) })]
}

test "an end that's reported late takes effect at once" {
  var channel = ski_day()
  _ = channel.run_to(200)
  expect channel.end_live(1, 3).has(switch_to(200, :item(2)))
}

test "a forecast drops a trailer that comes before the live program" {
  var channel = channel_with([optional(1, 20), live(2, 70), recorded(3, 50, fixed_start: 100)])
  _ = channel.expect_live(2, 90)
  expect channel.outline() == "hold@0 2@5 hold@95 3@100 hold@150"
}

test "a live program that's expected to run into the news still goes on air" {
  var channel = channel_with([recorded(1, 20), live(2, 70), recorded(3, 50, fixed_start: 100)])
  _ = channel.expect_live(2, 500)
  expect channel.outline() == "hold@0 1@5 2@25 3@100 hold@150"
}

test "a live program that ends before its turn is skipped" {
  var channel = channel_with([recorded(1, 50), live(2, 70), recorded(3, 50)])
  expect channel.end_live(2, 1) fails :not_on_air(2)
  _ = channel.end_live(2, 0)
  expect channel.outline() == "hold@0 1@5 3@55 hold@105"
  expect channel.expect_live(2, 70) fails :already_over(2)
  expect channel.end_live(1, 0) fails :not_live(1)
  expect channel.end_live(9, 0) fails :unknown_item(9)
}

test "a trailer doesn't air for a live program that has ended before its turn" {
  (now, outline, frames) = each((20, "1@20 4@55 hold@105", 0), (60, "hold@60 4@65 hold@115", 5))
  var channel =
    channel_with([recorded(1, 50), optional(2, 20, promotes: 3), live(3, 70), recorded(4, 50)])
  _ = channel.run_to(now)
  _ = channel.end_live(3, now)
  expect channel.plan().all(slot => slot.source != :item(2))
  expect channel.losses() == [Loss { id: 2, frames, reason: :stale_trailer }]
  expect channel.outline() == outline
}

test "a live program runs on through a stall of any length" {
  var channel = channel_with([live(1, 50), recorded(2, 50)])
  _ = channel.advance(1 << 40)
  expect channel.plan()[0].source == :item(1)
  _ = channel.advance(end_of_time - 1)
  expect channel.outline() == "1@{end_of_time - 1}"
}

fn filler(media: Int, length: Int, shortest: Int? = none) -> FillerClip {
  FillerClip { media, length, shortest }
}

test "skiing that ends without warning is followed by fillers, with no holding picture" {
  var channel = ski_day()
  _ = channel.set_fillers([filler(7, 37), filler(8, 12), filler(9, 200, shortest: 30)])
  expect channel.ski_ends_at(401) == "f8@401 f7@413 5@450 hold@550"
}

test "an overrun doesn't have the daemon prepare new fillers at every frame" {
  var channel = channel_with([live(1, 50), recorded(2, 50, fixed_start: 300)])
  _ = channel.set_fillers([filler(7, 37), filler(8, 12), filler(9, 53), filler(6, 101)])
  _ = channel.run_to(6)
  expect channel.run_to(289).is_empty()
}

test "a filler that's on air plays on through a change of plan" {
  var channel = channel_with([recorded(1, 500), recorded(2, 50, fixed_start: 105)])
  _ = channel.set_fillers([filler(7, 60), filler(8, 40)])
  _ = channel.run_to(30)
  _ = channel.set_fillers([filler(7, 60), filler(9, 40)])
  expect channel.outline() == "f7@30 f9@65 2@105 hold@155"
}

test "a filler that has aired goes to the back" {
  var channel = channel_with([recorded(1, 50, fixed_start: 25)])
  _ = channel.set_fillers([filler(7, 20), filler(8, 20)])
  _ = channel.run_to(30)
  _ = channel.append([recorded(2, 50, fixed_start: 95)])
  expect channel.outline() == "1@30 f8@75 2@95 hold@145"
}

// Filler 7 has been on air since frame 50, and it's now frame 500.
fn long_filler_on_air(shortest: Int?, items: [Item]) -> Channel {
  var channel = Channel(Settings { preroll: 50, notice: 125, horizon: 90_000 }, 0, [])
  _ = channel.set_fillers([filler(7, 3000, shortest)])
  _ = channel.append(items)
  _ = channel.run_to(500)
  channel
}

test "a filler that a fixed start cuts is used again once it has rested" {
  var channel = long_filler_on_air(100, [
    recorded(1, 500, fixed_start: 3050),
    recorded(2, 500, fixed_start: 6000),
  ])
  _ = channel.set_fixed_start(1, 1000)
  expect channel.outline() == "f7@500 1@1000 f7@1500 hold@4500 f7@4625 2@6000 hold@6500"
  expect channel.run_to(1500).has(switch_to(1500, :filler(7)))
}

test "a filler plays on if the start that would have cut it is moved back" {
  var channel = long_filler_on_air(each(none, some(100)), [recorded(1, 500, fixed_start: 3050)])
  _ = channel.set_fixed_start(1, 1000)
  _ = channel.run_to(each(500, 1000))
  _ = channel.set_fixed_start(1, 3050)
  expect channel.run_to(3050).filter(instruction => instruction is :switch_to(_))
    == [switch_to(3050, :item(1))]
}

test "a filler that was to be shortened plays for longer if its gap grows" {
  var channel = long_filler_on_air(100, [recorded(1, 500, fixed_start: 1000)])
  _ = channel.set_fixed_start(1, 4000)
  expect channel.outline() == "f7@500 hold@3050 f7@3175 1@4000 hold@4500"
}

test "a filler on air is shortened for an exact fit, but only as far as it permits" {
  (shortest, outline) = each((1950, "f7@500 f8@2000 "), (1951, "f7@500 hold@3050 "))
  var channel = long_filler_on_air(shortest, [recorded(1, 500, fixed_start: 4000)])
  _ = channel.set_fillers([filler(7, 3000, shortest), filler(8, 2000)])
  expect channel.outline() == outline + "1@4000 hold@4500"
}

test "a filler on air gives way to a program, but not to one that's left out anyway" {
  (length, outline) = each((3000, "f7@500 1@1000 "), (3501, "f7@500 hold@3050 "))
  var channel = long_filler_on_air(none, [
    recorded(1, length, fixed_start: 3050),
    recorded(2, 500, fixed_start: 4000),
  ])
  _ = channel.set_fixed_start(1, none)
  expect channel.outline() == outline + "2@4000 hold@4500"
}

test "fillers that are shorter than the preroll outlast a report about something else" {
  var channel = channel_with([recorded(1, 50, fixed_start: 10), recorded(2, 50, fixed_start: 64)])
  _ = channel.set_fillers([filler(7, 2), filler(8, 2)])
  _ = channel.run_to(59)
  expect channel.outline() == "1@59 f7@60 f8@62 2@64 hold@114"
  _ = channel.fail_media(99)
  expect channel.outline() == "1@59 f7@60 f8@62 2@64 hold@114"
}

test "a gap of hours doesn't open with a filler that isn't ready" {
  var channel =
    channel_with([recorded(1, 50, fixed_start: 10), recorded(2, 50, fixed_start: 300_060)])
  _ = channel.set_fillers([filler(7, 300_000), filler(8, 1000), filler(9, 500)])
  _ = channel.run_to(59)
  _ = channel.set_fixed_start(2, 250_000)
  expect channel.outline().starts_with("1@59 f9@60 f8@560 f9@1560 ")
  expect channel.outline().ends_with(" f8@248060 f9@249060 hold@249560 2@250000 hold@250050")
}

test "a filler on air plays on until the item after it is ready" {
  var channel = long_filler_on_air(100, [recorded(1, 500, fixed_start: 1000), recorded(2, 500)])
  _ = channel.run_to(990)
  _ = channel.fail_media(1)
  _ = channel.set_fixed_start(1, none)
  expect channel.outline() == "f7@990 2@1040 hold@1540"
}

test "a filler's rest outlasts a change of plan" {
  var channel = channel_with([recorded(1, 50, fixed_start: 100)])
  _ = channel.set_fillers([filler(7, 20)])
  _ = channel.run_to(26)
  _ = channel.set_fillers([filler(7, 20)])
  expect channel.outline() == "hold@26 f7@35 hold@55 f7@65 hold@85 1@100 hold@150"
}

test "a gap gets its fillers once the fixed start before it is within the horizon" {
  var channel =
    channel_with([recorded(1, 50, fixed_start: 2000), recorded(2, 50, fixed_start: 2070)])
  _ = channel.set_fillers([filler(7, 20), filler(8, 20)])
  _ = channel.run_to(999)
  expect channel.outline().ends_with(" 1@2000 hold@2050 2@2070 hold@2120")
  _ = channel.run_to(1000)
  expect channel.outline().ends_with(" 1@2000 f8@2050 2@2070 hold@2120")
}

test "bad fillers are refused" {
  var channel = channel_with([])
  expect channel.set_fillers([filler(7, each(0, end_of_time + 1))]) fails :bad_filler(7)
  expect channel.set_fillers([filler(7, 10, shortest: each(0, 11))]) fails :bad_filler(7)
  expect channel.set_fillers([filler(7, 10), filler(7, 20)]) fails :duplicate_filler(7)
}

test "media that fails on air is replaced at once, and the news stays put" {
  var channel = ski_day()
  _ = channel.set_fillers([filler(7, 500, shortest: 10)])
  _ = channel.run_to(100)
  expect channel.fail_media(1).has(switch_to(100, :item(2)))
  expect channel.outline() == "2@100 3@120 4@140 f7@240 5@450 hold@550"

  _ = channel.run_to(300)
  expect channel.fail_media(7).has(switch_to(300, :holding))
  expect channel.outline() == "hold@300 5@450 hold@550"
}

test "a trailer that fails doesn't leave the program after it unprepared" {
  var channel = channel_with([live(1, 50), optional(2, 20), recorded(3, 100)])
  _ = channel.run_to(30)
  _ = channel.fail_media(2)
  expect channel.ski_ends_at(30) == "3@30 hold@130"
}

test "trailers that aren't ready are waited for, if the holding picture would come up anyway" {
  (clips, outline): (List<FillerClip>, Str) =
    each(([], "1@58 hold@60 3@63 4@93 hold@123 "), ([filler(7, 90)], "1@58 f7@60 "))
  var channel = channel_with([
    recorded(1, 50, fixed_start: 10),
    optional(2, 30),
    optional(3, 30),
    optional(4, 30),
    recorded(5, 50, fixed_start: 150),
  ])
  _ = channel.set_fillers(clips)
  _ = channel.run_to(58)
  _ = channel.fail_media(2)
  expect channel.outline() == outline + "5@150 hold@200"
}

test "a program that fails gives its time back to the trailers" {
  var channel = ski_day()
  _ = channel.expect_live(1, 350)
  expect channel.outline() == "hold@0 1@10 4@360 5@450 hold@550"
  _ = channel.fail_media(4)
  expect channel.outline() == "hold@0 1@10 2@360 3@380 hold@400 5@450 hold@550"
  _ = channel.restore_media(4)
  expect channel.outline() == "hold@0 1@10 4@360 5@450 hold@550"
}

test "a fixed start holds when its own media has failed" {
  var channel = channel_with([live(1, 50), recorded(2, 50, fixed_start: 100), recorded(3, 50)])
  _ = channel.fail_media(2)
  _ = channel.run_to(96)
  expect channel.outline() == "1@96 3@100 hold@150"

  _ = channel.run_to(101)
  _ = channel.restore_media(2)
  expect channel.outline() == "3@101 hold@150"
}

test "an operator can hold the news at the last moment, and the magazine comes back" {
  var channel = ski_day()
  _ = channel.run_to(each(449, 450))
  expect channel.set_fixed_start(5, 600).has(:cancel(Switch { at: 450, source: :item(5) }))
  expect channel.ski_ends_at(500) == "4@500 5@600 hold@700"
}

test "an operator can let the news wait for the skiing" {
  var channel = ski_day()
  _ = channel.set_fixed_start(5, none)
  expect channel.ski_ends_at(1000) == "2@1000 3@1020 4@1040 5@1140 hold@1240"
}

test "a trailer that's on air is cut before a program is" {
  var channel = channel_with([optional(1, 50), recorded(2, 100, shortest: 10), recorded(3, 10)])
  _ = channel.run_to(20)
  _ = channel.set_fixed_start(3, 130)
  expect channel.outline() == "1@20 2@30 3@130 hold@140"
  _ = channel.set_fixed_start(3, 119)
  expect channel.outline() == "2@20 3@119 hold@129"
}

test "an order that can't be carried out is refused" {
  var channel = ski_day()
  _ = channel.run_to(100)
  expect channel.set_fixed_start(1, 200) fails :already_started(1)
  expect channel.set_fixed_start(2, 200) fails :not_a_program(2)
  expect channel.set_fixed_start(4, 450) fails :out_of_order(4)
  expect channel.set_fixed_start(5, 104) fails :too_soon(5)
  expect channel.set_fixed_start(5, end_of_time) fails :bad_frame
  expect channel.set_fixed_start(6, 200) fails :unknown_item(6)
}

test "the operator can see what will be lost, and why" {
  var channel = ski_day()
  expect channel.losses().is_empty()

  _ = channel.run_to(100)
  _ = channel.append([optional(6, 20, promotes: 5)])
  _ = channel.fail_media(3)
  _ = channel.expect_live(1, 350)
  expect channel.losses() == [
    Loss { id: 2, frames: 0, reason: :no_time },
    Loss { id: 3, frames: 0, reason: :failed_media },
    Loss { id: 4, frames: 90, reason: :no_time },
    Loss { id: 6, frames: 0, reason: :stale_trailer },
  ]

  _ = channel.expect_live(1, 500)
  expect channel.losses()[0] == Loss { id: 1, frames: 440, reason: :no_time }
}

const broadcast_settings = Settings { preroll: 50, notice: 125, horizon: 90_000 }

// Skiing that never ends, the news at 10,000, a magazine and a film. The news's media fails at
// `failure`, and it's then frame `now`.
fn news_blip(failure: Int, now: Int, news: Item = live(2, 45_000, fixed_start: 10_000)) -> Channel {
  var channel = Channel(broadcast_settings, 0, [])
  _ = channel.append([
    live(1, 5000, fixed_start: 100),
    news,
    recorded(3, 6000),
    recorded(4, 9000, fixed_start: 62_000),
  ])
  _ = channel.run_to(failure)
  _ = channel.fail_media(2)
  _ = channel.run_to(now)
  channel
}

test "the news joins late if its feed comes back within the preroll" {
  var channel = news_blip(failure: 9970, now: 9980)
  expect channel.restore_media(2) == [
    :cancel(Switch { at: 10_020, source: :item(3) }),
    :release(:item(3)),
    :prepare(:item(2)),
    switch_to(10_030, :item(2)),
  ]
  expect channel.outline() == "1@9980 hold@10000 2@10030 3@55000 hold@61000 4@62000 hold@71000"

  // It's among the losses before its start, during the wait and on air.
  expect channel.run_to(each(9980, 10_010, 10_030, 20_000)).all(given => given is :prepare(_))
  expect channel.losses().last() == Loss { id: 2, frames: 44_970, reason: :failed_media }
}

// Carries out these instructions and those up to `end`, and writes the switches that are made.
fn Channel.switches_until(edit self, end: Int, instructions: [Instruction] = []) -> Text {
  var switches = List<Switch>()
  for instruction in instructions + @run_to(end) {
    if instruction is :switch_to(switch) { switches.push(switch) }
    if instruction is :cancel(switch) { switches.retain(each => each != switch) }
  }

  switches.map(switch => label(switch.source, switch.at)).join(" ")
}

test "the news is on time if its feed has worked for the whole preroll" {
  var channel = news_blip(failure: 9000, now: 9950)
  expect channel.switches_until(11_000, channel.restore_media(2)) == "2@10000"
  expect channel.losses().is_empty()
}

test "the news can be joined until its start has aired with the feed failed" {
  (now, switches) = each((10_000, "hold@10000 2@10050"), (10_001, ""))
  var channel = news_blip(failure: 9000, now)
  expect channel.switches_until(11_000, channel.restore_media(2)) == switches
  expect channel.plan()[0].source == :item(if now == 10_000 { 2 } else { 3 })
}

test "the news is over if its feed fails again during the wait" {
  var channel = news_blip(failure: 9970, now: 9980)
  var instructions = channel.restore_media(2) + channel.run_to(10_010)
  instructions.append(channel.fail_media(2))
  expect channel.losses() == [Loss { id: 2, frames: 0, reason: :failed_media }]

  instructions.append(channel.run_to(10_011))
  instructions.append(channel.restore_media(2))
  expect channel.switches_until(11_000, instructions) == "3@10051"
}

test "a program that would be over before it's ready is skipped, and its media is restored" {
  (length, outline, frames) = each(
    (40, "3@10000 hold@16000", 0),
    (50, "3@10000 hold@16000", 0),
    (51, "hold@10000 2@10050 3@10051 hold@16051", 1),
  )
  var channel = news_blip(failure: 9000, now: 10_000, recorded(2, length, fixed_start: 10_000))
  _ = channel.append([Item { ..recorded(5, 100), media: 2 }])
  _ = channel.restore_media(2)
  expect channel.outline() == outline + " 4@62000 5@71000 hold@71100"
  expect channel.losses().last() == Loss { id: 2, frames, reason: :failed_media }
}

test "a late program that the next fixed start would cut first comes back if that start is moved" {
  var channel = news_blip(failure: 9000, now: 9980)
  _ = channel.set_fixed_start(3, 10_030)
  _ = channel.restore_media(2)
  expect channel.outline().starts_with("1@9980 hold@10000 3@10030 ")

  _ = channel.run_to(9990)
  _ = channel.set_fixed_start(3, 20_000)
  expect channel.outline().starts_with("1@9990 hold@10000 2@10040 3@20000 ")
}

test "a late program counts as started from its fixed start" {
  var channel = news_blip(failure: 9970, now: 9980)
  _ = channel.restore_media(2)
  _ = channel.run_to(10_001)
  expect channel.set_fixed_start(2, 20_000) fails :already_started(2)
  expect channel.end_live(1, 10_001) fails :already_over(1)

  _ = channel.end_live(2, 30_000)
  expect channel.outline().starts_with("hold@10001 2@10030 3@30000 ")
}

test "a late program is on time again if an operator moves its start" {
  var channel = news_blip(failure: 9970, now: 9980)
  _ = channel.restore_media(2)
  _ = channel.set_fixed_start(2, 10_030)
  expect channel.outline().starts_with("1@9980 2@10030 3@55030 ")
  expect channel.losses().all(loss => loss.id != 2)
}

test "a stall doesn't make a program late, and nor does restoring media that hadn't failed" {
  var channel = channel_with([recorded(1, 50, fixed_start: 10), recorded(2, 50, fixed_start: 200)])
  _ = channel.advance(198)
  _ = channel.restore_media(2)
  expect channel.outline() == "hold@198 2@200 hold@250"
}

// Program 1 is fixed at 100, and the news is program 2. A recording leaves a gap from `opens`, and
// a live program is expected to last until the news.
fn gap_before(news: Int, clips: [FillerClip], opens: Int = 1100, is_live: Bool = false) -> Channel {
  var channel = Channel(broadcast_settings, 0, [])
  _ = channel.set_fillers(clips)
  first = if is_live {
    live(1, news - 100, fixed_start: 100)
  } else {
    recorded(1, opens - 100, fixed_start: 100)
  }

  _ = channel.append([first, recorded(2, 1000, fixed_start: news)])
  channel
}

// Returns the switches up to the news, if that live program ends at `opens` without warning.
fn sudden_gap(news: Int, clips: [FillerClip], opens: Int = 1100) -> Text {
  var channel = gap_before(news, clips, is_live: true)
  _ = channel.run_to(opens)
  channel.switches_until(news, channel.end_live(1, opens))
}

fn three_fillers() -> List<FillerClip> {
  [filler(7, 3000, shortest: 250), filler(8, 7500, shortest: 375), filler(9, 625)]
}

test "fillers repeat in a gap that's longer than all of them" {
  (next_start, switches) = each(
    (12_125, "f7@1000 f8@4000 f9@11500 2@12125"),
    (12_225, "f7@1000 f8@4000 f9@11350 f7@11975 2@12225"),
    (19_000, "f7@1000 f8@4000 f9@11500 f7@12125 f8@15125 2@19000"),
  )
  var channel = gap_before(next_start, three_fillers(), opens: 1000)
  expect channel.switches_until(next_start) == switches
}

test "the filler on air is shortened to make room for a repeat, and then keeps that end" {
  var channel = gap_before(4625, [filler(7, 3000, shortest: 250), filler(9, 625)], opens: 1000)
  _ = channel.run_to(2000)
  _ = channel.set_fixed_start(2, 4725)
  expect channel.outline() == "f7@2000 f9@3850 f7@4475 2@4725 hold@5725"
  _ = channel.run_to(3849)
  _ = channel.fail_media(99)
  expect channel.outline() == "f7@3849 f9@3850 f7@4475 2@4725 hold@5725"
}

test "a lone filler repeats after each rest" {
  var channel = gap_before(4500, [filler(7, 1000)], opens: 1000)
  expect channel.switches_until(4500)
    == "f7@1000 hold@2000 f7@2125 hold@3125 f7@3250 hold@4250 2@4500"
}

test "no holding picture airs in a gap of a day, or in one with no end in sight" {
  (next_start, end) = each((2_161_000, 2_161_000), (100_000_000_000_000, 20_000_000))
  var channel = gap_before(next_start, three_fillers(), opens: 1000)
  for now in 1000..=end by 75 {
    for instruction in channel.advance(now) {
      expect instruction is not :switch_to(Switch { source: :holding, .. })
    }
  }
}

test "the gaps after a very long one get their repeats in time, so a wide horizon isn't slow" {
  var channel = Channel(Settings { ..settings, horizon: end_of_time - 1 }, 0, [])
  _ = channel.set_fillers([filler(7, 20, shortest: 10), filler(8, 15, shortest: 10)])
  _ = channel.append(List.filled_by(100, id => recorded(id, 50, fixed_start: (id + 1) * 50_000)))
  expect channel.plan().size < 2500
  expect not channel.switches_until(100_000).contains("hold")
}

test "the far end of a very long gap is filled before it airs, and still fits" {
  var channel = channel_with([recorded(1, 50, fixed_start: 100_000)])
  _ = channel.set_fillers([filler(7, 20, shortest: 10), filler(8, 15, shortest: 10)])
  expect channel.plan().count(slot => slot.source is :filler(_)) == 2002
  expect not channel.switches_until(100_000).contains("hold")
}

// A film from 100, a trailer, the magazine that it's for, and the news at 10,000.
fn film_night(now: Int) -> Channel {
  var channel = Channel(broadcast_settings, 0, [])
  _ = channel.append([
    recorded(1, 6000, fixed_start: 100),
    optional(2, 500, promotes: 3),
    recorded(3, 3000, shortest: 2000),
    live(4, 5000, fixed_start: 10_000),
  ])
  _ = channel.run_to(now)
  channel
}

const after_the_film = "2@6100 3@6600 hold@9600 4@10000 hold@15000"

fn insert(item: Item, before: ItemId? = none) -> Change { :insert(Insertion { item, before }) }

fn move(id: ItemId, before: ItemId? = none) -> Change { :move(Move { id, before }) }

test "a quiz is inserted and removed again, and its id stays used" {
  var channel = film_night(1000)
  _ = channel.edit_order([insert(recorded(5, 800), before: 2)])
  expect channel.outline() == "1@1000 5@6100 3@6900 hold@9900 4@10000 hold@15000"

  _ = channel.run_to(2000)
  expect channel.edit_order([:remove(5)])
    == [:release(:item(5)), :prepare(:item(2)), :prepare(:item(3))]
  expect channel.outline() == "1@2000 {after_the_film}"
  expect channel.losses().is_empty()
  expect channel.append([recorded(5, 800)]) fails :duplicate_item(5)
}

test "a program that's removed isn't a loss, but its trailer is stale, even on air" {
  (now, outline, frames) = each((1000, "1@1000 hold@6100", 0), (6200, "hold@6200", 100))
  var channel = film_night(now)
  _ = channel.edit_order([:remove(3)])
  expect channel.outline() == "{outline} 4@10000 hold@15000"
  expect channel.losses() == [Loss { id: 2, frames, reason: :stale_trailer }]
}

test "a program is removed with its fixed start, even at that very frame" {
  var channel = ski_day()
  _ = channel.run_to(450)
  expect channel.edit_order([:remove(5)]).has(:cancel(Switch { at: 450, source: :item(5) }))
  expect channel.ski_ends_at(500) == "2@500 3@520 4@540 hold@640"
}

test "an item can be moved either way, and a trailer airs only while it's before its program" {
  (change, outline) = each(
    (move(3, before: 2), "3@6100 hold@9100 4@10000 hold@15000"),
    (move(2, before: 4), "3@6100 hold@9100 4@10000 hold@15000"),
    (move(3), "2@6100 hold@6600 4@10000 3@15000 hold@18000"),
    (move(4, before: 2), "hold@6100 4@10000 2@15000 3@15500 hold@18500"),
    (move(3, before: each(3, 4)), after_the_film),
  )
  var channel = film_night(1000)
  _ = channel.edit_order([change])
  expect channel.outline() == "1@1000 {outline}"
}

test "fixed starts need be in order only once the whole edit is done" {
  var channel = film_night(1000)
  _ = channel.append([recorded(6, 1000, fixed_start: 20_000)])
  expect channel.edit_order([move(6, before: 4)]) fails :out_of_order(4)

  _ = channel.edit_order([move(6, before: 4), :remove(4)])
  expect channel.outline() == "1@1000 2@6100 3@6600 hold@9600 6@20000 hold@21000"
}

test "one bad change refuses the whole edit, and leaves its new ids free" {
  (change, refusal): (Change, Refusal) = each(
    (:remove(1), :already_started(1)),
    (move(3, before: 1), :already_started(1)),
    (:remove(2), :already_over(2)),
    (move(6), :already_over(6)),
    (move(9), :unknown_item(9)),
    (:replace(recorded(1, 10)), :already_started(1)),
    (:replace(live(6, 10)), :already_over(6)),
    (:replace(recorded(3, 10, shortest: 11)), :bad_length(3)),
    (:replace(recorded(3, 10, fixed_start: 10_001)), :out_of_order(4)),
    (insert(recorded(7, 10), before: 7), :unknown_item(7)),
    (insert(recorded(1, 10)), :duplicate_item(1)),
    (insert(recorded(2, 10)), :duplicate_item(2)),
    (insert(recorded(5, 10)), :duplicate_item(5)),
    (insert(recorded(7, 0)), :bad_length(7)),
    (insert(recorded(7, 10, fixed_start: 1049), before: 3), :too_soon(7)),
    (insert(recorded(7, 10, fixed_start: 10_000)), :out_of_order(7)),
  )
  var channel = film_night(1000)
  _ = channel.append([live(6, 100)])
  _ = channel.end_live(6, 1000)

  quiz = insert(recorded(5, 800), before: 2)
  expect channel.edit_order([quiz, :remove(2), change]) fails refused and refused == refusal
  expect channel.outline() == "1@1000 {after_the_film}"
  _ = channel.edit_order([quiz])
}

test "the instructions give only an edit's net change" {
  var channel = film_night(6000)
  changes: List<Change> = [
    insert(recorded(5, 800), before: 2),
    move(2),
    :remove(5),
    move(2, before: 3),
  ]
  expect channel.edit_order(changes).is_empty()
}

fn Item.on_media(self, media: MediaId) -> Item { Item { ..self, media } }

test "a program that's replaced keeps its trailer, and new media is prepared afresh" {
  (media, instructions): (MediaId, List<Instruction>) =
    each((3, []), (33, [:release(:item(3)), :prepare(:item(3))]))
  var channel = film_night(1000)
  expect channel.edit_order([:replace(recorded(3, 3400).on_media(media))]) == instructions
  expect channel.outline() == "1@1000 2@6100 3@6600 4@10000 hold@15000"
}

test "new media gets its preroll, unless the same edit takes it back" {
  var channel = film_night(6590)
  magazine = recorded(3, 3000)
  expect channel.edit_order([:replace(magazine.on_media(33)), :replace(magazine)]).is_empty()

  _ = channel.edit_order([:replace(magazine.on_media(33))])
  expect channel.outline() == "2@6590 hold@6600 3@6640 hold@9640 4@10000 hold@15000"
}

test "a fixed start that's new, or has new media, has to be the preroll away" {
  news = live(4, 4000, fixed_start: 10_000)
  var channel = film_night(9950)
  _ = channel.edit_order([:replace(news.on_media(44))])
  _ = channel.run_to(9951)
  expect channel.edit_order([
    :replace(each(news, live(4, 4000, fixed_start: 9999).on_media(44))),
  ]) fails :too_soon(4)

  _ = channel.edit_order([:replace(live(4, 3000, fixed_start: 10_000).on_media(44))])
  expect channel.outline() == "hold@9951 4@10000 hold@13000"
}

// It's inserted at the end, and taken.
fn Channel.break_in(edit self, flash: Item, rest: ItemId? = none) -> List<Instruction> {
  @edit_order([insert(flash)]) + @take_program(flash.id, rest)
}

test "a program that's being kept prepared is taken at once, and the film is over" {
  var channel = film_night(2000)
  instructions = channel.take_program(3, none)
  expect channel.losses() == [
    Loss { id: 1, frames: 1900, reason: :no_time },
    Loss { id: 2, frames: 0, reason: :stale_trailer },
  ]
  expect channel.switches_until(10_000, instructions) == "3@2000 hold@5000 4@10000"
}

test "what's on air plays until a taken program is ready, and costs no optional item" {
  var channel = film_night(2000)
  _ = channel.break_in(live(5, 1000))
  expect channel.outline() == "1@2000 5@2050 2@3050 3@3550 hold@6550 4@10000 hold@15000"
}

test "a trailer plays until the take too, and nothing else starts in the wait" {
  (now, outline) = each((6200, "2@6200 5@6250 3@7250 "), (6080, "1@6080 hold@6100 5@6130 3@7130 "))
  var channel = film_night(now)
  _ = channel.set_fillers([filler(7, 100, shortest: 1)])
  _ = channel.break_in(live(5, 1000))
  expect channel.outline() == outline + "4@10000 hold@15000"
}

test "a taken program is never left out, but the next fixed start cuts it" {
  var channel = film_night(9949)
  _ = channel.break_in(recorded(5, 1000))
  expect channel.outline() == "hold@9949 5@9999 4@10000 hold@15000"
}

test "a take that can't be carried out is refused" {
  var channel = film_night(2000)
  _ = channel.append([recorded(5, 100), live(6, 100), recorded(7, 100)])
  _ = channel.fail_media(5)
  _ = channel.end_live(6, 2000)
  expect channel.take_program(1, none) fails :already_started(1)
  expect channel.take_program(2, none) fails :not_a_program(2)
  expect channel.take_program(4, none) fails :has_fixed_start(4)
  expect channel.take_program(5, none) fails :media_has_failed(5)
  expect channel.take_program(6, none) fails :already_over(6)
  expect channel.take_program(9, none) fails :unknown_item(9)
  for id in [1, 2, 7] { expect channel.take_program(7, id) fails :duplicate_item(_) }

  _ = channel.take_program(7, none)
  _ = channel.run_to(2050)
  expect channel.take_program(each(3, 7), none) fails :take_pending(7)
  _ = channel.run_to(2051)
  _ = channel.take_program(3, none)

  var late = film_night(9950)
  expect late.break_in(live(5, 1000)) fails :fixed_start_comes_first(5)
}

test "a take lapses if the feed fails, and the flash goes back to its place" {
  var channel = film_night(2000)
  var instructions = channel.break_in(live(5, 1000), rest: each(none, some(11)))
  instructions.append(channel.run_to(each(2020, 2050)))
  instructions.append(channel.fail_media(5))
  instructions.append(channel.restore_media(5))
  expect channel.switches_until(15_000, instructions) == "2@6100 3@6600 hold@9600 4@10000"
  _ = channel.end_live(4, 15_000)
  expect channel.outline() == "5@15000 hold@16000"
}

test "a take lapses if an edit, an order or a report rules it out" {
  var channel = film_night(2000)
  _ = channel.break_in(live(5, 1000))
  _ = match each(0..6) {
    0 => channel.edit_order([:remove(5)])
    1 => channel.edit_order([:replace(optional(5, 1000))])
    2 => channel.end_live(5, 2000)
    3 => channel.set_fixed_start(5, 20_000)
    4 => channel.set_fixed_start(4, 2050) + channel.set_fixed_start(4, 10_000)
    else => channel.edit_order([insert(recorded(6, 10, fixed_start: 2050), before: 2)])
      + channel.edit_order([:remove(6)])
  }

  expect channel.outline().starts_with("1@2000 2@6100 3@6600 hold@9600 4@10000 ")
}

test "a take outlasts an edit, and waits for new media" {
  (change, outline) = each(
    (move(5, before: 3), "1@2020 5@2050 2@3050 "),
    (insert(recorded(6, 10), before: 2), "1@2020 5@2050 6@3050 "),
    (:replace(live(5, 500).on_media(55)), "1@2020 5@2070 2@2570 "),
  )
  var channel = film_night(2000)
  _ = channel.break_in(live(5, 1000))
  _ = channel.run_to(2020)
  _ = channel.edit_order([change])
  expect channel.outline().starts_with(outline)
}

test "what follows if a take lapses is kept prepared, though the take would drop it" {
  var channel = film_night(6080)
  _ = channel.break_in(live(5, 3800))
  _ = channel.run_to(6099)
  _ = channel.fail_media(5)
  expect channel.outline() == "1@6099 {after_the_film}"
}

test "the operator goes back to the skiing, and the filler plays until it's ready" {
  var channel = Channel(broadcast_settings, 0, [])
  _ = channel.set_fillers([filler(7, 5000)])
  _ = channel.append([live(1, 9000, fixed_start: 100), live(2, 5000, fixed_start: 10_000)])
  _ = channel.run_to(2000)

  var instructions = channel.fail_media(1) + channel.run_to(2250) + channel.restore_media(1)
  instructions.append(channel.edit_order([insert(live(3, 6850).on_media(1), before: 2)]))
  instructions.append(channel.take_program(3, none))
  expect channel.switches_until(10_000, instructions) == "f7@2000 3@2300 2@10000"
}

test "a filler carries on to its planned end if the take lapses" {
  var channel = long_filler_on_air(100, [recorded(1, 500, fixed_start: 4000)])
  _ = channel.set_fillers([filler(7, 3000, shortest: 100), filler(8, 4000, shortest: 100)])
  outline = channel.outline()
  _ = channel.break_in(live(5, 1000))
  _ = channel.edit_order([:remove(5)])
  expect channel.outline() == outline
}

test "a late program is still joined if the take that would have cut its wait lapses" {
  var channel = news_blip(failure: 9970, now: 9980, recorded(2, 100, fixed_start: 10_000))
  _ = channel.restore_media(2)
  _ = channel.run_to(10_010)
  _ = channel.take_program(3, none)
  expect channel.outline().starts_with("hold@10010 3@10020 ")

  _ = channel.run_to(10_015)
  expect channel.edit_order([:remove(3)]).has(switch_to(10_030, :item(2)))
}

// At 2,000 a live flash breaks into the film, whose rest is item 11.
fn interrupted_film(now: Int) -> Channel {
  var channel = film_night(2000)
  _ = channel.break_in(live(5, 1000), rest: 11)
  _ = channel.run_to(now)
  channel
}

test "the film resumes after a flash, at the first frame that viewers missed" {
  (end, switches, losses): (Int, Str, List<Loss>) = each(
    (3050, "11@3050 3@7100", [no_time(2, 0), no_time(3, 2900)]),
    (7000, "11@7000", [no_time(11, 3000), no_time(2, 0), no_time(3, 0)]),
  )
  var channel = film_night(2000)
  var instructions = channel.break_in(live(5, 1000), rest: 11)
  expect instructions.has(:prepare(:item(11))) and channel.resume_frame(11) == 1950
  expect channel.losses() == [no_time(2, 0), no_time(3, 2900)]

  instructions.append(channel.run_to(end))
  instructions.append(channel.end_live(5, end))
  expect channel.losses() == losses and channel.resume_frame(11) == 1950
  expect channel.switches_until(10_000, instructions) == "5@2050 {switches} 4@10000"
}

fn no_time(id: ItemId, frames: Frame) -> Loss { Loss { id, frames, reason: :no_time } }

test "a rest can be interrupted again" {
  var channel = interrupted_film(3050)
  _ = channel.end_live(5, 3050)
  _ = channel.run_to(4000)
  instructions = channel.break_in(recorded(6, 200), rest: 12)
  expect [11, 12, 6, 1].map(id => channel.resume_frame(id)) == [some(1950), some(2950), none, none]
  expect channel.switches_until(10_000, instructions) == "6@4050 12@4250 3@7300 4@10000"
}

test "a rest can be moved or removed, even before the cut, but not replaced or fixed" {
  (change, outline) = each(
    (move(11, before: 4), " 3@3050 11@5950 4@10000 hold@15000"),
    (:remove(11), " 2@3050 3@3550 hold@6550 4@10000 hold@15000"),
  )
  var channel = interrupted_film(each(2020, 2500))
  expect channel.edit_order([:replace(recorded(11, 100))]) fails :already_started(11)
  expect channel.set_fixed_start(11, 5000) fails :already_started(11)
  _ = channel.edit_order([change])
  expect channel.outline().ends_with(outline)
}

test "no trailer airs for a program that was interrupted, under either id" {
  var channel = interrupted_film(each(2020, 2500))
  _ = channel.edit_order([:remove(3), insert(optional(6, 10, promotes: each(1, 11)), before: 11)])
  expect channel.losses()[0] == Loss { id: 6, frames: 0, reason: :stale_trailer }
}

test "a rest is shortened as its program permits, counting what has aired, but never left out" {
  (cut, length, outline) = each(
    (130, 260, "11@140 2@190"),
    (130, 261, "11@140 hold@340"),
    (230, 209, "11@240 2@241"),
    (230, 210, "11@240 hold@340"),
  )
  var channel = channel_with([
    recorded(1, 320, shortest: 170, fixed_start: 10),
    recorded(2, length),
    recorded(3, 50, fixed_start: 450),
  ])
  _ = channel.run_to(cut - 5)
  _ = channel.break_in(recorded(5, 10), rest: 11)
  expect channel.outline().ends_with(" 5@{cut} {outline} 3@450 hold@500")
}

test "a live program is rejoined for what was left of it, and its end is reported anew" {
  var channel = ski_day()
  _ = channel.run_to(100)
  _ = channel.expect_live(1, 190)
  _ = channel.break_in(recorded(6, 20), rest: 11)
  expect channel.outline().starts_with("1@100 6@105 11@125 2@220 ")
  expect channel.resume_frame(11) is none

  _ = channel.run_to(250)
  expect channel.end_live(1, 250) fails :already_over(1)
  expect channel.end_live(11, 250).has(switch_to(250, :item(2)))
}

test "until the cut, a live rest follows the reports, and those under its own id come first" {
  var channel = ski_day()
  _ = channel.run_to(100)
  _ = channel.break_in(recorded(6, 20), rest: 11)
  _ = channel.end_live(1, 103)
  expect channel.outline().starts_with("1@100 hold@103 6@105 2@125 ")
  _ = channel.expect_live(1, 195)
  expect channel.outline().starts_with("1@100 6@105 11@125 2@225 ")

  _ = channel.expect_live(11, 50)
  _ = channel.expect_live(1, 300)
  expect channel.outline().starts_with("1@100 6@105 11@125 2@175 ")
  _ = channel.end_live(11, 100)
  expect channel.outline().starts_with("1@100 6@105 2@125 ")
}

// Live skiing from 100, a film, a flash and the news. At 1,000 the flash is taken, with item 11 as
// the rest. At frame `at`, the skiing is reported to end at `end`. It's then frame 1,020.
fn flash_in_the_skiing(at: Int, end: Int) -> Channel {
  var channel = Channel(broadcast_settings, 0, [])
  _ = channel.append([
    live(1, 5000, fixed_start: 100),
    recorded(2, 3000),
    recorded(3, 1500),
    recorded(4, 1000, fixed_start: 9000),
  ])
  for now in 1..=1020 {
    _ = channel.advance(now)
    if now == at { _ = channel.end_live(1, end) }
    if now == 1000 { _ = channel.take_program(3, 11) }
  }

  channel
}

test "a rest doesn't air and isn't a loss, if its program's reported end has come by its turn" {
  var channel = flash_in_the_skiing(at: each(900, 1020), end: each(2000, 2550))
  expect channel.outline() == "1@1020 3@1050 2@2550 hold@5550 4@9000 hold@10000"
  expect channel.losses().is_empty()
  expect channel.switches_until(2550) == "2@2550" and channel.losses().is_empty()
  expect channel.switches_until(9000) == "hold@5550 4@9000"
}

test "a rest ends at the frame that was reported for its program" {
  var channel = flash_in_the_skiing(at: each(900, 1020), end: 4000)
  expect channel.switches_until(2600) == "11@2550" and channel.losses().is_empty()
  expect channel.switches_until(9000) == "2@4000 hold@7000 4@9000"
}

test "a rest's reported end can be corrected until it has come" {
  var channel = flash_in_the_skiing(at: 900, end: 4000)
  _ = channel.run_to(each(1020, 2000, 2600))
  _ = channel.end_live(11, 4500)
  expect channel.switches_until(9000).ends_with("2@4500 hold@7500 4@9000")
}

test "a rest whose reported end has come is over, and can't be taken for that frame or later" {
  var channel = flash_in_the_skiing(at: 900, end: 2000)
  _ = channel.run_to(2000)
  expect channel.take_program(11, none) fails :already_over(11)
  expect channel.end_live(11, 3000) fails :already_over(11)
  expect channel.expect_live(11, 3000) fails :already_over(11)
  expect channel.edit_order([move(11)]) fails :already_over(11)
}

test "a rest is rejoined until its reported end if the flash fails, and the film is ready then" {
  (now, switches) = each((1500, "11@1500 2@2000"), (1999, "11@1999 2@2000"), (2000, "2@2000"))
  var channel = flash_in_the_skiing(at: 900, end: 2000)
  _ = channel.run_to(now)
  expect channel.switches_until(3000, channel.fail_media(3)) == switches
}

test "a rest that's interrupted again still ends at the frame that was reported for its program" {
  var channel = flash_in_the_skiing(at: 900, end: 4000)
  var instructions = channel.run_to(2700)
  instructions += channel.edit_order([insert(recorded(5, 500), before: 2)])
  instructions += channel.take_program(5, 12)
  expect channel.switches_until(9000, instructions)
    == "11@2550 5@2750 12@3250 2@4000 hold@7000 4@9000"
}

test "a rest that's moved to after its reported end never airs, and isn't a loss" {
  var channel = flash_in_the_skiing(at: 900, end: 4000)
  _ = channel.run_to(1500)
  instructions = channel.edit_order([move(11, before: 4)])
  expect channel.losses().is_empty()
  expect channel.switches_until(9000, instructions) == "2@2550 hold@5550 4@9000"
}

test "a rest stays on air until its reported end, and optional items get only what's left" {
  var channel = flash_in_the_skiing(at: 900, end: 4000)
  var instructions = channel.run_to(2600)
  instructions += channel.edit_order([
    insert(optional(5, 500), before: 2),
    insert(optional(6, 2000), before: 2),
  ])
  expect channel.losses() == [no_time(6, 0)]
  expect channel.switches_until(9000, instructions) == "11@2550 5@4000 2@4500 hold@7500 4@9000"
}

test "a flash isn't shortened for a film, if the rest would only take up that time" {
  (length, outline) = each((300, "6@105 2@180 3@480 "), (301, "6@105 hold@205 3@480 "))
  var channel = channel_with([
    live(1, 300, fixed_start: 10),
    recorded(2, length),
    recorded(3, 50, fixed_start: 480),
  ])
  _ = channel.run_to(100)
  _ = channel.end_live(1, 180)
  _ = channel.break_in(recorded(6, 100, shortest: 10), rest: 11)
  expect channel.outline().starts_with("1@100 {outline}")
}

test "there's no rest if the take interrupts no program" {
  (now, outline) = each((6050, "1@6050 5@6100 2@6200 "), (6200, "2@6200 5@6250 3@6350 "))
  var channel = film_night(now)
  _ = channel.break_in(recorded(5, 100), rest: 11)
  expect channel.outline().starts_with(outline) and channel.resume_frame(11) is none
  expect channel.losses().all(loss => loss.id == 2)
}

test "there's no rest if the film fails before the cut, or the take lapses" {
  (media, outline) = each((1, "hold@2020 5@2050 2@3050 "), (5, "1@2020 2@6100 "))
  var channel = interrupted_film(2020)
  expect channel.fail_media(media).has(:release(:item(11)))
  expect channel.outline().starts_with(outline)
  expect channel.edit_order([:remove(11)]) fails :already_over(11)
  expect channel.append([recorded(11, 10)]) fails :duplicate_item(11)
}

test "a rest is prepared again if the cut moves" {
  var channel = interrupted_film(2020)
  instructions = channel.edit_order([:replace(live(5, 1000).on_media(55))])
  expect instructions.has(:release(:item(11))) and instructions.has(:prepare(:item(11)))
  expect channel.resume_frame(11) == 1970
}

test "a late recording resumes where viewers left it, or from its start if they never joined it" {
  (now, frame) = each((10_030, 0), (10_031, 31))
  var channel = news_blip(failure: 9970, now: 9980, recorded(2, 100, fixed_start: 10_000))
  _ = channel.restore_media(2)
  _ = channel.run_to(now)
  _ = channel.take_program(3, 12)
  expect channel.resume_frame(12) == frame
}

test "a late recording has no rest if it's over before the cut" {
  var channel = news_blip(failure: 9970, now: 9980, recorded(2, 60, fixed_start: 10_000))
  _ = channel.restore_media(2)
  _ = channel.run_to(10_020)
  _ = channel.fail_media(2)
  _ = channel.restore_media(2)
  _ = channel.break_in(recorded(5, 100), rest: 12)
  expect channel.outline().starts_with("hold@10020 5@10070 3@10170 ")
}

fn trailer(media: Int, length: Int, promotes: ItemId, shortest: Int? = none) -> FillerClip {
  FillerClip { media, length, shortest, promotes }
}

// A film, the news, the weather and a drama, with gaps of 500 at 1,100 and 2,600.
fn two_gaps(clips: [FillerClip], started: [ItemId] = []) -> Channel {
  var channel = Channel(broadcast_settings, 0, started)
  _ = channel.set_fillers(clips)
  _ = channel.append([
    recorded(1, 1000, fixed_start: 100),
    recorded(2, 1000, fixed_start: 1600),
    recorded(3, 1000, fixed_start: 3100),
    recorded(4, 1000, fixed_start: 4100),
  ])
  channel
}

// Writes the switches of that evening, given what's in each gap.
fn evening(first: Str, second: Str) -> Text { "{first}@1100 2@1600 {second}@2600 3@3100 4@4100" }

test "a filler that's a trailer airs only in the gaps before its program" {
  (program, first, second) = each(
    (77, "hold", "hold"),
    (1, "hold", "hold"),
    (2, "f9", "hold"),
    (3, "f9", "f9"),
    (Int.min_value(), "f9", "f9"),
  )
  var channel = two_gaps([trailer(9, 500, program)], started: [77])
  expect channel.outline() == "hold@0 1@100 {evening(first, second)} hold@5100"
  expect channel.switches_until(4100) == evening(first, second)
  expect channel.losses().is_empty()
}

test "a trailer isn't played in the time of a program that's left out, or whose media has failed" {
  var channel = two_gaps([trailer(9, 500, 5), trailer(8, 500, 2), filler(7, 500, shortest: 1)])
  _ = channel.edit_order([insert(recorded(5, 501), before: 2)])
  expect channel.outline().contains(" 1@100 f8@1100 2@1600 f7@2600 ")
  _ = channel.fail_media(2)
  expect channel.outline().contains(" 1@100 f8@1100 f7@1600 hold@2100 f7@2225 ")
}

test "a trailer follows its program when that's added, moved or taken" {
  var channel = two_gaps([trailer(9, 500, 5)])
  _ = channel.edit_order([insert(recorded(5, 100), before: 3)])
  expect channel.outline().contains(" f9@1100 2@1600 5@2600 hold@2700 ")
  _ = channel.edit_order([move(5)])
  expect channel.outline().contains(evening("f9", "f9"))
  _ = channel.run_to(1000)
  _ = channel.take_program(5, none)
  expect not channel.outline().contains("f9")
  _ = channel.fail_media(5)
  expect channel.outline().contains(evening("f9", "f9"))
}

test "no filler is a trailer for a program that was interrupted, under either id" {
  var channel = two_gaps([trailer(9, 100, each(1, 6), shortest: 1)])
  _ = channel.run_to(1000)
  _ = channel.break_in(recorded(5, 100), rest: 6)
  _ = channel.edit_order([move(6)])
  expect not channel.outline().contains("f9")
}

// The trailer for a live match has been on air since 1,100, and it's now 1,200.
fn trailer_on_air() -> Channel {
  var channel = two_gaps([trailer(9, 500, 5), filler(7, 400)])
  _ = channel.append([live(5, 1000)])
  _ = channel.run_to(1200)
  channel
}

test "a trailer on air is cut off if its program ends or is removed, even once it's withdrawn" {
  var channel = trailer_on_air()
  if each(false, true) { _ = channel.set_fillers([filler(7, 400)]) }
  expect channel.outline().starts_with("f9@1200 2@1600 ")

  instructions = if each(false, true) {
    channel.end_live(5, 1200)
  } else {
    channel.edit_order([:remove(5)])
  }

  expect instructions.has(switch_to(1200, :filler(7)))
  expect not channel.outline().contains("f9")
}

test "a trailer on air plays until its program is taken" {
  var channel = trailer_on_air()
  _ = channel.take_program(5, none)
  expect channel.outline().starts_with("f9@1200 5@1250 2@1600 f7@2600 ")
}

test "a filler on air is cut off if it's now said to be for a program that has started" {
  var channel = trailer_on_air()
  _ = channel.set_fillers([trailer(9, 500, 1), filler(7, 400)])
  expect channel.outline().starts_with("f7@1200 2@1600 ")
}

test "a trailer that's cut off rests, even if its clip is now a plain filler" {
  var channel = trailer_on_air()
  _ = channel.set_fillers([filler(9, 500, shortest: 1)])
  _ = channel.end_live(5, 1200)
  expect channel.outline().starts_with("hold@1200 f9@1325 2@1600 ")
}

test "another filler is kept prepared once a trailer can't be played before its program" {
  var channel = two_gaps([filler(8, 500), filler(7, 450), trailer(9, 120, 2)])
  _ = channel.run_to(1480)
  expect channel.advance(1481) == [:release(:filler(9)), :prepare(:filler(7))]
  _ = channel.run_to(1600)
  expect channel.fail_media(2).has(switch_to(1600, :filler(7)))
}

// Airs that evening, in which 7 is Fjord and 8 is Ferry.
fn evening_with(clips: [FillerClip]) -> Text {
  var channel = two_gaps(clips)
  expect channel.losses().is_empty()
  channel.switches_until(4100)
}

test "a trailer is favored over plain fillers, however recently it aired" {
  plain = [filler(7, 500), filler(8, 500)]
  expect evening_with(plain + [trailer(9, 500, 4)]) == evening("f9", "f9")
  expect evening_with(plain + [filler(9, 500)]) == evening("f7", "f8")
}

test "a plain filler that closes the gap beats a trailer that doesn't, or that needs a repeat" {
  expect evening_with([filler(7, 500), trailer(9, 400, 4)]) == evening("f7", "f7")
  expect evening_with([filler(7, 500), trailer(9, 150, 4), trailer(6, 200, 4)])
    == evening("f7", "f7")
}

test "a trailer is shortened to close the gap, but only as far as it permits" {
  expect evening_with([filler(7, 500), trailer(9, 800, 4, shortest: 200)]) == evening("f9", "f9")
  expect evening_with([filler(7, 500), trailer(9, 800, 4, shortest: 600)]) == evening("f7", "f7")
}

test "trailers take turns, even for a program that isn't in the running order" {
  expect evening_with([filler(7, 500), trailer(9, 500, 4), trailer(6, 500, 88)])
    == evening("f9", "f6")
}

test "a trailer whose media has failed is skipped until it's restored, and isn't a loss" {
  var channel = two_gaps([filler(7, 500), filler(8, 500), trailer(9, 500, 4)])
  _ = channel.run_to(500)
  expect channel.switches_until(2000, channel.fail_media(9)) == "f7@1100 2@1600"
  expect channel.losses().is_empty()
  expect channel.switches_until(4100, channel.restore_media(9)) == "f9@2600 3@3100 4@4100"
  expect channel.losses().is_empty()
}

test "a trailer is favored only until its program, and leaves the plain fillers their turns" {
  expect evening_with([filler(7, 500), filler(8, 500), trailer(9, 500, 2)]) == evening("f9", "f7")
}

test "a trailer waits for the next round, even once it has rested" {
  var channel = gap_before(3500, [filler(7, 500), filler(8, 500), trailer(9, 500, 2)], opens: 1000)
  expect channel.switches_until(3500) == "f9@1000 f7@1500 f8@2000 f9@2500 f7@3000 2@3500"
}

test "a trailer gives up its second turn if that closes the gap, and still comes first" {
  var channel = gap_before(2750, [filler(7, 500), filler(8, 450), trailer(9, 300, 2)], opens: 1000)
  expect channel.switches_until(2750) == "f9@1000 f7@1300 f8@1800 f7@2250 2@2750"
}

test "a trailer doesn't crowd out the exact fit of a gap that's too long to search" {
  var channel = gap_before(301_000, [filler(7, 300_000), trailer(9, 500, 2)], opens: 1000)
  expect channel.outline().contains(" f7@1000 2@301000 ")
}

test "a trailer opens a sudden gap if it ties for the shortest filler, and otherwise comes next" {
  expect sudden_gap(2000, [filler(7, 500), trailer(9, 500, 2)], opens: 1500) == "f9@1500 2@2000"
  expect sudden_gap(2000, [filler(7, 300), filler(8, 500), trailer(9, 500, 2)], opens: 1200)
    == "f7@1200 f9@1500 2@2000"
}

test "a trailer isn't kept prepared if it's stale, or in place of a filler that fits more gaps" {
  expect sudden_gap(2000, [filler(7, 500), trailer(9, 100, 1)], opens: 1500) == "f7@1500 2@2000"
  expect sudden_gap(2000, [filler(7, 500, shortest: 100), trailer(9, 100, 2)], opens: 1850)
    == "f7@1850 2@2000"
}

fn ferry_and_ten_trailers() -> List<FillerClip> {
  [filler(8, 7500, shortest: 250)] + List.filled_by(10, i => trailer(20 + i, 750, 2))
}

test "a long filler gives up time to the trailers" {
  (news, last) = each((4100, 23), (4101, 8))
  var channel = gap_before(news, ferry_and_ten_trailers())
  expect channel.switches_until(news) == "f20@1100 f21@1850 f22@2600 f{last}@3350 2@{news}"
}

test "a long filler that opens a sudden gap gives up time to the trailers" {
  expect sudden_gap(4100, ferry_and_ten_trailers()) == "f8@1100 f20@1850 f21@2600 f22@3350 2@4100"
}

test "a long filler on air gives up time to trailers that are added" {
  var channel = gap_before(4100, [filler(8, 7500, shortest: 250)])
  _ = channel.run_to(2000)
  expect channel.switches_until(4100, channel.set_fillers(ferry_and_ten_trailers()))
    == "f20@2600 f21@3350 2@4100"
}

test "a filler of hours gives up time to a trailer, in a gap that's too long to search" {
  expect sudden_gap(300_000, [filler(8, 400_000, shortest: 250), trailer(9, 500, 2)])
    == "f8@1100 f9@299500 2@300000"
}

test "fillers take turns in a long gap, with the trailers first in each round" {
  clips = [filler(7, 3000), filler(8, 3000), trailer(20, 500, 2), trailer(21, 500, 2)]
  (news, last_round) = each((16_100, "f20@15100 f21@15600"), (18_100, "f7@15100"))
  var channel = gap_before(news, clips)
  expect channel.switches_until(news)
    == "f20@1100 f21@1600 f7@2100 f8@5100 f20@8100 f21@8600 f7@9100 f8@12100 {last_round} 2@{news}"
}

test "a plain filler that opens a sudden gap has had its turn in the first round" {
  expect sudden_gap(3500, [filler(7, 300), filler(8, 500), trailer(9, 400, 2)])
    == "f7@1100 f9@1400 f8@1800 f9@2300 f7@2700 f8@3000 2@3500"
}

test "a trailer doesn't repeat after a call that has nothing to do with its gap" {
  clips = [filler(7, 500), filler(8, 500), trailer(9, 500, 2)]
  is_reported = each(true, false)
  var channel = gap_before(2600, clips)
  if not is_reported { _ = channel.append([recorded(3, 1000, fixed_start: 91_800)]) }
  var instructions = channel.run_to(1800)
  if is_reported { instructions += channel.fail_media(99) }
  expect channel.switches_until(2600, instructions) == "f9@1100 f7@1600 f8@2100 2@2600"
}

test "a plain filler doesn't repeat because it's the one that's kept prepared" {
  clips = [filler(6, 200, shortest: 100), filler(7, 300), filler(8, 600), filler(9, 200)]
  var channel = gap_before(2400, clips)
  instructions = channel.run_to(1600) + channel.fail_media(99)
  expect channel.switches_until(2400, instructions) == "f6@1100 f7@1300 f8@1600 f9@2200 2@2400"
}

test "a filler that has aired in a gap is a repeat there, even if the fillers are given again" {
  clips = [filler(7, 500), filler(8, 500), filler(9, 500), filler(6, 500)]
  var channel = gap_before(2100, clips)
  _ = channel.run_to(1800)
  instructions = channel.set_fillers(clips) + channel.set_fixed_start(2, 3100)
  expect channel.switches_until(3100, instructions) == "f9@2100 f6@2600 2@3100"
}

test "a filler that's added during a gap joins the present round" {
  clips = [filler(7, 500), filler(8, 500)]
  var channel = gap_before(5100, clips)
  instructions = channel.run_to(2800) + channel.set_fillers(clips + [filler(9, 500)])
  expect channel.switches_until(5100, instructions)
    == "f7@1100 f8@1600 f7@2100 f8@2600 f9@3100 f7@3600 f8@4100 f9@4600 2@5100"
}

test "trailers loop if only they can close a gap of less than two rounds" {
  var channel = gap_before(3100, [filler(8, 1700), trailer(20, 500, 2), trailer(21, 500, 2)])
  expect channel.switches_until(3100) == "f20@1100 f21@1600 f20@2100 f21@2600 2@3100"
}

test "the list's order holds afresh for the next gap, if the fillers are given again" {
  (is_given_again, second) = each((false, 8), (true, 7))
  clips = [filler(7, 500), filler(8, 500)]
  var channel = gap_before(1600, clips)
  _ = channel.append([recorded(3, 1000, fixed_start: 3100)])
  var instructions = channel.run_to(2000)
  if is_given_again { instructions += channel.set_fillers(clips) }
  expect channel.switches_until(3100, instructions) == "f7@1100 2@1600 f{second}@2600 3@3100"
}

test "a gap keeps its exact fit when a distant program comes within the horizon" {
  lengths = [1200, 1000, 800, 900, 200, 1100]
  clips = List.filled_by(6, i => filler(10 + i, lengths[i]))
  var channel = gap_before(4800, clips)
  if each(false, true) { _ = channel.append([recorded(3, 1000, fixed_start: 93_450)]) }
  expect not channel.switches_until(4800).contains("hold")
}

test "a trailer that opens a sudden gap doesn't spoil its exact fit" {
  clips = [
    filler(7, 400),
    filler(8, 700),
    FillerClip { media: 9, length: 400, promotes: each(none, some(2)) },
  ]
  expect not sudden_gap(3700, clips).contains("hold")
}

test "a trailer doesn't spoil an exact fit that plain fillers only find during the gap" {
  clips = [
    filler(7, 800),
    FillerClip { media: 9, length: 500, promotes: each(none, some(2)) },
    filler(8, 600),
  ]
  var channel = gap_before(3200, clips)
  _ = channel.append([recorded(3, 1000, fixed_start: 92_000)])
  expect channel.switches_until(3200) == "f7@1100 f9@1900 f7@2400 2@3200"
}

test "a trailer doesn't spoil an exact fit that turns on which filler is resting" {
  (clips, news): (List<FillerClip>, Int) = each(
    ([filler(7, 600), trailer(8, 850, 2), trailer(9, 400, 2)], 5000),
    ([trailer(7, 50, 2), filler(8, 450), trailer(9, 700, 2)], 3900),
    (
      [filler(5, 100), filler(6, 600), filler(7, 300), trailer(8, 100, 2), trailer(9, 500, 2)],
      3100,
    ),
  )
  var channel = gap_before(news, clips)
  expect not channel.switches_until(news).contains("hold")
  expect not sudden_gap(news, clips).contains("hold")
}

test "a trailer doesn't spoil an exact fit for which the first rounds have to be shortened" {
  clips = [trailer(9, 125, 2), filler(7, 375), filler(8, 650, shortest: 625)]
  var channel = gap_before(4850, clips)
  expect not channel.switches_until(4850).contains("hold")
}

test "an unrelated call brings back a dropped optional item only if its gap is no worse for that" {
  (clips, outline): (List<FillerClip>, Str) = each(
    ([filler(7, 50)], "2@20 f7@55 4@105 hold@155"),
    ([filler(7, 50, shortest: 10)], "2@20 3@55 f7@75 4@105 hold@155"),
  )

  // The optional item is dropped for a program that's left out, and then misses its turn.
  var channel = channel_with([
    recorded(1, 500),
    recorded(2, 50),
    optional(3, 20),
    recorded(4, 50, fixed_start: 105),
  ])
  _ = channel.set_fillers(clips)
  _ = channel.run_to(20)
  expect channel.outline() == "2@20 f7@55 4@105 hold@155"

  for _ in 0..2 { _ = channel.fail_media(99) }
  expect channel.outline() == outline

  _ = channel.set_fixed_start(4, 110)
  expect channel.outline().starts_with("2@20 3@55 ")
}
