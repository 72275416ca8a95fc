// The rest of a program that a take interrupts.

import /playout {
  Channel, break_in, broadcast_settings, channel_with, film_night, insert, live, move, news_blip,
  on_media, optional, outline_of, recorded, run_to, ski_day, switch_to, switches_until,
}
import /src/schedule { Loss }
import /src/timeline { Frame, ItemId }

// --- Resuming a program ---

fn no_time(id: ItemId, frames: Frame) -> Loss { Loss { id, frames, reason: :no_time } }

test "the film resumes after a flash, at the first frame that viewers missed" {
  (end, switches, losses): (Int, Str, List<Loss>) = each(
    (3050, "11@3050 3@7100", [no_time(2, 0), no_time(3, 2900)]),
    (7000, "11@7000", [no_time(11, 3000), no_time(2, 0), no_time(3, 0)]),
  )
  var channel = film_night(2000)
  var instructions = break_in(edit channel, live(5, 1000), rest: 11)
  expect instructions.has(:prepare(:item(11))) and channel.resume_frame(11) == 1950
  expect channel.losses() == [no_time(2, 0), no_time(3, 2900)]

  instructions.append(run_to(edit channel, end))
  instructions.append(channel.end_live(5, end))
  expect channel.losses() == losses and channel.resume_frame(11) == 1950
  expect switches_until(edit channel, 10_000, instructions) == "5@2050 {switches} 4@10000"
}

// At 2,000 a live flash breaks into the film, whose rest is item 11.
fn interrupted_film(now: Int) -> Channel {
  var channel = film_night(2000)
  _ = break_in(edit channel, live(5, 1000), rest: 11)
  _ = run_to(edit channel, now)
  channel
}

test "a rest can be interrupted again" {
  var channel = interrupted_film(3050)
  _ = channel.end_live(5, 3050)
  _ = run_to(edit channel, 4000)
  instructions = break_in(edit channel, recorded(6, 200), rest: 12)
  expect [11, 12, 6, 1].map(id => channel.resume_frame(id)) == [some(1950), some(2950), none, none]
  expect switches_until(edit channel, 10_000, instructions) == "6@4050 12@4250 3@7300 4@10000"
}

test "a rest can be moved or removed, even before the cut, but not replaced or fixed" {
  (change, outline) = each(
    (move(11, before: 4), " 3@3050 11@5950 4@10000 hold@15000"),
    (:remove(11), " 2@3050 3@3550 hold@6550 4@10000 hold@15000"),
  )
  var channel = interrupted_film(each(2020, 2500))
  expect channel.edit_order([:replace(recorded(11, 100))]) fails :already_started(11)
  expect channel.set_fixed_start(11, 5000) fails :already_started(11)
  _ = channel.edit_order([change])
  expect outline_of(channel).ends_with(outline)
}

test "no trailer airs for a program that was interrupted, under either id" {
  var channel = interrupted_film(each(2020, 2500))
  _ = channel.edit_order([:remove(3), insert(optional(6, 10, promotes: each(1, 11)), before: 11)])
  expect channel.losses()[0] == Loss { id: 6, frames: 0, reason: :stale_trailer }
}

test "a rest is shortened as its program permits, counting what has aired, but never left out" {
  (cut, length, outline) = each(
    (130, 260, "11@140 2@190"),
    (130, 261, "11@140 hold@340"),
    (230, 209, "11@240 2@241"),
    (230, 210, "11@240 hold@340"),
  )
  var channel = channel_with([
    recorded(1, 320, shortest: 170, fixed_start: 10),
    recorded(2, length),
    recorded(3, 50, fixed_start: 450),
  ])
  _ = run_to(edit channel, cut - 5)
  _ = break_in(edit channel, recorded(5, 10), rest: 11)
  expect outline_of(channel).ends_with(" 5@{cut} {outline} 3@450 hold@500")
}

test "a live program is rejoined for what was left of it, and its end is reported anew" {
  var channel = ski_day()
  _ = run_to(edit channel, 100)
  _ = channel.expect_live(1, 190)
  _ = break_in(edit channel, recorded(6, 20), rest: 11)
  expect outline_of(channel).starts_with("1@100 6@105 11@125 2@220 ")
  expect channel.resume_frame(11) is none

  _ = run_to(edit channel, 250)
  expect channel.end_live(1, 250) fails :already_over(1)
  expect channel.end_live(11, 250).has(switch_to(250, :item(2)))
}

test "until the cut, a live rest follows the reports, and those under its own id come first" {
  var channel = ski_day()
  _ = run_to(edit channel, 100)
  _ = break_in(edit channel, recorded(6, 20), rest: 11)
  _ = channel.end_live(1, 103)
  expect outline_of(channel).starts_with("1@100 hold@103 6@105 2@125 ")
  _ = channel.expect_live(1, 195)
  expect outline_of(channel).starts_with("1@100 6@105 11@125 2@225 ")

  _ = channel.expect_live(11, 50)
  _ = channel.expect_live(1, 300)
  expect outline_of(channel).starts_with("1@100 6@105 11@125 2@175 ")
  _ = channel.end_live(11, 100)
  expect outline_of(channel).starts_with("1@100 6@105 2@125 ")
}

// --- A reported end ---

// Live skiing from 100, a film, a flash and the news. At 1,000 the flash is taken, with item 11 as
// the rest. At frame `at`, the skiing is reported to end at `end`. It's then frame 1,020.
fn flash_in_the_skiing(at: Int, end: Int) -> Channel {
  var channel = Channel(broadcast_settings, 0, [])
  _ = channel.append([
    live(1, 5000, fixed_start: 100),
    recorded(2, 3000),
    recorded(3, 1500),
    recorded(4, 1000, fixed_start: 9000),
  ])
  for now in 1..=1020 {
    _ = channel.advance(now)
    if now == at { _ = channel.end_live(1, end) }
    if now == 1000 { _ = channel.take_program(3, 11) }
  }

  channel
}

test "a rest doesn't air and isn't a loss, if its program's reported end has come by its turn" {
  var channel = flash_in_the_skiing(at: each(900, 1020), end: each(2000, 2550))
  expect outline_of(channel) == "1@1020 3@1050 2@2550 hold@5550 4@9000 hold@10000"
  expect channel.losses().is_empty()
  expect switches_until(edit channel, 2550) == "2@2550" and channel.losses().is_empty()
  expect switches_until(edit channel, 9000) == "hold@5550 4@9000"
}

test "a rest ends at the frame that was reported for its program" {
  var channel = flash_in_the_skiing(at: each(900, 1020), end: 4000)
  expect switches_until(edit channel, 2600) == "11@2550" and channel.losses().is_empty()
  expect switches_until(edit channel, 9000) == "2@4000 hold@7000 4@9000"
}

test "a rest's reported end can be corrected until it has come" {
  var channel = flash_in_the_skiing(at: 900, end: 4000)
  _ = run_to(edit channel, each(1020, 2000, 2600))
  _ = channel.end_live(11, 4500)
  expect switches_until(edit channel, 9000).ends_with("2@4500 hold@7500 4@9000")
}

test "a rest whose reported end has come is over, and can't be taken for that frame or later" {
  var channel = flash_in_the_skiing(at: 900, end: 2000)
  _ = run_to(edit channel, 2000)
  expect channel.take_program(11, none) fails :already_over(11)
  expect channel.end_live(11, 3000) fails :already_over(11)
  expect channel.expect_live(11, 3000) fails :already_over(11)
  expect channel.edit_order([move(11)]) fails :already_over(11)
}

test "a rest is rejoined until its reported end if the flash fails, and the film is ready then" {
  (now, switches) = each((1500, "11@1500 2@2000"), (1999, "11@1999 2@2000"), (2000, "2@2000"))
  var channel = flash_in_the_skiing(at: 900, end: 2000)
  _ = run_to(edit channel, now)
  expect switches_until(edit channel, 3000, channel.fail_media(3)) == switches
}

test "a rest that's interrupted again still ends at the frame that was reported for its program" {
  var channel = flash_in_the_skiing(at: 900, end: 4000)
  var instructions = run_to(edit channel, 2700)
  instructions += channel.edit_order([insert(recorded(5, 500), before: 2)])
  instructions += channel.take_program(5, 12)
  expect switches_until(edit channel, 9000, instructions)
    == "11@2550 5@2750 12@3250 2@4000 hold@7000 4@9000"
}

test "a rest that's moved to after its reported end never airs, and isn't a loss" {
  var channel = flash_in_the_skiing(at: 900, end: 4000)
  _ = run_to(edit channel, 1500)
  instructions = channel.edit_order([move(11, before: 4)])
  expect channel.losses().is_empty()
  expect switches_until(edit channel, 9000, instructions) == "2@2550 hold@5550 4@9000"
}

test "a rest stays on air until its reported end, and optional items get only what's left" {
  var channel = flash_in_the_skiing(at: 900, end: 4000)
  var instructions = run_to(edit channel, 2600)
  instructions += channel.edit_order([
    insert(optional(5, 500), before: 2),
    insert(optional(6, 2000), before: 2),
  ])
  expect channel.losses() == [no_time(6, 0)]
  expect switches_until(edit channel, 9000, instructions)
    == "11@2550 5@4000 2@4500 hold@7500 4@9000"
}

test "a flash isn't shortened for a film, if the rest would only take up that time" {
  (length, outline) = each((300, "6@105 2@180 3@480 "), (301, "6@105 hold@205 3@480 "))
  var channel = channel_with([
    live(1, 300, fixed_start: 10),
    recorded(2, length),
    recorded(3, 50, fixed_start: 480),
  ])
  _ = run_to(edit channel, 100)
  _ = channel.end_live(1, 180)
  _ = break_in(edit channel, recorded(6, 100, shortest: 10), rest: 11)
  expect outline_of(channel).starts_with("1@100 {outline}")
}

// --- Where the cut falls ---

test "there's no rest if the take interrupts no program" {
  (now, outline) = each((6050, "1@6050 5@6100 2@6200 "), (6200, "2@6200 5@6250 3@6350 "))
  var channel = film_night(now)
  _ = break_in(edit channel, recorded(5, 100), rest: 11)
  expect outline_of(channel).starts_with(outline) and channel.resume_frame(11) is none
  expect channel.losses().all(loss => loss.id == 2)
}

test "there's no rest if the film fails before the cut, or the take lapses" {
  (media, outline) = each((1, "hold@2020 5@2050 2@3050 "), (5, "1@2020 2@6100 "))
  var channel = interrupted_film(2020)
  expect channel.fail_media(media).has(:release(:item(11)))
  expect outline_of(channel).starts_with(outline)
  expect channel.edit_order([:remove(11)]) fails :already_over(11)
  expect channel.append([recorded(11, 10)]) fails :duplicate_item(11)
}

test "a rest is prepared again if the cut moves" {
  var channel = interrupted_film(2020)
  instructions = channel.edit_order([:replace(on_media(live(5, 1000), 55))])
  expect instructions.has(:release(:item(11))) and instructions.has(:prepare(:item(11)))
  expect channel.resume_frame(11) == 1970
}

test "a late recording resumes where viewers left it, or from its start if they never joined it" {
  (now, frame) = each((10_030, 0), (10_031, 31))
  var channel = news_blip(failure: 9970, now: 9980, recorded(2, 100, fixed_start: 10_000))
  _ = channel.restore_media(2)
  _ = run_to(edit channel, now)
  _ = channel.take_program(3, 12)
  expect channel.resume_frame(12) == frame
}

test "a late recording has no rest if it's over before the cut" {
  var channel = news_blip(failure: 9970, now: 9980, recorded(2, 60, fixed_start: 10_000))
  _ = channel.restore_media(2)
  _ = run_to(edit channel, 10_020)
  _ = channel.fail_media(2)
  _ = channel.restore_media(2)
  _ = break_in(edit channel, recorded(5, 100), rest: 12)
  expect outline_of(channel).starts_with("hold@10020 5@10070 3@10170 ")
}
