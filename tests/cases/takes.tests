// Programs that an operator takes to air.

import /playout {
  Channel, after_the_film, break_in, broadcast_settings, filler, film_night, insert, live,
  long_filler_on_air, move, news_blip, on_media, optional, outline_of, recorded, run_to, switch_to,
  switches_until,
}
import /src/schedule { Loss }

// --- Going on air ---

test "a program that's being kept prepared is taken at once, and the film is over" {
  var channel = film_night(2000)
  instructions = channel.take_program(3, none)
  expect channel.losses() == [
    Loss { id: 1, frames: 1900, reason: :no_time },
    Loss { id: 2, frames: 0, reason: :stale_trailer },
  ]
  expect switches_until(edit channel, 10_000, instructions) == "3@2000 hold@5000 4@10000"
}

test "what's on air plays until a taken program is ready, and costs no optional item" {
  var channel = film_night(2000)
  _ = break_in(edit channel, live(5, 1000))
  expect outline_of(channel) == "1@2000 5@2050 2@3050 3@3550 hold@6550 4@10000 hold@15000"
}

test "a trailer plays until the take too, and nothing else starts in the wait" {
  (now, outline) = each((6200, "2@6200 5@6250 3@7250 "), (6080, "1@6080 hold@6100 5@6130 3@7130 "))
  var channel = film_night(now)
  _ = channel.set_fillers([filler(7, 100, shortest: 1)])
  _ = break_in(edit channel, live(5, 1000))
  expect outline_of(channel) == outline + "4@10000 hold@15000"
}

test "a taken program is never left out, but the next fixed start cuts it" {
  var channel = film_night(9949)
  _ = break_in(edit channel, recorded(5, 1000))
  expect outline_of(channel) == "hold@9949 5@9999 4@10000 hold@15000"
}

test "a take that can't be carried out is refused" {
  var channel = film_night(2000)
  _ = channel.append([recorded(5, 100), live(6, 100), recorded(7, 100)])
  _ = channel.fail_media(5)
  _ = channel.end_live(6, 2000)
  expect channel.take_program(1, none) fails :already_started(1)
  expect channel.take_program(2, none) fails :not_a_program(2)
  expect channel.take_program(4, none) fails :has_fixed_start(4)
  expect channel.take_program(5, none) fails :media_has_failed(5)
  expect channel.take_program(6, none) fails :already_over(6)
  expect channel.take_program(9, none) fails :unknown_item(9)
  for id in [1, 2, 7] { expect channel.take_program(7, id) fails :duplicate_item(_) }

  _ = channel.take_program(7, none)
  _ = run_to(edit channel, 2050)
  expect channel.take_program(each(3, 7), none) fails :take_pending(7)
  _ = run_to(edit channel, 2051)
  _ = channel.take_program(3, none)

  var late = film_night(9950)
  expect break_in(edit late, live(5, 1000)) fails :fixed_start_comes_first(5)
}

test "the operator goes back to the skiing, and the filler plays until it's ready" {
  var channel = Channel(broadcast_settings, 0, [])
  _ = channel.set_fillers([filler(7, 5000)])
  _ = channel.append([live(1, 9000, fixed_start: 100), live(2, 5000, fixed_start: 10_000)])
  _ = run_to(edit channel, 2000)

  var instructions = channel.fail_media(1) + run_to(edit channel, 2250) + channel.restore_media(1)
  instructions.append(channel.edit_order([insert(on_media(live(3, 6850), 1), before: 2)]))
  instructions.append(channel.take_program(3, none))
  expect switches_until(edit channel, 10_000, instructions) == "f7@2000 3@2300 2@10000"
}

// --- Lapsing ---

test "a take lapses if the feed fails, and the flash goes back to its place" {
  var channel = film_night(2000)
  var instructions = break_in(edit channel, live(5, 1000), rest: each(none, some(11)))
  instructions.append(run_to(edit channel, each(2020, 2050)))
  instructions.append(channel.fail_media(5))
  instructions.append(channel.restore_media(5))
  expect switches_until(edit channel, 15_000, instructions) == "2@6100 3@6600 hold@9600 4@10000"
  _ = channel.end_live(4, 15_000)
  expect outline_of(channel) == "5@15000 hold@16000"
}

test "a take lapses if an edit, an order or a report rules it out" {
  var channel = film_night(2000)
  _ = break_in(edit channel, live(5, 1000))
  _ = match each(0..6) {
    0 => channel.edit_order([:remove(5)])
    1 => channel.edit_order([:replace(optional(5, 1000))])
    2 => channel.end_live(5, 2000)
    3 => channel.set_fixed_start(5, 20_000)
    4 => channel.set_fixed_start(4, 2050) + channel.set_fixed_start(4, 10_000)
    else => channel.edit_order([insert(recorded(6, 10, fixed_start: 2050), before: 2)])
      + channel.edit_order([:remove(6)])
  }

  expect outline_of(channel).starts_with("1@2000 2@6100 3@6600 hold@9600 4@10000 ")
}

test "a take outlasts an edit, and waits for new media" {
  (change, outline) = each(
    (move(5, before: 3), "1@2020 5@2050 2@3050 "),
    (insert(recorded(6, 10), before: 2), "1@2020 5@2050 6@3050 "),
    (:replace(on_media(live(5, 500), 55)), "1@2020 5@2070 2@2570 "),
  )
  var channel = film_night(2000)
  _ = break_in(edit channel, live(5, 1000))
  _ = run_to(edit channel, 2020)
  _ = channel.edit_order([change])
  expect outline_of(channel).starts_with(outline)
}

test "what follows if a take lapses is kept prepared, though the take would drop it" {
  var channel = film_night(6080)
  _ = break_in(edit channel, live(5, 3800))
  _ = run_to(edit channel, 6099)
  _ = channel.fail_media(5)
  expect outline_of(channel) == "1@6099 {after_the_film}"
}

test "a filler carries on to its planned end if the take lapses" {
  var channel = long_filler_on_air(100, [recorded(1, 500, fixed_start: 4000)])
  _ = channel.set_fillers([filler(7, 3000, shortest: 100), filler(8, 4000, shortest: 100)])
  outline = outline_of(channel)
  _ = break_in(edit channel, live(5, 1000))
  _ = channel.edit_order([:remove(5)])
  expect outline_of(channel) == outline
}

test "a late program is still joined if the take that would have cut its wait lapses" {
  var channel = news_blip(failure: 9970, now: 9980, recorded(2, 100, fixed_start: 10_000))
  _ = channel.restore_media(2)
  _ = run_to(edit channel, 10_010)
  _ = channel.take_program(3, none)
  expect outline_of(channel).starts_with("hold@10010 3@10020 ")

  _ = run_to(edit channel, 10_015)
  expect channel.edit_order([:remove(3)]).has(switch_to(10_030, :item(2)))
}
