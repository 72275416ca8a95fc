// Runs random evenings through a model of the daemon, and checks what viewers would have seen. The
// model, its checks and the random operator are in broadcast/.

import random
import ./broadcast/airing { air_one_frame }
import ./broadcast/daemon { Daemon }
import ./broadcast/operator {
  blip, break_in, fail_media, name_programs, open_daemon, replace_fillers, report,
}
import ./broadcast/plan_checks {
  check_cuts_are_needed, check_late_programs, check_nothing_is_lost_needlessly,
  check_optional_items_go_first, check_order_is_kept, check_rests_are_planned, gap_scores,
}

// --- Evenings in which the daemon calls on time ---

fn run_evening(
  seed: u64,
  has_blips: Bool = false,
  has_operator: Bool = false,
  has_trailers: Bool = false,
  has_flashes: Bool = false,
  has_idle_calls: Bool = false,
) {
  var rng = random.new(seed)
  var daemon = Daemon { ..open_daemon(edit rng), has_operator }

  // Some evenings are quiet and some frantic, and the daemon waits as long as it may between calls.
  quietness = 2 + rng.below(20)
  while daemon.now < 600 {
    daemon.obey(daemon.channel.advance(daemon.now))
    if has_blips { blip(edit daemon, edit rng) }
    if has_flashes and rng.below(5) == 0 { break_in(edit daemon, edit rng) }
    while rng.below(quietness) == 0 { report(edit daemon, edit rng) }

    if rng.below(10 * quietness) == 0 { replace_fillers(edit daemon, edit rng) }
    if has_trailers and rng.below(10) == 0 { name_programs(edit daemon, edit rng) }

    if has_idle_calls and daemon.pending is none { check_idle_call_does_no_harm(edit daemon) }

    // A pending take is checked as it airs, and the plan that it leaves from then on.
    check_late_programs(daemon)
    if daemon.pending is none {
      check_optional_items_go_first(daemon)
      check_nothing_is_lost_needlessly(daemon)
      check_cuts_are_needed(daemon)
      check_order_is_kept(daemon)
      check_rests_are_planned(daemon)
    }

    plan = daemon.channel.plan()
    for _ in 0..1 + rng.below(daemon.settings.notice - daemon.settings.preroll) {
      air_one_frame(edit daemon)
      aired = daemon.now - 1
      expect plan.filter(slot => slot.start <= aired < slot.end).map(slot => slot.source)
        == [daemon.picture()]
    }
  }
}

// Makes a call that has nothing to do with any gap.
fn check_idle_call_does_no_harm(edit daemon: Daemon) {
  before = gap_scores(daemon)
  fail_media(edit daemon, 999)
  for i, score in gap_scores(daemon) { expect score >= before[i] }
}

test "every rule holds at every frame of a random evening" (seed: u64) { run_evening(seed) }

// Some faults need two events in the same frame, which takes hundreds of evenings to come up.
test "every rule holds over many evenings" {
  set_time_limit(120s)
  for seed in 0..1500 { run_evening(u64(seed)) }
}

test "every rule holds when media comes and goes around the fixed starts" {
  set_time_limit(120s)
  for seed in 0..700 { run_evening(u64(seed), has_blips: true) }
}

test "every rule holds while an operator is at work" {
  set_time_limit(120s)
  for seed in 0..1000 {
    run_evening(u64(seed), has_blips: seed % 3 == 0, has_operator: true)
  }
}

test "viewers are never sent back to a live program whose reported end has come" {
  set_time_limit(120s)
  for seed in 0..700 {
    run_evening(u64(seed), has_operator: true, has_flashes: true)
  }
}

test "every rule holds when some fillers are trailers" {
  set_time_limit(120s)
  for seed in 0..1000 {
    run_evening(
      u64(seed),
      has_blips: seed % 3 == 0,
      has_operator: seed % 2 == 0,
      has_trailers: true,
    )
  }
}

test "a call that has nothing to do with a gap never makes it worse" {
  set_time_limit(120s)
  for seed in 0..500 {
    run_evening(
      u64(seed),
      has_operator: seed % 3 == 0,
      has_trailers: seed % 2 == 0,
      has_idle_calls: true,
    )
  }
}

test "an optional item doesn't slip into a gap that the filler on air was shortened to fit" {
  run_evening(12582810554133629171)
}

test "an optional item that comes back doesn't cost a gap more holding picture" {
  run_evening(7587, has_operator: true, has_idle_calls: true)
}

// --- Evenings in which it stalls ---

fn run_stalling_evening(
  seed: u64,
  has_blips: Bool = false,
  has_operator: Bool = false,
  has_trailers: Bool = false,
) {
  var rng = random.new(seed)
  var daemon = Daemon { ..open_daemon(edit rng), may_stall: true, has_operator }
  for _ in 0..100 {
    told_until = daemon.now + daemon.settings.notice
    daemon.now += rng.below(60)
    daemon.catch_up()
    daemon.obey(daemon.channel.advance(daemon.now))
    missed = daemon.switches.keys().filter(at => told_until < at <= daemon.now)
    daemon.missed_until = missed.max() else daemon.missed_until
    daemon.catch_up()

    if has_blips { blip(edit daemon, edit rng) }
    while rng.below(2) == 0 { report(edit daemon, edit rng) }
    if has_trailers and rng.below(4) == 0 { name_programs(edit daemon, edit rng) }

    expect (daemon.switches.get(daemon.now) else daemon.on_air) == daemon.channel.plan()[0].source
  }
}

test "a daemon that keeps stalling is always brought back to the plan" (seed: u64) {
  run_stalling_evening(
    seed,
    has_blips: each(false, true),
    has_operator: each(false, true),
    has_trailers: each(false, true),
  )
}

test "a stall can end in the same frame as a source that it missed" {
  run_stalling_evening(each(255, 3753334007293808143, 9522333216017771308))
}

test "the model keeps a replacement that it didn't expect to be accepted after a stall" {
  run_stalling_evening(1417, has_operator: true)
}
