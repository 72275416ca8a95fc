// Why a new plan keeps the schedule's rules. Each lemma takes what the planner claims of its
// requests, and restates it of the running order.

part of schedule

// The first request is for what's on air, and the others are for the waiting items. That of an
// optional item may have been withdrawn.
spec fn Schedule.asks_for(self, requests: [Request]) -> Bool {
  requests.size == @order.upcoming.size + 1
    and @is_airing_request(requests[0])
    and (every j in 1..requests.size { requests[j].ready == @readiness.of(requests[j].source) })
    and every j in 0..@order.upcoming.size {
      @is_request_for(requests[j + 1], @order.upcoming, j)
        or is_held_back(requests[j + 1], @order.upcoming[j])
    }
}

spec fn Schedule.is_airing_request(self, request: Request) -> Bool {
  request.source == (@airing?.source else :holding)
    and request.fixed_start is none
    and request.ready == 0
    and request.until == (@airing?.entry.map(entry => entry.until()) else end_of_time)
    and if @airing is some(airing)
        and airing.entry is some(entry)
        and not @faults.has_failed(entry.media)
        and (if entry.promotes is some(program) { rules.is_still_to_come(@order, program) }) {
          (request.need.want == 0 and @is_awaited(entry.id))
            or (request.need.is_program == entry.is_program
              and request.need.want >= airing.since + entry.length - @plan.start)
        } else {
          request.need.want == 0
        }
}

spec fn Schedule.is_request_for(self, request: Request, entries: [Entry], j: Int) -> Bool {
  if not 0 <= j < entries.size { return false }

  entry = entries[j]
  request.source == :item(entry.id)
    and request.fixed_start == entry.fixed_start
    and request.until == entry.until()
    and (request.need == sharing.nothing or request.need == entry.need(0, @timing.notice))
    and (if entry.promotes is none and @faults.spares(entry) {
      request.need == entry.need(0, @timing.notice)
    })
    and (if @faults.has_failed(entry.media) { request.need.want == 0 })
    and if entry.promotes is some(program) and request.need.want > 0 {
      rules.is_still_to_come(@order, program) and every i in 0..j + 1 { entries[i].id != program }
    }
}

spec fn is_held_back(request: Request, entry: Entry) -> Bool {
  not entry.is_program
    and (request.source == :item(entry.id) and request.need == sharing.nothing)
    and (request.fixed_start == entry.fixed_start and request.until == entry.until())
}

proof fn trailers_carry_over(schedule: Schedule, requests: [Request]) {
  require schedule.asks_for(requests)
    and planner.follows(schedule.plan.slots, requests, requests.size)
  claim schedule.airs_no_stale_trailer()
}

proof fn failures_carry_over(schedule: Schedule, requests: [Request]) {
  require schedule.asks_for(requests)
    and planner.follows(schedule.plan.slots, requests, requests.size)
  claim schedule.plans_no_failed_item()
}

proof fn ends_carry_over(schedule: Schedule, requests: [Request]) {
  require schedule.asks_for(requests)
    and planner.follows(schedule.plan.slots, requests, requests.size)
  claim schedule.plans_nothing_past_its_end()
}

proof fn order_carries_over(schedule: Schedule, requests: [Request]) {
  require schedule.asks_for(requests)
    and planner.follows(schedule.plan.slots, requests, requests.size)
  require requests[0].need.want == 0 or planner.is_first_or_never(schedule.plan.slots, requests)
  claim rules.plans_no_past_item(schedule.plan.slots, schedule.order, schedule.airing?.source)
  claim rules.keeps_order(schedule.plan.slots, schedule.order)
  claim if schedule.plan.slots[0].source is :item(_)
      and schedule.plan.slots[0].source == requests[0].source {
    order.starts_from(schedule.order.upcoming, schedule.plan.slots[0].end)
  }
}

proof fn programs_carry_over(schedule: Schedule, requests: [Request]) {
  require schedule.asks_for(requests)
    and planner.puts_programs_first(schedule.plan.slots, requests, schedule.now())
  require planner.follows(schedule.plan.slots, requests, requests.size)
  require rules.plans_no_past_item(schedule.plan.slots, schedule.order, schedule.airing?.source)
  require if schedule.plan.slots[0].source is :item(_)
      and schedule.plan.slots[0].source == requests[0].source {
    order.starts_from(schedule.order.upcoming, schedule.plan.slots[0].end)
  }

  require rules.keeps_order(schedule.plan.slots, schedule.order)
  require rules.fills_last(schedule.plan.slots, schedule.order, schedule.airing?.source)
  claim rules.puts_programs_first(
    schedule.plan.slots,
    schedule.order,
    schedule.faults,
    schedule.readiness,
    schedule.now(),
  )
  claim schedule.puts_programs_first_on_air()

  spec slots = schedule.plan.slots
  prove every j in -1..schedule.order.upcoming.size {
    if planner.has_whole_block(slots, requests, schedule.now(), j + 1) {
      rules.has_whole_block(
        slots,
        schedule.order,
        schedule.faults,
        schedule.readiness,
        schedule.now(),
        j,
      )
    }
  } by {
    block_carries_over(schedule, requests, j)
  }

  prove every j, entry in schedule.order.upcoming {
    if rules.is_planned_optional(slots, entry) {
      planner.has_whole_block(slots, requests, schedule.now(), j + 1)
    }
  }

  // A filler can't open the plan while an item is still to come before the next fixed start.
  prove every j, entry in schedule.order.upcoming {
    if rules.is_planned_optional(slots, entry) and not rules.are_apart(schedule.order, -1, j) {
      slots[0].source is not :filler(_) or schedule.airing?.source == slots[0].source
    }
  }
}

proof fn block_carries_over(schedule: Schedule, requests: [Request], j: Int) {
  spec slots = schedule.plan.slots

  require schedule.asks_for(requests) and planner.follows(slots, requests, requests.size)

  claim if planner.has_whole_block(slots, requests, schedule.now(), j + 1) {
    rules.has_whole_block(
      slots,
      schedule.order,
      schedule.faults,
      schedule.readiness,
      schedule.now(),
      j,
    )
  }

  prove every k, entry in schedule.order.upcoming {
    if planner.has_no_turn_before(slots, requests, schedule.now(), k + 1, entry.until()) {
      entry.until() <= schedule.now()
        or rules.has_no_turn_before(slots, schedule.order, k, entry.until())
    }
  }
}

proof fn fillers_carry_over(schedule: Schedule, requests: [Request], on_air: Source?) {
  require schedule.asks_for(requests) and schedule.are_expiries(schedule.expiries)
  require planner.has_nothing_expired(schedule.plan.slots, requests, on_air, schedule.expiries)
  require if on_air is some(:filler(media)) {
    on_air == schedule.airing?.source
      and if schedule.rotation.promotes.get(media) is some(program) {
        rules.is_still_to_come(schedule.order, program)
      }
  }

  claim schedule.airs_no_stale_filler()
}
