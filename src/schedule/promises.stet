// What the schedule claims of every plan. rules.stet says it of the waiting items, and these add
// what's on air.

part of schedule

pub spec fn Schedule.keeps_rules(self) -> Bool {
  @meets_fixed_starts()
    and @airs_no_stale_trailer()
    and @airs_no_stale_filler()
    and @follows_running_order()
    and @puts_programs_first()
    and @plans_no_failed_item()
    and @plans_nothing_past_its_end()
    and @waits_for_late_programs()
    and @follows_take()
    and @plays_up_to_its_rest()
}

pub spec fn Schedule.meets_fixed_starts(self) -> Bool {
  rules.meets_fixed_starts(@plan.slots, @order, @faults)
}

pub spec fn Schedule.follows_running_order(self) -> Bool {
  rules.plans_no_past_item(@plan.slots, @order, @airing?.source)
    and rules.keeps_order(@plan.slots, @order)
    and rules.fills_last(@plan.slots, @order, @airing?.source)
}

pub spec fn Schedule.puts_programs_first(self) -> Bool {
  rules.puts_programs_first(@plan.slots, @order, @faults, @readiness, @now())
    and @puts_programs_first_on_air()
}

// An optional item doesn't stay on air while a program in its block is cut, and a program isn't cut
// on air while an optional item in its block is still planned. A rest with a reported end is whole
// once it has played up to that.
spec fn Schedule.puts_programs_first_on_air(self) -> Bool {
  airing = @airing else return true
  entry = airing.entry else return true
  stays = @plan.slots[0].source == :item(entry.id)
  end = if stays { @plan.slots[0].end } else { @plan.start }

  order.starts_from(@order.upcoming, end)
    and if entry.is_program {
      end >= airing.since + entry.length
        or (entry.until() < end_of_time and end >= entry.until())
        or @faults.has_failed(entry.media)
        or (not stays and @is_awaited(entry.id))
        or every k, waiting in @order.upcoming {
          rules.are_apart(@order, -1, k) or not rules.is_planned_optional(@plan.slots, waiting)
        }
    } else {
      not stays or rules.has_whole_block(@plan.slots, @order, @faults, @readiness, @now(), -1)
    }
}

pub spec fn Schedule.plans_no_failed_item(self) -> Bool {
  rules.plans_no_failed_item(@plan.slots, @order, @faults)
    and if @airing?.entry is some(entry) and @plan.slots[0].source == :item(entry.id) {
      not @faults.has_failed(entry.media)
    }
}

pub spec fn Schedule.plans_nothing_past_its_end(self) -> Bool {
  rules.plans_nothing_past_its_end(@plan.slots, @order)
    and if @airing?.entry is some(entry) and @plan.slots[0].source == :item(entry.id) {
      if entry.is_rest and entry.ending is :reported(end) { @plan.slots[0].end <= end }
    }
}

pub spec fn Schedule.airs_no_stale_trailer(self) -> Bool {
  rules.airs_no_stale_trailer(@plan.slots, @order) and @keeps_no_stale_trailer_on_air()
}

spec fn Schedule.keeps_no_stale_trailer_on_air(self) -> Bool {
  entry = @airing?.entry else return true
  program = entry.promotes else return true
  @plan.slots[0].source != :item(entry.id) or rules.is_still_to_come(@order, program)
}

// Each item that has stopped waiting had its turn as the earlier plan aired up to `frame`.
spec fn Schedule.has_passed_in_turn(self, earlier: Schedule, frame: Int) -> Bool {
  every i in 0..earlier.order.upcoming.size - @order.upcoming.size {
    rules.has_had_turn(earlier.order, i, earlier.plan.slots, frame)
  }
}
