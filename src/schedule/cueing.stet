// The switches that the daemon is to be given, and the sources that it should keep prepared.

part of schedule

// Returns the switch to what's on air, and those that are near enough to tell the daemon about.
pub fn Schedule.switches(self) -> List<Switch> {
  var switches = List<Switch>()
  last = @now() + @timing.notice
  for i, slot in @shown_until(last).slots {
    if slot.start > last { break }

    at = if i == 0 and slot.source is :holding {
      @holding_since else slot.start
    } else if i == 0 and @airing is some(airing) and airing.source == slot.source {
      @shown_since(airing)
    } else {
      slot.start
    }

    switches.push(Switch { at, source: slot.source })
  }

  switches
}

// Returns the sources to keep prepared, in case what's on air ends without warning.
pub fn Schedule.standbys(self, cues: Cues) -> List<Source> {
  proved require @follows_running_order()

  // These can differ, since the plan leaves less time, and so less may fit.
  var standbys = @sudden_followers(cues) + @planned_followers()

  // A late program that a take would cut during its wait is still wanted if that take lapses.
  if @pending_take is not none
      and @airing?.entry is some(entry)
      and @is_awaited(entry.id)
      and not @faults.has_failed(entry.media) {
    standbys.push(:item(entry.id))
  }

  if @bridge() is some(filler) { standbys.push(:filler(filler.media)) }
  standbys
}

// Returns the filler to open a sudden gap with. The shortest fits most gaps, and it has to last
// while the others are prepared.
fn Schedule.bridge(self) -> Filler? {
  bridges = @rotation.fillers.filter(filler => {
    filler.length >= @timing.preroll
      and not @faults.has_failed(filler.media)
      and not @is_airing(:filler(filler.media))
      and @pause_end(filler.media) <= @prepared_by()
      and frames_after(@now(), filler.shortest) <= gaps.expiry(@expiries, filler.media)
  })

  // A trailer wins a tie, if it can close any gap that the other could.
  first = try bridges.min_by(filler => filler.shortest)
  trailer = bridges.first_where(filler => {
    filler.is_trailer and filler.shortest == first.shortest and filler.length >= first.length
  })

  trailer else first
}

// Returns the next item in the plan, and the next program. One that's taken is as good as on air.
fn Schedule.planned_followers(self) -> List<Source> {
  proved require @follows_running_order()

  // This runs at every frame, so it goes through the order just once.
  var followers = List<Source>(), next: Size = 0
  for b, slot in @plan.slots {
    invariant next <= @order.upcoming.size
      and (next == 0
        or any a in 0..b { @plan.slots[a].source == :item(@order.upcoming[next - 1].id) })

    :item(id) = slot.source else continue
    if @is_airing(slot.source) or @is_taken(id) { continue }

    skipped = @order.upcoming[next..].find_where(entry => entry.id == id)

    // So the panic below can't happen.
    prove skipped is not none
    next += 1 + (skipped else panic("the plan keeps the running order"))

    is_program = @order.upcoming[next - 1].is_program
    if followers.is_empty() or is_program { followers.push(slot.source) }
    if is_program { break }
  }

  followers
}

// Returns the item that would follow if what's on air ended now, and the programs that couldn't be
// prepared in time after that. An optional item can't be counted on to last while they are. Nor can
// a pending take be counted on, since it may lapse.
fn Schedule.sudden_followers(self, cues: Cues) -> List<Source> {
  (entries, deadline) = @booked().first_block()
  var block = @requests(entries, cues)
  if @pending_take is some(pending)
      and edit block.first_where(request => request.source == :item(pending.id)) is some(taken) {
    taken.need = sharing.nothing
  }

  prepared = block.map(request => Request { ..request, ready: 0 })
  frames = sharing.share(planner.needs_of(prepared, @now(), deadline), deadline - @now())

  var followers = List<Source>(), covered: Frame = 0
  for i, request in block {
    if frames[i] == 0 { continue }
    if followers.is_empty() or request.need.is_program { followers.push(request.source) }
    if not request.need.is_program { continue }

    covered = frames_after(covered, min(frames[i], entries[i].length))
    if covered >= @timing.preroll { break }
  }

  followers
}
