// Says whether a trailer is stale, be it an item or a filler, waiting or on air. It is once its
// program has started, ended, been removed or had its turn.

must only panic explicitly

import ./items { Entry }
import ./order { Order }
import ./rules
import ./timeline { Frame, ItemId }

pub type Staleness {
  past: read Set<ItemId>,

  // The programs that are still in the order, but that it's too late to promote.
  spent: Set<ItemId>,
}

// A rest's program has started already, under another id.
pub fn Staleness.new(order: Order, now: Frame) -> Staleness {
  claim every program: ItemId {
    result.is_stale(program) == not rules.is_still_to_come(order, program)
  }

  spent = order.upcoming.filter(entry => entry.is_rest or entry.is_over_by(now))
  Staleness { past: order.past, spent: Set.of(spent.map(entry => entry.id)) }
}

// Whether a trailer for this program is stale.
pub fn Staleness.is_stale(self, program: ItemId) -> Bool {
  @spent.has(program) or @past.has(program)
}

// Moves on to the turn of the next waiting item, and returns whether that's a stale trailer then.
pub fn Staleness.pass(edit self, entry: Entry) -> Bool {
  claim every program: ItemId {
    @is_stale(program) == ((old self).is_stale(program) or program == entry.id)
  }

  claim result == (entry.promotes is some(program) and @is_stale(program))

  @spent.add(entry.id)
  entry.promotes is some(program) and @is_stale(program)
}
