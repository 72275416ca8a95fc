import ./timeline { Length, MediaId, Source }

fn offer(media: MediaId, length: Length, ready: Frame = 0) -> Offer {
  Offer { filler: Filler { media, length, shortest: length }, ready }
}

// Fills the gap, and returns the frame at which each source starts.
fn Pool.starts(edit self, start: Frame, deadline: Frame) -> List<(Frame, Source)> {
  var timeline = Timeline(start)
  @fill(edit timeline, deadline)
  timeline.slots.map(slot => (slot.start, slot.source))
}

test "the holding picture covers only what the fillers can't" {
  var pool = Pool { offers: [offer(1, 30), offer(2, 45), offer(3, 20)] }
  expect pool.starts(0, 65) == [(0, :filler(2)), (45, :filler(3))]
  expect pool.starts(100, 131) == [(100, :filler(1)), (130, :holding)]
}

test "gaps take the fillers in turn, and a filler rests before it's used again" {
  var pool = Pool { offers: [offer(1, 10), offer(2, 10)], rest: 100 }
  expect pool.starts(0, 10) == [(0, :filler(1))]
  expect pool.starts(20, 30) == [(20, :filler(2))]
  expect pool.starts(40, 50) == [(40, :holding)]
  expect pool.starts(200, 210) == [(200, :filler(1))]
}

test "a filler that's resting when a gap opens is played once it has rested" {
  var pool = Pool { offers: [offer(1, 10), offer(2, 50, ready: 30), offer(3, 20, ready: 40)] }
  expect pool.starts(0, 100)
    == [(0, :filler(1)), (10, :holding), (30, :filler(2)), (80, :filler(3))]
}

test "a sudden gap opens with the filler that's prepared" {
  var pool = Pool { offers: [offer(1, 60, ready: 5), offer(2, 40)], prepared_by: 5 }
  expect pool.starts(0, 100) == [(0, :filler(2)), (40, :filler(1))]
}

test "a sudden gap waits, if that makes for less holding picture" {
  var pool = Pool { offers: [offer(1, 95, ready: 5), offer(2, 40)], prepared_by: 5 }
  expect pool.starts(0, 100) == [(0, :holding), (5, :filler(1))]
}

test "a prepared filler isn't followed by one that isn't ready" {
  var pool = Pool { offers: [offer(1, 3), offer(2, 7, ready: 5)], prepared_by: 5 }
  expect pool.starts(0, 10) == [(0, :holding), (5, :filler(1)), (8, :holding)]
}
