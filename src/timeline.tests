test "slots follow each other, and holding pictures that touch are one slot" {
  var timeline = Timeline(10)
  timeline.add(:item(1), 20)
  for end in [15, 20, 25, 30] { timeline.hold_until(end) }

  expect timeline.slots == [
    Slot { start: 10, end: 20, source: :item(1) },
    Slot { start: 20, end: 30, source: :holding },
  ]
}

test "frames that have aired are forgotten" {
  var timeline = Timeline(0)
  timeline.add(:item(1), 20)
  timeline.add(:filler(2), 30)

  timeline.skip_to(19)
  expect timeline.slots[0] == Slot { start: 19, end: 20, source: :item(1) }

  timeline.skip_to(20)
  expect timeline.slots == [Slot { start: 20, end: 30, source: :filler(2) }]
}
