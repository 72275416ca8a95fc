const first = Switch { at: 10, source: :item(1) }
const second = Switch { at: 20, source: :filler(2) }

test "a source is prepared before its switch is given, and nothing is said twice" {
  var cues = Cues()
  expect cues.update([first], [:filler(2)], 5)
    == [:prepare(:item(1)), :prepare(:filler(2)), :switch_to(first)]
  expect cues.update([first, second], [], 6) == [:switch_to(second)]
  expect cues.ready(:filler(2), 7) == 5 and cues.ready(:item(3), 7) == 7
}

test "a change of plan withdraws what no longer holds" {
  var cues = Cues()
  _ = cues.update([first, second], [], 5)

  holding = Switch { at: 10, source: :holding }
  expect cues.update([holding, second], [], 6)
    == [:cancel(first), :release(:item(1)), :switch_to(holding)]
}

test "a switch uses up its preparation, and isn't canceled once it's made" {
  var cues = Cues()
  _ = cues.update([second], [], 5)

  cues.pass(20)
  expect cues.ready(:filler(2), 25) == 5

  cues.pass(21)
  expect cues.ready(:filler(2), 26) == 26
  expect cues.update([second], [], 26).is_empty()
}

test "a source that's outdated is released once, and prepared again if it's wanted" {
  var cues = Cues()
  _ = cues.update([first, second], [], 5)

  for source in [first.source, second.source, :item(3)] { cues.outdate(source) }
  expect cues.ready(first.source, 7) == 7
  expect cues.update([first], [], 7)
    == [:cancel(second), :release(first.source), :release(second.source), :prepare(first.source)]
  expect cues.update([first], [], 8).is_empty()
}
