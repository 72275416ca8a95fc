fn program(want: Frame, least: Frame) -> Need { Need { is_program: true, want, least } }

fn optional(want: Frame, priority: u8) -> Need {
  Need { is_program: false, want, least: want, priority }
}

test "an exact fit keeps everything, and one frame less costs the optional item" {
  needs = [program(100, 50), optional(10, 0)]
  expect share(needs, 110) == [100, 10]
  expect share(needs, 109) == [100, 0]
  expect share(needs, 100) == [100, 0]
  expect share(needs, 99) == [99, 0]
}

test "the lowest priority goes first, and the later of two equals" {
  needs = [optional(10, 1), optional(10, 1), optional(10, 2)]
  expect share(needs, 29) == [10, 0, 10]
  expect share(needs, 19) == [0, 0, 10]
}

expect share([optional(30, 9), optional(10, 1)], 20) == [0, 10]

test "the last program is shortened first, and none below its least" {
  needs = [program(100, 80), program(50, 40)]
  expect share(needs, 145) == [100, 45]
  expect share(needs, 120) == [80, 40]
  expect share(needs, 119) == [100, 0]
}

test "an optional item doesn't take the place of a program that's left out" {
  expect share([optional(5, 9), program(100, 100), program(20, 20)], 50) == [0, 0, 20]
}

test "what's on air takes what there is" {
  expect share([Need { ..program(100, 100), must_air: true }, program(5, 5)], 60) == [60, 0]

  trailer = Need { ..optional(20, 0), must_air: true }
  expect share([trailer, optional(10, 9), program(50, 40)], 65) == [15, 0, 50]
  expect share([trailer, optional(10, 9), program(50, 40)], 49) == [0, 0, 49]
}
