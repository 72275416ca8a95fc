fn program(length: Int, shortest: Int? = none, fixed_start: Int? = none) -> Item {
  Item { id: 7, media: 0, length, role: :program(Program { shortest, fixed_start }) }
}

test "numbers that are out of range are refused" {
  expect Entry.of(program(each(0, -1, end_of_time + 1))) fails :bad_length(7)
  expect Entry.of(program(10, shortest: each(0, 11))) fails :bad_length(7)
  expect Entry.of(program(10, fixed_start: each(-1, end_of_time))) fails :bad_frame
}

test "what has aired counts toward a program's length and its shortest" {
  entry = Entry.of(program(100, shortest: 60))
  expect entry.need(0, 10) == Need { is_program: true, want: 100, least: 60 }
  expect entry.need(70, 10) == Need { is_program: true, want: 30, least: 0, must_air: true }
  expect Entry.of(program(100)).need(70, 10).least == 30
}

test "a live program that overruns always wants more than the notice" {
  entry = Entry.of(Item { id: 7, media: 0, length: 100, role: :program(Program { is_live: true }) })
  expect entry.need(50, 10).want == 50 and entry.need(each(89, 100, 500), 10).want == 11
}
