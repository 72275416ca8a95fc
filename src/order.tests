fn program(id: ItemId, fixed_start: Frame? = none) -> Entry {
  Entry { id, media: 0, length: 10, is_program: true, fixed_start }
}

fn evening() -> Order {
  var order = Order([99])
  order.append([program(1), program(2, 100), program(3), program(4, 200)], 50)
  order
}

fn Order.ids(self) -> List<ItemId> { @upcoming.map(entry => entry.id) }

test "a batch with a bad item is refused whole" {
  var order = evening()
  expect order.append([program(5), program(each(5, 3, 99))], 50) fails :duplicate_item(_)
  expect order.append([program(5), program(6, 200)], 50) fails :out_of_order(6)
  expect order.append([program(5), program(6, 300)], 301) fails :too_soon(6)
  expect order.ids() == [1, 2, 3, 4]
}

test "a fixed start is passed only once its frame is over" {
  var order = evening()
  order.pass_fixed_starts(100)
  expect order.ids() == [1, 2, 3, 4]

  order.pass_fixed_starts(101)
  expect order.ids() == [3, 4] and order.past == Set.of([99, 1, 2])
}

test "passing a block stops at the next fixed start" {
  var order = evening()
  order.pass_block(100)
  expect order.ids() == [4]
}
