test "only the combiner can free the role" {
  var desk = Desk.new()
  expect desk.take_role(1) and not desk.take_role(2)
  desk.give_up_role(2)
  expect not desk.take_role(2)
  desk.give_up_role(1)
  expect desk.take_role(2)
}

test "a slot that's announced during a batch is in the next one" {
  var desk = Desk.new()
  desk.announce(5)
  desk.announce(3)
  expect desk.take_role(1) and desk.begin_batch() == [5, 3]
  desk.announce(4)
  desk.end_batch()
  expect desk.begin_batch() == [4]
  desk.end_batch()
  expect desk.waiting_count() == 0
}

test "a batch that its combiner never ended goes to the next one" {
  var desk = Desk.new()
  desk.announce(5)
  expect desk.take_role(1) and desk.begin_batch() == [5]
  desk.give_up_role(1)
  expect desk.take_role(2)
  desk.end_batch()
  expect desk.begin_batch() == [5]
}
