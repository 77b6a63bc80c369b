test "a sleeper that dozes is a lookout, unless all of the sleepers were woken" {
  var waiters = Waiters.new()
  for slot in 0..3 { waiters.add(slot, :sleep) }
  is_rush = each(false, true)
  waiters.wake_for_items(if is_rush { 200 } else { 1 })
  waiters.add(0, :doze(tasks.Notify.new()))
  expect (waiters.sleepers, waiters.lookouts) == if is_rush { (0, 0) } else { (2, 1) }

  // It's a lookout for only one doze.
  waiters.add(0, :doze(tasks.Notify.new()))
  expect waiters.lookouts == 0 and waiters.dozers.size == 1
}

test "the latest dozer is woken, and no other until that one has looked" {
  var waiters = Waiters.new()
  for slot in 0..3 { waiters.add(slot, :doze(tasks.Notify.new())) }
  for _ in 0..2 { waiters.wake_for_items(1) }
  expect waiters.woken_dozer == 2
  waiters.remove(2)
  waiters.wake_for_items(1)
  expect waiters.woken_dozer == 1
}

test "a dozer that has been stopped is passed over, and is no longer a lookout" {
  var waiters = Waiters.new()
  waiters.add(1, :sleep)
  for slot in 0..2 { waiters.add(slot, :doze(tasks.Notify.new())) }
  was_woken = each(false, true)
  if was_woken { waiters.wake_for_items(1) }
  waiters.by_slot[1].unit = tasks.isolated(() => tasks.current_unit())
  waiters.wake_for_items(1)
  expect waiters.woken_dozer == 0 and waiters.lookouts == 0 and waiters.by_slot.size == 2
}
