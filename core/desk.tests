// Announces a slot, and serves a batch as its caller if the desk allows that.
fn Desk.try_batch(edit self, slot: Int, wait: Wait = :none_yet) -> Duty? {
  @announce(slot)
  duty = try @begin_batch(slot, wait)
  @end_batch(slot)
  duty
}

test "nobody can take the role during a batch without a long wait, or free it but the combiner" {
  var desk = Desk.new(8, 0)
  wait = each(Wait.none_yet, Wait.short)
  expect desk.begin_batch(1, wait) is not none and desk.begin_batch(2, wait) is none
  desk.leave(2)
  expect desk.begin_batch(2, wait) is none
  desk.leave(1)
  expect desk.begin_batch(2, wait) is not none
}

test "a stalled batch is taken over, and its old combiner can't end the new one" {
  var desk = Desk.new(8, 0)
  desk.announce(1)
  expect desk.begin_batch(1, :none_yet)?.slots == [1]
  desk.announce(2)
  expect desk.begin_batch(2, :long) == Duty { slots: [1, 2], number: 1 }
  desk.end_batch(1)
  desk.leave(1)
  expect desk.waiting == [1, 2] and desk.begin_batch(3, :short) is none
  desk.end_batch(2)
  expect desk.waiting.is_empty()
}

test "a slot that's announced during a batch is in the next one" {
  var desk = Desk.new(8, 0)
  desk.announce(5)
  desk.announce(3)
  expect desk.begin_batch(1, :none_yet) == Duty { slots: [5, 3], number: 1 }
  desk.announce(4)
  desk.end_batch(1)
  expect desk.begin_batch(1, :none_yet) == Duty { slots: [4], number: 2 }
  desk.end_batch(1)
  expect desk.waiting.is_empty()
}

test "a batch that its combiner never ended goes to the next one" {
  var desk = Desk.new(8, 0)
  desk.announce(5)
  expect desk.begin_batch(1, :none_yet)?.slots == [5]
  desk.leave(1)
  expect desk.begin_batch(2, :none_yet) == Duty { slots: [5], number: 1 }
}

test "between batches, another caller takes over only once it has waited" {
  var desk = Desk.new(8, 4)
  expect desk.try_batch(1) is not none and desk.try_batch(2) is none
  expect desk.begin_batch(2, each(Wait.short, Wait.long)) == Duty { slots: [2], number: 1 }
  desk.end_batch(2)
  expect desk.allow_solo_calls(1) == 0 and desk.allow_solo_calls(2) == 4
}

test "a combiner whose turn is up hands over, and gets the role back only after a long wait" {
  max_batches = each(1, 3)
  var desk = Desk.new(max_batches, 0)
  for number in 1..=max_batches {
    desk.announce(2)
    expect desk.try_batch(1) == Duty { slots: [2, 1], number }
  }

  desk.announce(2)
  expect desk.try_batch(1) is none and desk.allow_solo_calls(1) == 0
  expect desk.begin_batch(1, :short) is none
  (slot, wait) = each((2, Wait.none_yet), (1, Wait.long))
  expect desk.begin_batch(slot, wait) == Duty { slots: [2, 1], number: 1 }
}

test "a combiner has nobody to hand over to if it's alone" {
  var desk = Desk.new(1, each(0, 5))
  for _ in 0..3 { expect desk.try_batch(1) == Duty { slots: [1], number: 1 } }
  for _ in 0..3 { expect desk.allow_solo_calls(1) > 0 }
}

test "a caller counts as napping until it wakes or leaves" {
  var desk = Desk.new(1, 0)
  expect desk.begin_nap(1) == 1 and desk.begin_nap(2) == 2 and desk.begin_nap(3) == 3
  desk.end_nap(1)
  desk.leave(2)
  expect desk.begin_nap(4) == 2
}

test "a replaced combiner's spare calls wait for everyone else, and make no beats" {
  max_solo_calls = each(0, 4)
  var desk = Desk.new(8, max_solo_calls)
  expect desk.try_batch(1) is not none and desk.try_batch(2, :short) is not none
  beats = desk.beats
  expect desk.allow_solo_calls(1, has_spare_calls: true) == max_solo_calls and desk.beats == beats
  desk.announce(3)
  expect desk.allow_solo_calls(1, has_spare_calls: true) == 0
}
