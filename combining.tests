// Who serves a request, and when.
//
// These tests write out the limits that NOTES.md gives, so that they can't follow the code's own.
import sim
import /test/support { SlowCleanup, insert_as_new_caller }

with Pool = new_pool()

// Batches and turns.

test "one batch answers everyone who has posted, even with more callers than locks" {
  queue = Queue.new()
  removers = List.filled_by(150, _ => queue.join())
  inserters = List.filled_by(150, _ => queue.join())
  for remover in removers { remover.post(:remove) }
  for n, inserter in inserters { inserter.post(:insert(Item { priority: -n, value: n })) }

  var combiner = queue.join()
  combiner.insert(1, 1)
  for n, remover in removers {
    expect Pool.answer(remover.slot) == Answer.removed(Item { priority: n - 149, value: 149 - n })
  }

  stats = queue.stats()
  expect stats.batches() == 1 and stats.requests() == 301 and stats.matched == 150
}

test "a caller that keeps calling passes a posted request over only so many times" {
  max_solo_calls = each(0, 1, 5, 20)
  queue = Queue.new(Options { max_solo_calls })
  var busy = queue.join()
  waiter = queue.join()
  busy.insert(1, 1)
  for _ in 0..3 {
    waiter.post(:insert(Item { priority: 0, value: 0 }))
    for _ in 0..max_solo_calls { busy.insert(1, 1) }
    expect Pool.answer(waiter.slot) is none
    busy.insert(1, 1)
    expect Pool.answer(waiter.slot) is not none
  }
}

test "by default a combiner serves 256 calls between batches, and 64 batches in a turn" {
  queue = Queue.new()
  var busy = queue.join()
  waiter = queue.join()
  busy.insert(1, 10)
  for _ in 0..64 {
    waiter.post(:remove)
    for _ in 0..256 { busy.insert(1, 10) }
    expect Pool.answer(waiter.slot) is none and queue.stats().turns == 1
    busy.insert(1, 10)
    expect Pool.answer(waiter.slot) is not none
  }

  expect queue.stats().turns == 2 and queue.stats().longest_turn == 64
}

test "a busy combiner hands its role to a caller that's waiting, once its turn is up" {
  queue = Queue.new(Options { max_batches: 2, max_solo_calls: each(0, 3), max_polls: 0 })
  var busy = queue.join()
  waiter = queue.join()
  busy.insert(5, 50)
  waiter.post(:insert(Item { priority: 1, value: 10 }))
  while Pool.answer(waiter.slot) is none { busy.insert(5, 50) }
  for _ in 0..queue.options.max_solo_calls { busy.insert(5, 50) }

  waiter.post(:remove)
  _ = tasks.all(() => busy.insert(5, 50), () => wake_and_serve(waiter))
  expect Pool.answer(waiter.slot) == Answer.removed(Item { priority: 1, value: 10 })
  expect not busy.solo.was_combiner and queue.stats().turns == 2 and queue.stats().longest_turn == 2
}

// Acts as a waiting caller does after a nap that ends sooner than the old combiner's.
fn wake_and_serve(caller: Caller) {
  _ = tasks.sleep(1us)
  if caller.begin_batch() is some(duty) { caller.serve_batch(duty) }
}

test "a combiner takes its role back if the caller that's waiting never runs" {
  max_polls = each(0, 32, Size.largest())
  queue = Queue.new(Options { max_batches: 1, max_solo_calls: 0, max_polls })
  var busy = queue.join()
  waiter = queue.join()
  busy.insert(1, 10)
  waiter.post(:remove)
  busy.insert(2, 20)
  expect Pool.answer(waiter.slot) == Answer.removed(Item { priority: 1, value: 10 })
}

// A combiner that has been replaced.

test "a replaced combiner passes a waiting request 7 times at most" {
  queue = Queue.new()
  var first = queue.join(), second = queue.join()
  waiter = queue.join()
  for _ in 0..2 { first.insert(3, 30) }
  second.insert(2, 20)
  waiter.post(:insert(Item { priority: 1, value: 10 }))
  for _ in 0..7 { first.insert(3, 30) }
  expect first.remove() == Item { priority: 1, value: 10 }
}

test "a replaced combiner passes a request 7 times at most, wherever it is in its spare calls" {
  queue = Queue.new()
  var first = queue.join(), second = queue.join()
  waiter = queue.join()
  first.insert(3, 30)
  second.insert(2, 20)
  for _ in 0..each(0..66) { first.insert(3, 30) }
  waiter.post(:remove)
  for _ in 0..=7 { first.insert(3, 30) }
  expect Pool.answer(waiter.slot) is not none
}

test "a combiner that's replaced just as it's allowed solo calls passes a request 7 times at most" {
  queue = Queue.new()
  var first = queue.join()
  (second, waiter) = (queue.join(), queue.join())
  first.insert(3, 30)
  expect first.ask_for_solo_calls()
  second.serve_batch(second.take_over())
  waiter.post(:remove)
  for _ in 0..=7 { first.insert(3, 30) }
  expect Pool.answer(waiter.slot) is not none
}

test "a replaced combiner keeps its spare calls if a takeover answers its request" {
  queue = Queue.new(Options { max_polls: 0 })
  var first = queue.join(), second = queue.join()
  third = queue.join()
  first.insert(1, 10)
  second.insert(2, 20)
  third.post(:remove)
  _ = tasks.all(
    () => first.insert(3, 30),
    () => {
      _ = tasks.sleep(1us)
      third.serve_batch(third.take_over())
    },
  )

  for _ in 0..100 { first.insert(3, 30) }
  expect queue.stats().batches() == 3
}

test "while nobody waits, a replaced combiner goes on for about 4,096 calls" {
  queue = Queue.new(Options { max_solo_calls: each(1, 7, 256) })
  var caller = queue.join()
  caller.insert(1, 10)

  // The count starts again at each of its batches.
  for _ in 0..2 {
    insert_as_new_caller(queue, 2)
    batches = queue.stats().batches()
    for _ in 0..4096 - 32 { caller.insert(1, 10) }
    expect queue.stats().batches() == batches
    for _ in 0..2 * 32 {
      if queue.stats().batches() == batches { caller.insert(1, 10) }
    }

    expect queue.stats().batches() == batches + 1
  }
}

// Taking over from a combiner that's idle or has stalled.

test "a run of solo calls shows at the desk that the queue is busy" {
  queue = Queue.new()
  var caller = queue.join()
  watcher = queue.join()
  caller.insert(0, 0)
  before = Pool.ask_for_duty(queue.desk, watcher.slot, 0, :none_yet).beats
  for n in 0..32 { caller.insert(n, n) }
  expect Pool.ask_for_duty(queue.desk, watcher.slot, 0, :none_yet).beats == before + 1
}

test "a waiting caller leaves the role with a combiner that has been busy since it last looked" {
  queue = Queue.new()
  var busy = queue.join()
  waiter = queue.join()
  busy.insert(0, 0)
  seen = Pool.ask_for_duty(queue.desk, waiter.slot, 0, :none_yet).beats
  for _ in 0..32 { busy.insert(0, 0) }
  sighting = Pool.ask_for_duty(queue.desk, waiter.slot, seen, :long)
  expect sighting.duty is none
  expect Pool.ask_for_duty(queue.desk, waiter.slot, sighting.beats, :long).duty is not none
}

test "a caller serves itself if another stops partway through a run of solo calls" {
  queue = Queue.new(Options { max_polls: each(0, 100) })
  var first = queue.join(), second = queue.join()
  first.insert(0, 0)
  for n in 1..100 { second.insert(n, n) }
  expect first.remove() == Item { priority: 0, value: 0 }
}

test "a caller with endless polls takes the role from an idle combiner" {
  queue = Queue.new(Options { max_polls: Size.largest() })
  var idle = queue.join(), caller = queue.join()
  idle.insert(2, 20)
  caller.insert(1, 10)
  expect caller.solo.was_combiner and idle.remove() == Item { priority: 1, value: 10 }
}

fn hold_role(queue: Queue, time: Duration) {
  var holder = queue.join()
  if holder.begin_batch() is not none { _ = tasks.sleep(time) }
}

test "a caller serves itself if the combiner stalls in a batch" {
  sim.set_max_delay(0ms)
  queue = Queue.new(options_with(each(Patience.all), 0))
  start = Clock.monotonic()
  _ = tasks.all(
    () => hold_role(queue, 20ms),
    () => {
      _ = tasks.sleep(1ms)
      insert_as_new_caller(queue, 1)
      expect Clock.monotonic() - start <= 2ms
    },
  )

  expect queue.size() == 1
}

test "a batch that was taken over changes nothing when its combiner goes on" {
  queue = Queue.new()
  for value in 1..=3 { insert_as_new_caller(queue, value) }
  slow = queue.join()
  slow.post(:remove)
  duty = slow.begin_batch() else panic("the role is vacant")
  postings = slow.read_slots(duty)
  var other = queue.join()
  expect other.remove() is not none
  answer = Pool.answer(slow.slot)
  deliver(queue.serve(postings))
  Pool.end_batch(queue.desk, slow.slot)
  expect answer is some(:removed(some(_))) and Pool.answer(slow.slot) == answer
  expect queue.size() == 1 and queue.stats().requests() == 5 and other.ask_for_solo_calls()
}

// Taking over from a combiner that has been stopped.

test "a combiner that's stopped gives back its role and its slot" with Pool = new_pool(4) {
  sim.allow_panics(1)
  queue = Queue.new()
  waiter = queue.join()
  waiter.post(:insert(Item { priority: 1, value: 10 }))
  tasks.isolated(() => {
    var doomed = queue.join()
    if doomed.begin_batch() is not none { panic("on purpose") }
  }) catch tasks.StopReport(_) {}

  var caller = queue.join()
  expect sim.panic_count() == 1 and caller.remove() == Item { priority: 1, value: 10 }
  expect Pool.answer(waiter.slot) is not none
}

test "a combiner that's stopped in a batch holds up nobody, though its cleanups are slow" {
  sim.set_max_delay(0ms)
  sim.allow_panics(1)
  queue = Queue.new()
  _ = tasks.all(
    () => {
      _ = tasks.sleep(1s)
      start = Clock.monotonic()
      insert_as_new_caller(queue, 1)
      expect Clock.monotonic() - start <= 1ms and queue.size() == 1
    },
    () => tasks.isolated(() => {
      doomed = queue.join()
      _slow = SlowCleanup.new(2s)
      if doomed.begin_batch() is not none { panic("on purpose") }
    }) catch tasks.StopReport(_) {},
  )
}

fn stop_in_batch(queue: Queue) {
  tasks.isolated(() => {
    doomed = queue.join()
    _ = tasks.sleep(0s)
    if doomed.begin_batch() is not none { panic("on purpose") }
  }) catch tasks.StopReport(_) {}
}

fn remove_as_new_caller(queue: Queue) -> Item? {
  var caller = queue.join()
  _ = tasks.sleep(0s)
  caller.remove()
}

test "a caller with endless polls outlasts a combiner that's stopped on its own core" {
  queue = Queue.new(Options { max_polls: Size.largest() })
  insert_as_new_caller(queue, 1)
  sim.allow_panics(1)
  (_, item) = simulate(
    only: [],
    () => tasks.all(() => stop_in_batch(queue), () => remove_as_new_caller(queue)),
  )
  expect item?.value == 1
}

// Inserts and removes twice, and lets the core's other tasks run in between. Returns what it got.
fn pass_two_items(queue: Queue, first_value: Int) -> List<Int> {
  var caller = queue.join()
  List.filled_by(2, n => {
    caller.insert(n, first_value + n)
    _ = tasks.sleep(0s)
    caller.remove()?.value else panic("the queue can't be empty")
  })
}

test "whatever the options, tasks on one core get their answers when others there are stopped" (
  patience: Patience,
  max_solo_calls: u8,
  are_stopped: [Bool; 4],
) {
  queue = Queue.new(options_with(patience, max_solo_calls))
  received = simulate(only: [], () => tasks.map_index(are_stopped.size, task => {
    if not are_stopped[task] { return pass_two_items(queue, 2 * task) }
    linger_in_batch(queue)
    List<Int>()
  }))

  expect received.flatten().sorted() == List
    .filled_by(2 * are_stopped.size, value => value)
    .filter(value => not are_stopped[value / 2])
}
