// Waiting for items, and being told that there will be no more.
import cores
import flatqueue { Item, Options, Pool, Queue, Removal }
import sim
import tasks
import /test/support { SlowCleanup, wait_once }

with Pool = flatqueue.new_pool()

fn item(priority: Int, value: Int) -> Removal { :item(Item { priority, value }) }

// Returns the values that it got before the queue finished.
fn work(queue: Queue) -> List<Int> {
  var caller = queue.join(), values = List<Int>()
  loop {
    match caller.remove_or_wait() {
      :item(got) => values.push(got.value)
      :finished => return values
      :timed_out | :canceled => panic("it had no limit")
    }
  }
}

fn insert_after(queue: Queue, delay: Duration, priority: Int, value: Int) {
  _ = tasks.sleep(delay)
  var caller = queue.join()
  caller.insert_or_fail(priority, value)
}

test "a waiting removal gives the best item, or times out no sooner than its limit" {
  sim.set_max_delay(0ms)
  queue = Queue.new()
  var caller = queue.join()
  start = Clock.monotonic()
  expect caller.remove_or_wait(each(0s, -1s)) == :timed_out and Clock.monotonic() == start
  expect caller.remove_or_wait(50ms) == :timed_out and Clock.monotonic() - start == 50ms
  caller.insert(4, 40)
  caller.insert(2, 20)
  expect List.filled_by(3, _ => caller.remove_or_wait(0s)) == [item(2, 20), item(4, 40), :timed_out]
  expect queue.stats().requests() == 7
}

test "waiters sleep until an inserter wakes them, though it never calls again" {
  queue = Queue.new(Options { max_held_inserts: each(0, 4, 1024), max_solo_calls: each(0, 256) })
  var inserter = queue.join()
  (_, removals) = tasks.all(
    () => {
      _ = tasks.sleep(1s)
      looks = Pool.look_for_item.calls.size
      _ = tasks.sleep(1h)
      expect Pool.look_for_item.calls.size == looks
      for n in 1..=8 { inserter.insert(n, n) }
    },
    () => tasks.map_index(8, _ => wait_once(queue)),
  )

  expect every n in 1..=8 { removals.has(item(n, n)) } and queue.stats().requests() == 16
}

test "a closed queue refuses inserts, gives out what it has, and then is finished" {
  queue = Queue.new()
  var caller = queue.join()
  caller.insert(5, 50)
  caller.insert(3, 30)
  last = caller.insert(9, 90)
  for _ in 0..2 { queue.close() }
  expect caller.insert(1, 10).is_refused() and queue.size() == 3
  expect caller.change_priority(last, 0)
  limit = each(0s, 1s, forever)
  expect List.filled_by(5, _ => caller.remove_or_wait(limit))
    == [item(0, 90), item(3, 30), item(5, 50), :finished, :finished]
  expect caller.remove() is none and queue.stats().requests() == 11
}

test "closing wakes every waiter" {
  queue = Queue.new()
  (removals, _) = tasks.all(
    () => tasks.map_index(3, _ => wait_once(queue)),
    () => {
      _ = tasks.sleep(1s)
      queue.close()
    },
  )

  expect removals == List.filled(3, Removal.finished) and queue.stats().requests() == 3
}

test "closing a queue leaves the waiter of another in its pool waiting" {
  sim.set_max_delay(0ms)
  (closing, other) = (Queue.new(), Queue.new())
  start = Clock.monotonic()
  _ = tasks.all(
    () => expect wait_once(closing) == :finished and Clock.monotonic() - start == 100ms,
    () => expect wait_once(other) == item(2, 20) and Clock.monotonic() - start == 200ms,
    () => {
      _ = tasks.sleep(100ms)
      closing.close()
      insert_after(other, 100ms, 2, 20)
    },
  )
}

test "a waiter that's canceled leaves the next item to another" {
  queue = Queue.new()
  (_, second) = tasks.all(
    () => {
      expect tasks.cancel_when(() => wait_once(queue), () => _ = tasks.sleep(1s)) == :canceled
      insert_after(queue, 0s, 7, 70)
    },
    () => wait_once(queue),
  )

  expect second == item(7, 70) and queue.size() == 0
}

test "a deadline cancels a waiter promptly, even if its limit ends then too" {
  sim.set_max_delay(0ms)
  queue = Queue.new()
  (deadline, limit) = each((0s, 0s), (0s, forever), (1s, 1s), (1s, 2s), (1s, forever))
  start = Clock.monotonic()
  expect tasks.limit_waits(deadline, () => wait_once(queue, limit)) == :canceled
  expect Clock.monotonic() - start == deadline
  expect tasks.limit_waits(2s, () => wait_once(queue, 1s)) == :timed_out
}

test "a canceled caller is still given an item, or told that the queue is finished" {
  queue = Queue.new()
  insert_after(queue, 0s, 1, 10)
  queue.close()
  expect tasks.limit_waits(0s, () => [wait_once(queue), wait_once(queue)])
    == [item(1, 10), :finished]
}

test "a unit of work that's long past its deadline is told so every time" {
  queue = Queue.new()
  expect tasks.isolated(() => tasks.limit_waits(0s, () => {
    tasks.uncanceled(forever, () => _ = tasks.sleep(6s))
    var caller = queue.join()
    List.filled_by(2000, _ => caller.remove_or_wait()).all(removal => removal == :canceled)
  }))
}

test "wakes that find nothing neither put off a waiter's limit nor count as requests" {
  sim.set_max_delay(0ms)
  queue = Queue.new()
  var thief = queue.join()
  start = Clock.monotonic()
  (_, removal) = tasks.all(
    () => for _ in 0..3 {
      _ = tasks.sleep(300ms)
      thief.insert(1, 10)
      expect thief.remove() is not none
    },
    () => wait_once(queue, 1s),
  )

  expect removal == :timed_out and Clock.monotonic() - start == 1s
  expect queue.stats().requests() == 7
}

test "a combiner that goes to sleep leaves its role free" {
  sim.set_max_delay(0ms)
  queue = Queue.new(Options { max_polls: 0 })
  start = Clock.monotonic()
  (removal, _) = tasks.all(() => wait_once(queue), () => insert_after(queue, 1s, 1, 10))
  expect removal == item(1, 10) and Clock.monotonic() - start == 1s
}

// Wakes the waiters for an item that's gone when they look, so that they doze.
fn wake_for_nothing(queue: Queue) {
  _ = tasks.sleep(1s)
  var thief = queue.join()
  thief.insert(0, 0)
  expect thief.remove() is not none
  _ = tasks.sleep(1ms)
}

test "waiters that were woken for nothing are woken one for each item, and all for a close" {
  sim.set_max_delay(0ms)
  queue = Queue.new()
  items = each(0, 1, 3)
  (closed_at, removals) = tasks.all(
    () => {
      wake_for_nothing(queue)
      looks = Pool.look_for_item.calls.size
      _ = produce(queue, 0, items)
      _ = tasks.sleep(1ms)
      expect queue.size() == 0 and Pool.look_for_item.calls.size == looks + items
      queue.close()
      Clock.monotonic()
    },
    () => tasks.map_index(8, _ => wait_once(queue)),
  )

  expect Clock.monotonic() == closed_at and removals.count(each => each is :finished) == 8 - items
}

test "waiters that were woken for nothing soon go back to sleep for good" {
  queue = Queue.new()
  (_, removal) = tasks.all(
    () => {
      wake_for_nothing(queue)
      _ = tasks.sleep(100ms)
      looks = Pool.look_for_item.calls.size
      _ = tasks.sleep(1h)
      expect Pool.look_for_item.calls.size == looks
      insert_after(queue, 0s, 1, 10)
    },
    () => wait_once(queue),
  )

  expect removal == item(1, 10)
}

type Crowd = Int where 1 <= it <= 40

// An item that isn't taken is withdrawn before any waiter can look.
data Drip { gap_in_ms: u8, is_taken: Bool }

type Drips = List<Drip> where it.size <= 8

test "an item costs a core a few looks, however many waiters it has" (
  waiters: Crowd,
  drips: Drips,
) {
  queue = Queue.new()
  _ = tasks.all(
    () => {
      var inserter = queue.join()
      _ = tasks.sleep(1s)
      looks = Pool.look_for_item.calls.size
      for drip in drips {
        _ = tasks.sleep(1ms * drip.gap_in_ms)
        handle = inserter.insert(0, 0)
        if not drip.is_taken { _ = inserter.withdraw(handle) }
      }

      // A sleeper and a dozer may each look when they're woken, and again after a doze.
      _ = tasks.sleep(1s)
      expect queue.size() == 0 and Pool.look_for_item.calls.size - looks <= 4 * drips.size
      queue.close()
    },
    () => tasks.map_index(waiters, _ => work(queue)),
  )
}

test "a rush of items wakes every sleeper, and afterward an item wakes just one again" {
  sim.set_max_delay(0ms)
  queue = Queue.new()
  _ = tasks.all(
    () => {
      _ = tasks.sleep(1s)
      var looks = Pool.look_for_item.calls.size
      _ = produce(queue, 0, 250)
      _ = tasks.sleep(1ms)
      expect queue.size() == 0 and Pool.look_for_item.calls.size - looks == 300

      _ = tasks.sleep(1s)
      looks = Pool.look_for_item.calls.size
      _ = produce(queue, 250, 1)
      _ = tasks.sleep(1s)
      expect queue.size() == 0 and Pool.look_for_item.calls.size - looks == 1
      queue.close()
    },
    () => tasks.map_index(300, _ => wait_once(queue)),
  )
}

fn insert_at_intervals(queue: Queue, gap: Duration, count: Int) {
  var caller = queue.join()
  for value in 0..count {
    _ = tasks.sleep(gap)
    caller.insert(0, value)
  }
}

test "a crowd dozes for as long as a rush lasts, and sleeps once it's down to a trickle" {
  sim.set_max_delay(0ms)
  queue = Queue.new()
  _ = tasks.all(
    () => {
      _ = tasks.sleep(1s)
      _ = produce(queue, 0, 201)

      // About 300 are left to doze, and each looks once in 50 ms.
      _ = tasks.sleep(1ms)
      var looks = Pool.look_for_item.calls.size
      insert_at_intervals(queue, 5ms, 22)
      expect Pool.look_for_item.calls.size - looks <= 2 * 300 + 22
      expect Pool.look_for_item(rest: :sleep).calls.size == 500

      insert_at_intervals(queue, 20ms, 8)
      looks = Pool.look_for_item.calls.size
      insert_at_intervals(queue, 20ms, 10)
      expect Pool.look_for_item.calls.size - looks <= 4 * 10
      queue.close()
    },
    () => tasks.map_index(500, _ => wait_once(queue)),
  )
}

test "a waiter's own limit doesn't cut short the work around it" {
  queue = Queue.new()
  expect tasks.within(2s, () => wait_once(queue, 1s)) is :whole(:timed_out)
}

// The waiter's unit is stopped after a second, by a panic in another of its tasks.
fn stop_in_sleep(queue: Queue, cleanup_delay: Duration) {
  tasks.isolated(() => {
    var caller = queue.join()
    _slow = SlowCleanup.new(cleanup_delay)
    _ = tasks.all(
      () => caller.remove_or_wait(),
      () => {
        _ = tasks.sleep(1s)
        panic("on purpose")
      },
    )
  }) catch tasks.StopReport(_) {}
}

test "a waiter that's stopped in its sleep leaves the next item to another" {
  sim.allow_panics(1)
  queue = Queue.new()
  cleanup_delay = each(0s, 2s)
  (_, second) = simulate(
    only: [],
    () => tasks.all(
      () => {
        stop_in_sleep(queue, cleanup_delay)
        insert_after(queue, 0s, 7, 70)
      },
      () => wait_once(queue),
    ),
  )

  expect second == item(7, 70) and queue.size() == 0
}

test "a sleeper isn't left relying on a waiter that was woken in its place and then stopped" {
  sim.set_max_delay(0ms)
  sim.allow_panics(1)
  queue = Queue.new()
  start = Clock.monotonic()
  (is_first, has_looked) = (each(false, true), each(false, true))
  _ = tasks.all(
    () => {
      _ = tasks.sleep(if is_first { 0s } else { 500ms })
      expect wait_once(queue) == item(7, 70) and Clock.monotonic() - start <= 1011ms
    },
    () => insert_after(queue, 1010ms, 7, 70),
    () => tasks.isolated(() => {
      _ = tasks.all(
        () => {
          _ = tasks.sleep(1s)
          var thief = queue.join()
          _slow = SlowCleanup.new(2s)
          expect thief.withdraw(thief.insert(0, 0)) is not none
          if has_looked { _ = tasks.sleep(1ms) }
          panic("on purpose")
        },
        () => {
          _ = tasks.sleep(250ms)
          wait_once(queue)
        },
      )
    }) catch tasks.StopReport(_) {},
  )
}

// Returns the values that were accepted.
fn produce(queue: Queue, first_value: Int, count: Int) -> List<Int> {
  var caller = queue.join()
  List
    .filled_by(count, n => first_value + n)
    .filter(value => not caller.insert(value, value).is_refused())
}

type Small = Int where 0 <= it <= 3

test "workers get just the items that were accepted, wherever a close falls" (
  max_solo_calls: Small,
  max_held_inserts: Small,
  max_polls: u8,
  before_close: Small,
) {
  queue = Queue.new(Options { max_solo_calls, max_polls, max_held_inserts: u16(max_held_inserts) })
  values = simulate(only: [], () => cores.map([0, 1, 2, 3], thread => match thread {
    0 | 1 => work(queue)
    2 => produce(queue, 0, 4)
    else => {
      accepted = produce(queue, 10, before_close)
      queue.close()
      accepted
    }
  }))

  received = values[0] + values[1]
  expect received.sorted() == values[2] + values[3] and queue.size() == 0
  expect queue.stats().requests() == 4 + before_close + received.size + 2
}

test "no waiter sleeps beside an item, whoever gives up as it comes" {
  queue = Queue.new(Options { max_held_inserts: each(0, 2) })
  var inserter = queue.join()
  (_, removals) = simulate(
    only: [],
    () => tasks.all(
      () => {
        _ = tasks.sleep(each(0s, 10ms))
        for value in 0..3 { inserter.insert(value, value) }
      },
      () => cores.map([0, 1, 2], thread => match thread {
        0 => wait_once(queue, 10ms)
        1 => tasks.limit_waits(10ms, () => wait_once(queue))
        else => wait_once(queue)
      }),
    ),
  )

  expect removals[0] is :item(_) | :timed_out and removals[1] is :item(_) | :canceled
  expect removals[2] is :item(_) and queue.size() == removals.count(each => each is not :item(_))
}

test "every waiter gets an item, however the items are spaced" (gaps: [Small; 3]) {
  queue = Queue.new()
  var inserter = queue.join()
  (_, removals) = simulate(
    only: [],
    () => tasks.all(
      () => for value, gap in gaps {
        _ = tasks.sleep(25ms * gap)
        inserter.insert(0, value)
      },
      () => cores.map([0, 1, 2], _ => wait_once(queue)),
    ),
  )

  expect every value in 0..3 { removals.has(item(0, value)) }
}

// Each value below `leaves` leads to two more. Returns the values that this worker got.
fn search(queue: Queue, leaves: Int, first_takes: Duration) -> List<Int> {
  var caller = queue.join(), values = List<Int>()
  loop {
    removal = caller.remove_or_wait()
    :item(Item { priority, value }) = removal else {
      expect removal == :finished
      return values
    }

    values.push(value)
    if value == 1 { _ = tasks.sleep(first_takes) }
    if value < leaves {
      for child in [2 * value, 2 * value + 1] { caller.insert_or_fail(priority + 1, child) }
    }
  }
}

test "a search finishes by itself, once all of its work is done" (
  extra_workers: Small,
  max_solo_calls: Small,
  max_held_inserts: Small,
  is_first_slow: Bool,
) {
  workers = 1 + extra_workers
  queue = Queue.new(Options { workers, max_solo_calls, max_held_inserts: u16(max_held_inserts) })
  insert_after(queue, 0s, 0, 1)
  values = simulate(only: [], () => cores.map(List.filled(workers, 0), _ => {
    search(queue, 4, if is_first_slow { 100ms } else { 0s })
  }))

  expect values.flatten().sorted() == [1, 2, 3, 4, 5, 6, 7]
  expect queue.stats().requests() == 7 + 7 + workers
  expect insert_after(queue, 0s, 1, 1) fails flatqueue.Closed {}
}

test "workers that have timed out or been given an item no longer count" {
  queue = Queue.new(Options { workers: 2 })
  var a = queue.join(), b = queue.join()
  expect a.remove_or_wait(20ms) == :timed_out and b.remove_or_wait(20ms) == :timed_out
  (removal, _) = tasks.all(() => a.remove_or_wait(), () => insert_after(queue, 1s, 1, 10))
  expect removal == item(1, 10) and b.remove_or_wait(20ms) == :timed_out
  expect tasks.all(() => a.remove_or_wait(), () => wait_once(queue)) == (:finished, :finished)
}

test "a caller that only looks once never counts" {
  queue = Queue.new(Options { workers: 1 })
  var caller = queue.join()
  expect caller.remove() is none and caller.remove_or_wait(each(0s, -1s)) == :timed_out
  expect tasks.limit_waits(0s, () => caller.remove_or_wait()) == :canceled
  caller.insert_or_fail(1, 10)
  expect caller.remove_or_wait() == item(1, 10) and caller.remove_or_wait(1us) == :finished
}

test "a worker that was canceled no longer counts" {
  queue = Queue.new(Options { workers: 2 })
  var canceled = queue.join()
  expect tasks.cancel_when(() => canceled.remove_or_wait(), () => _ = tasks.sleep(1s)) == :canceled
  expect wait_once(queue, 1s) == :timed_out and not canceled.insert(1, 10).is_refused()
}

test "a worker that was stopped no longer counts, even before its cleanup has run" {
  sim.allow_panics(1)
  queue = Queue.new(Options { workers: 2 })
  _ = tasks.all(
    () => stop_in_sleep(queue, 2s),
    () => {
      _ = tasks.sleep(1500ms)
      expect Pool.retire never called and wait_once(queue, 100ms) == :timed_out
    },
  )

  expect tasks.map_index(2, _ => wait_once(queue)) == [:finished, :finished]
}

test "a worker that has been woken for nothing counts once, and all the time" {
  sim.set_max_delay(0ms)
  queue = Queue.new(Options { workers: 2 })
  var thief = queue.join()
  removals = tasks.all(
    () => {
      for _ in 0..3 {
        _ = tasks.sleep(1s)
        thief.insert_or_fail(1, 10)
        expect thief.remove() is not none
      }

      thief.remove_or_wait(1us)
    },
    () => wait_once(queue),
  )

  expect removals == (:finished, :finished)
}

test "a queue doesn't close itself over an item that's held in a slot" {
  queue = Queue.new(Options { workers: 1, max_held_inserts: 4 })
  var inserter = queue.join()
  for value in 1..=3 { inserter.insert(value, value) }
  expect Pool.hold returned true
  expect work(queue) == [1, 2, 3] and inserter.insert(4, 4).is_refused()
}
