// Has real threads wait for work, while the queue is filled and closed, or closes itself.
import cores
import flatqueue { Item, Options, Pool, Queue }
import tasks
import ./support { Broken, Results, SlowCleanup, Values, check, cpu_time, wait_once }

fn numbers(first: Int, last: Int) -> List<Int> { List.filled_by(last + 1 - first, n => first + n) }

// Each value below `leaves` leads to two more.
fn work(queue: Queue, leaves: Int = 0) {
  var caller = queue.join(), values = List<Int>()
  loop {
    removal = caller.remove_or_wait()
    :item(Item { priority, value }) = removal else {
      Results.add(values)
      return check(removal == :finished, "a waiter with no limit ends only when it's finished")
    }

    values.push(value)
    if 0 < value < leaves {
      if value == 1 { _ = tasks.sleep(100ms) }
      for child in [2 * value, 2 * value + 1] { caller.insert_or_fail(priority + 1, child) }
    }
  }
}

fn sleepers_are_woken() {
  queue = Queue.new()
  cores.each(9, thread => {
    if thread < 8 {
      :item(item) = wait_once(queue) else fail Broken { rule: "each waiter gets an item" }
      return Results.add([item.value])
    }

    var caller = queue.join()
    _ = tasks.sleep(200ms)
    before = cpu_time()
    _ = tasks.sleep(1s)
    if (before, cpu_time()) is (some(start), some(end)) {
      check(end - start <= 30ms, "waiters don't poll")
    }

    for n in 1..=8 { caller.insert(n, n) }

    // It keeps its caller until they're all done.
    var received = List<Int>()
    while received.size < 8 and tasks.sleep(1ms) is :woke { received += Results.take_sorted() }
    check(received.sorted() == numbers(1, 8), "each waiter gets an item of its own")
  })

  check(queue.stats().requests() == 16, "a waiting removal is one request")
}

fn held_items_outlast_a_close() {
  queue = Queue.new()
  var caller = queue.join()
  for n in 1..=100_000 { caller.insert(n, n) }
  cores.each(2, thread => if thread == 1 { queue.close() })
  check(caller.insert(200_000, 0).is_refused(), "a closed queue refuses inserts")
  cores.each(4, _ => work(queue))
  check(Results.take_sorted() == numbers(1, 100_000), "each accepted item comes out once")
}

// Adds each accepted value, negated, to the results.
fn insert_until_refused(queue: Queue, thread: Int) {
  var caller = queue.join(), accepted = List<Int>()
  loop {
    value = 1 + thread + 8 * accepted.size
    caller.insert_or_fail(value * 7919 % 1000, value) catch flatqueue.Closed(_) { break }
    accepted.push(-value)
  }

  Results.add(accepted)
}

fn close_races_with_inserts(options: Options, delay: Duration) {
  queue = Queue.new(options)
  cores.each(17, thread => match thread {
    0..=7 => insert_until_refused(queue, thread)
    8..=15 => work(queue)
    else => {
      _ = tasks.sleep(delay)
      queue.close()
    }
  })

  values = Results.take_sorted()
  check(values == values.reversed().map(value => -value), "what comes out is what was accepted")
  check(queue.stats().requests() == values.size + 16, "each call is one request")
}

// This would take minutes if every item woke every waiter, or one on every thread.
fn one_thread_feeds_a_crowd(tasks_per_thread: Int) {
  start = Clock.monotonic()
  queue = Queue.new()
  cores.each(256, thread => {
    if thread > 0 { return tasks.each_index(tasks_per_thread, _ => work(queue)) }
    var caller = queue.join()
    for value in 1..=1_000_000 { caller.insert_or_fail(value, value) }
    queue.close()
  })

  check(Results.take_sorted() == numbers(1, 1_000_000), "a crowd gets each item once")
  Console.print(
    "1 inserter and {255 * tasks_per_thread} workers, {Clock.monotonic() - start}: {queue.stats()}"
  )
}

fn search(threads: Int, tasks_per_thread: Int, leaves: Int) {
  start = Clock.monotonic()
  queue = Queue.new(Options { workers: threads * tasks_per_thread })
  var caller = queue.join()
  caller.insert(0, 1)
  cores.each(threads, _ => tasks.each_index(tasks_per_thread, _ => work(queue, leaves)))
  check(Results.take_sorted() == numbers(1, 2 * leaves - 1), "a search does all its work once")
  check(caller.insert(0, 0).is_refused(), "a search closes its queue")
  Console.print(
    "{threads * tasks_per_thread} workers, {Clock.monotonic() - start}: {queue.stats()}"
  )
}

fn waiters_that_give_up_do_not_count() {
  queue = Queue.new(Options { workers: 2 })
  var a = queue.join(), b = queue.join()

  // Time that passes without a wait mustn't come off the limit.
  busy_since = Clock.monotonic()
  while Clock.monotonic() - busy_since < 500us {}
  start = Clock.monotonic()
  check(a.remove_or_wait(20ms) == :timed_out, "A times out")
  check(b.remove_or_wait(20ms) == :timed_out, "B times out")
  check(Clock.monotonic() - start >= 40ms, "nobody times out early")
  check(tasks.limit_waits(5ms, () => a.remove_or_wait()) == :canceled, "a deadline cancels")
  a.insert_or_fail(1, 10)
  check(a.remove() == Item { priority: 1, value: 10 }, "the queue is still open")
  cores.each(2, _ => check(wait_once(queue) == :finished, "the last waiter closes the queue"))
}

// After a stop, this says so in the results.
unique type StopNotice {} cleanup report_stop()

fn report_stop() { Results.add([0]) }

fn stop_in_sleep(queue: Queue) {
  tasks.isolated(tasks.Limits { cpu: :total(50ms) }, f: () => {
    var caller = queue.join()
    _slow = SlowCleanup.new(300ms)
    _notice = StopNotice {}
    _ = tasks.all(
      () => caller.remove_or_wait(),
      () => {
        _ = tasks.sleep(20ms)
        loop { _ = queue.size() }
      },
    )
  }) catch tasks.StopReport(_) {}
}

// The second waiter is on another core, and comes before the first one's cleanup.
fn stopped_waiters_do_not_count() {
  queue = Queue.new(Options { workers: 2 })
  cores.each(2, thread => {
    if thread == 1 { return stop_in_sleep(queue) }
    while Results.take_sorted().is_empty() and tasks.sleep(1ms) is :woke {}
    check(wait_once(queue, 1ms) == :timed_out, "a stopped waiter no longer counts")
  })
}

fn main() {
  with Pool = flatqueue.new_pool(4003), Results = Values {} {
    sleepers_are_woken()
    held_items_outlast_a_close()
    for round in 0..20 {
      close_races_with_inserts(Options {}, 1ms * round)
      close_races_with_inserts(Options { max_solo_calls: 0, max_held_inserts: 4 }, 1ms * round)
    }

    for tasks_per_thread in [1, 15] { one_thread_feeds_a_crowd(tasks_per_thread) }
    waiters_that_give_up_do_not_count()
    stopped_waiters_do_not_count()
    search(8, 1, 16_384)
    search(256, 1, 1 << 19)
    search(4, 1000, 1 << 17)
  }
}
