// Runs several tasks on each real thread, some of which compute for a long time.
import cores
import flatqueue { Caller, Item, Options, Pool, Queue }
import tasks
import ./support { Broken, Results, Values, check, wait_once }

const threads = 4

fn compute_until(end: MonotonicTime) {
  while Clock.monotonic() < end {}
}

data Start { job: Item, time: MonotonicTime }

locked port Starts = StartList { add, take_in_order }

type StartList { all: List<Start> = [] }

fn StartList.add(edit self, starts: [Start]) { @all.extend(starts) }

fn StartList.take_in_order(edit self) -> List<Start> { @all.take().sorted_by(start => start.time) }

// Has each task do jobs until `next` gives none.
fn do_jobs(
  queue: Queue,
  tasks_per_thread: Int,
  next: concurrent fn(edit Caller) -> Item?,
  time_for: concurrent fn(Item) -> Duration,
) -> List<Start> {
  with Starts = StartList {} {
    cores.each(threads, _ => tasks.each_index(tasks_per_thread, _ => {
      var caller = queue.join(), starts = List<Start>()
      while next(edit caller) is some(job) {
        time = Clock.monotonic()
        starts.push(Start { job, time })
        compute_until(time + time_for(job))
      }

      Starts.add(starts)
    }))

    Starts.take_in_order()
  }
}

fn wait_for_job(edit caller: Caller, limit: Duration) -> Item? {
  if caller.remove_or_wait(limit) is :item(job) { job } else { none }
}

fn check_each_began_once(starts: [Start], jobs: Int) {
  values = starts.map(start => start.job.value).sorted()
  check(values == List.filled_by(jobs, value => value), "each job comes out once")
}

fn urgent_jobs_begin_first(do_wait: Bool) {
  queue = Queue.new()
  var caller = queue.join()
  for value in 0..101_000 { caller.insert(Int(value >= 100_000), value) }
  queue.close()
  starts = do_jobs(
    queue,
    2,
    (edit worker) => if do_wait { wait_for_job(edit worker, forever) } else { worker.remove() },
    job => 10ms * job.priority,
  )

  check_each_began_once(starts, 101_000)
  check(starts[100_099..].all(start => start.job.priority == 1), "the urgent jobs begin first")
}

fn a_long_job_holds_up_no_other(tasks_per_thread: Int) {
  queue = Queue.new()
  var caller = queue.join()
  for value in 0..100_000 { caller.insert(value, value) }
  began = Clock.monotonic()
  starts = do_jobs(
    queue,
    tasks_per_thread,
    (edit worker) => wait_for_job(edit worker, began + 2s - Clock.monotonic()),
    job => if job.value == 50_000 { 2s } else { 0s },
  )

  check_each_began_once(starts, 100_000)
  check(starts.all(start => start.time - began < 1s), "every job begins in the first second")
}

fn a_new_item_goes_to_the_free_core() {
  queue = Queue.new(Options { max_polls: 0 })
  began = Clock.monotonic()
  cores.each(3, thread => {
    var caller = queue.join()
    match thread {
      0 => {
        removal = caller.remove_or_wait(1500ms)
        check(removal == :item(Item { priority: 7, value: 70 }), "the free worker gets the item")
        check(Clock.monotonic() - began <= 600ms, "it gets the item promptly")
      }
      1 => {
        _ = tasks.sleep(began + 200ms - Clock.monotonic())
        (removal, _) = tasks.all(
          () => caller.remove_or_wait(10ms),
          () => {
            _ = tasks.sleep(0s)
            compute_until(began + 2s)
          },
        )

        check(removal == :timed_out, "the busy worker times out")
      }
      else => {
        var other = queue.join()
        _ = tasks.sleep(began + 100ms - Clock.monotonic())
        check(caller.remove() is none, "the queue is empty at first")
        _ = tasks.sleep(began + 500ms - Clock.monotonic())
        other.insert(7, 70)
      }
    }
  })
}

fn take_items(queue: Queue, count: Int) {
  var caller = queue.join()
  for _ in 0..count {
    job = wait_for_job(edit caller, forever) else fail Broken { rule: "a free waiter gets an item" }
    Results.add([job.value])
  }
}

// Keeps this core's other tasks from running until each item has been taken.
fn insert_without_yielding(queue: Queue, count: Int, gap: Duration) {
  var caller = queue.join()
  for value in 0..count {
    _ = tasks.sleep(gap)
    caller.insert_or_fail(0, value)
    start = Clock.monotonic()
    while queue.size() > 0 {
      check(Clock.monotonic() - start < 1s, "an item wakes a waiter")
    }
  }

  queue.close()
}

// The free core's waiters share the items. If there's one, it has to be woken for each. If there's
// one for each item, they leave as they get them, so each item needs another to be woken.
fn each_item_wakes_the_free_core(free_waiters: Int, busy_waiters: Int, gap: Duration) {
  items = 20
  queue = Queue.new()
  cores.each(2, thread => {
    if thread == 1 {
      tasks.each_index(free_waiters, _ => take_items(queue, items / free_waiters))
      return check(wait_once(queue) == :finished, "the free core is told when there are no more")
    }

    _ = tasks.all(
      () => insert_without_yielding(queue, items, gap),
      () => tasks.each_index(busy_waiters, _ => {
        check(wait_once(queue) == :finished, "no busy waiter gets an item")
      }),
    )
  })

  check(Results.take_sorted() == List.filled_by(items, value => value), "each item comes out once")
}

fn main() {
  with Pool = flatqueue.new_pool(), Results = Values {} {
    for do_wait in [true, false] { urgent_jobs_begin_first(do_wait) }
    for tasks_per_thread in [2, 8] { a_long_job_holds_up_no_other(tasks_per_thread) }
    a_new_item_goes_to_the_free_core()
    for gap in [1ms, 30ms] {
      each_item_wakes_the_free_core(free_waiters: 1, busy_waiters: 4, gap)
      each_item_wakes_the_free_core(free_waiters: 20, busy_waiters: 20, gap)
    }
  }
}
