// Stops real callers at arbitrary points, by a limit on their CPU time, while others keep calling.
// A stopped call may or may not take effect, but it can't take effect twice or hold up the rest.
import cores
import flatqueue { Options, Pool, Queue }
import tasks
import ./support { check }

const threads = 4
const stops_per_thread = 200

// Each item has a value of its own.
locked port Ledger = Counts { next_value, count_removal, totals }

type Counts { times_removed: List<Int> = [] }

fn Counts.next_value(edit self) -> Int {
  @times_removed.push(0)
  @times_removed.size - 1
}

fn Counts.count_removal(edit self, value: Int) { @times_removed[value] += 1 }

// Returns how many items never came out, and how many came out more than once.
fn Counts.totals(self) -> (Int, Int) {
  (@times_removed.count(times => times == 0), @times_removed.count(times => times > 1))
}

fn call_until_stopped(queue: Queue, rounds_per_join: Int) {
  loop {
    var caller = queue.join()
    for _ in 0..rounds_per_join {
      value = Ledger.next_value()
      caller.insert(value * 7919 % 1000, value)
      if caller.remove() is some(item) { Ledger.count_removal(item.value) }
    }
  }
}

fn run(options: Options) {
  with Pool = flatqueue.new_pool(threads + 3), Ledger = Counts {} {
    // The pool has no room to spare, so it fills up if a stopped caller keeps its place.
    queue = Queue.new(options)
    cores.each(threads, _ => {
      for stop in 0..stops_per_thread {
        tasks.isolated(
          tasks.Limits { cpu: :total(1ms) },
          f: () => call_until_stopped(queue, stop % 4 * 10),
        ) catch tasks.StopReport(report) {
          check(report.reason is :cpu, "no caller panics")
        }
      }
    })

    var caller = queue.join()
    while caller.remove() is some(item) { Ledger.count_removal(item.value) }
    (lost, repeated) = Ledger.totals()
    Console.print("{lost} items went with stopped callers; {queue.stats()}")
    check(repeated == 0, "no item is handed out twice")
    check(lost <= threads * stops_per_thread, "a stop loses at most one item")
  }
}

fn main() {
  // These options put most calls in batches, so many of the stops hit a combiner.
  run(Options { max_solo_calls: 0, max_polls: 1024 })

  // With these, many hit a caller that's opening or recalling a tray.
  run(Options { max_held_inserts: 4 })
}
