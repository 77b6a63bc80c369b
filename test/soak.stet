// Makes every kind of call for a long time, on a queue that keeps its size, and checks that the
// process stops growing. Callers and whole queues come and go too.
import cores
import flatqueue { Options, Pool, Queue }
import io
import random

const threads = 4
const items = 20_000
const longest_delay = 1 << 30

// The measured rounds make over 16 million calls, so this is at most a quarter of a byte for each.
const warm_up_rounds = 4
const measured_rounds = 20
const allowed_growth_in_kb = 4096

data Grew { kb: Int }

// Returns the most memory that the process has had, or none if this system doesn't say.
fn peak_kb() -> Int? {
  status = io.read_text("/proc/self/status") catch io.Error { reason: :missing, .. } { return none }
  line = try status.lines().first_where(line => line.starts_with("VmHWM:"))
  (try line.words().get(1)).to_int()
}

// Each of a caller's passes makes four calls or more, and leaves the queue the same size.
fn call(queue: Queue, passes: Int, edit rng: random.Rng) {
  var caller = queue.join()
  for pass in 0..passes {
    now = caller.remove()?.priority else 0

    // These never reach the top, where a stale entry would be dropped.
    if pass % 100 >= 75 and caller.withdraw(caller.insert(Int.max_value(), 0)) is none {
      panic("only its own caller could have taken it")
    }

    handle = caller.insert(now + rng.below(longest_delay), 0)
    for _ in 0..2 {
      _ = caller.change_priority(handle, now + rng.below(longest_delay))
    }
  }
}

fn run_round(queue: Queue, round: Int) {
  cores.each(threads, thread => {
    var rng = random.new(u64(round * threads + thread))
    call(queue, 40_000, edit rng)
    for _ in 0..1000 { call(queue, 5, edit rng) }
    for _ in 0..1000 { call(Queue.new(), 5, edit rng) }
  })
}

fn fill(queue: Queue) {
  var caller = queue.join(), rng = random.new(1)
  for _ in 0..items { caller.insert(rng.below(longest_delay), 0) }
}

fn main() {
  with Pool = flatqueue.new_pool() {
    queue = Queue.new(Options { max_held_inserts: 64 })
    fill(queue)
    for round in 0..warm_up_rounds { run_round(queue, round) }
    before = peak_kb() else {
      skip_file =
        Env.get("SKIP_FILE") else panic("this system doesn't say how much memory is in use")
      return io.save("{skip_file}", "this system has no /proc/self/status")
    }

    for round in 0..measured_rounds { run_round(queue, warm_up_rounds + round) }
    growth = (peak_kb() else panic("it was there before")) - before
    Console.print("{before} KB, and then {growth} KB more: {queue.stats()}")
    if growth > allowed_growth_in_kb { fail Grew { kb: growth } }
  }
}
