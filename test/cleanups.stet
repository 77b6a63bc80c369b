// Stops real requests in the middle of their calls, by a limit on their CPU time. Their cleanups
// then call the queue, or wait for other threads to.
import cores
import flatqueue { Handle, Options, Pool, Queue }
import tasks
import ./support { check }

const threads = 4
const rounds = 50
const textbook = Options { max_solo_calls: 0, max_polls: 1024 }

port Timeouts {
  cancel(handle: Handle) within forever -> done
}

unique type Timeout { handle: Handle } cleanup Timeouts.cancel(handle)

fn run_request(queue: Queue) {
  tasks.isolated(tasks.Limits { cpu: :total(50ms) }, f: () => {
    var caller = queue.join()
    _timeout = Timeout { handle: caller.insert(1000, 0) }
    loop { _ = caller.withdraw(caller.insert(1, 1)) }
  }) catch tasks.StopReport(report) {
    check(report.reason is :cpu, "no request panics")
  }
}

type Withdrawer { queue: read Queue }

Withdrawer is Timeouts {
  fn cancel(self, handle: Handle) -> Timeouts.cancel {
    var caller = @queue.join() catch _ { panic("the pool has room") }
    _ = caller.withdraw(handle)
    :done
  }
}

fn cleanups_get_their_answers(options: Options) {
  queue = Queue.new(options)
  start = Clock.monotonic()
  with Timeouts = Withdrawer { queue } { cores.each(threads, _ => run_request(queue)) }
  check(Clock.monotonic() - start < 1s, "no cleanup waits for another")

  var caller = queue.join()
  while caller.remove() is some(item) { check(item.value != 0, "every timeout is withdrawn") }
}

locked port Progress = Calls { add_two, so_far, end }

// How many calls each of the other threads has finished.
type Calls { by_thread: List<Int> = List.filled(threads - 1, 0), has_ended: Bool = false }

// Returns whether to go on.
fn Calls.add_two(edit self, thread: Int) -> Bool {
  @by_thread[thread] += 2
  not @has_ended
}

fn Calls.so_far(self) -> List<Int> { @by_thread }

fn Calls.end(edit self) { @has_ended = true }

type Watcher {}

Watcher is Timeouts {
  fn cancel(self, _handle: Handle) -> Timeouts.cancel {
    for thread, before in Progress.so_far() {
      while Progress.so_far()[thread] < before + 100 and tasks.sleep(1ms) is :woke {}
    }

    :done
  }
}

fn others_go_on_during_a_cleanup() {
  queue = Queue.new(textbook)
  start = Clock.monotonic()
  with Progress = Calls {} {
    cores.each(threads, thread => {
      if thread == threads - 1 {
        with Timeouts = Watcher {} { run_request(queue) }
        return Progress.end()
      }

      var caller = queue.join()
      loop {
        _ = caller.withdraw(caller.insert(2, 2))
        if not Progress.add_two(thread) { break }
      }
    })
  }

  check(Clock.monotonic() - start < 1s, "no call waits for a cleanup")
}

fn main() {
  with Pool = flatqueue.new_pool() {
    for _ in 0..rounds {
      cleanups_get_their_answers(Options {})
      cleanups_get_their_answers(textbook)
      others_go_on_during_a_cleanup()
    }
  }
}
