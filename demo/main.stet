// Eight threads submit jobs, one job is moved to the front, and then eight threads do them all.
import cores
import flatqueue { Pool, Queue }

const threads = 8
const jobs_per_thread = 1000
const audit_job = -1

// A job's value is its number, and its priority is when it's due.
fn submit_jobs(queue: Queue, thread: Int) {
  var caller = queue.join()
  for job in thread * jobs_per_thread..(thread + 1) * jobs_per_thread {
    caller.insert(priority: 1 + job * 7919 % 1000, value: job)
  }
}

// Returns how many jobs this thread did.
fn do_jobs(queue: Queue) -> Int {
  var caller = queue.join(), done = 0
  while caller.remove() is not none { done += 1 }
  done
}

fn main() {
  with Pool = flatqueue.new_pool() {
    queue = Queue.new()
    var manager = queue.join()
    audit = manager.insert(priority: 5000, value: audit_job)

    cores.each(threads, thread => submit_jobs(queue, thread))
    Console.print("{queue.size()} jobs are waiting")

    if manager.change_priority(audit, 0) { Console.print("the audit is now urgent") }
    if manager.remove() is some(first) and first.value == audit_job {
      Console.print("the audit came out first")
    }

    done = cores.map(List.filled(threads, 0), _ => do_jobs(queue))
    Console.print("the workers did {done.sum()} jobs")
    Console.print("{queue.stats()}")
  }
}
