// What the scripts here share with each other, and with the tests. It has no main, so it isn't run
// as a script.
import flatqueue { Queue, Removal }
import io
import tasks

pub data Broken { rule: Text }

pub fn check(holds: Bool, rule: Str) {
  if not holds { fail Broken { rule } }
}

pub fn insert_as_new_caller(queue: Queue, value: Int) {
  var caller = queue.join()
  caller.insert(0, value)
}

// Makes one waiting removal, as a new caller.
pub fn wait_once(queue: Queue, limit: Duration = forever) -> Removal {
  var caller = queue.join()
  caller.remove_or_wait(limit)
}

// After a stop, this holds up the cleanups of older values.
pub unique type SlowCleanup { time: Duration } cleanup tasks.sleep(time)

pub fn SlowCleanup.new(time: Duration) -> SlowCleanup { SlowCleanup { time } }

// Returns the CPU time that the process has used, or none if this system doesn't say.
pub fn cpu_time() -> Duration? {
  stat = io.read_text("/proc/self/stat") catch io.Error { reason: :missing, .. } { return none }
  fields = (try stat.cut_last(')').1).words().list()
  10ms * ((try fields[11].to_int()) + (try fields[12].to_int()))
}

// Each thread leaves its values here. `cores.map` would run only as many at once as there are
// cores.
pub locked port Results = Values { add, take_sorted }

pub data Values { all: List<Int> = [] }

pub fn Values.add(edit self, values: [Int]) { @all.extend(values) }

pub fn Values.take_sorted(edit self) -> List<Int> { @all.take().sorted() }

// Counts how often each of a range of values has come out, in less memory than a list of them.
pub locked port Taken = Tally { add, has_each_once }

pub type Tally { first: Int, times: List<u8> }

pub fn Tally.new(first: Int, count: Size) -> Tally { Tally { first, times: List.filled(count, 0) } }

pub fn Tally.add(edit self, values: [Int]) {
  for value in values { @times[value - @first] += 1 }
}

pub fn Tally.has_each_once(self) -> Bool { @times.all(times => times == 1) }

// A clock that all the threads share, and that never gives the same time twice.
pub locked port Ticks = Counter { next }

pub data Counter { count: Int = 0 }

pub fn Counter.next(edit self) -> Int { replace(edit @count, @count + 1) }
