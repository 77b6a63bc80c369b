// When a caller naps, and what it does if it can't.
import sim

with Pool = new_pool()

test "a request that could take an item isn't served during its caller's nap, but is after it" {
  queue = Queue.new(Options { max_solo_calls: 0 })
  var other = queue.join()
  ticket = other.insert(1, 10).ticket else panic("the queue is open")
  napper = queue.join()
  napper.post(each(Request.remove, Request.withdraw(ticket)))
  _ = tasks.all(
    () => {
      other.insert(2, 20)
      expect Pool.answer(napper.slot) is none and queue.size() == 2
    },
    () => napper.try_to_nap(),
  )

  other.insert(3, 30)
  expect Pool.answer(napper.slot) is some(:removed(item) | :withdrawn(item)) and item?.value == 10
  expect queue.size() == 2 and queue.stats().requests() == 4
}

test "a remover doesn't nap once a combiner has read its request, and an inserter may" {
  queue = Queue.new()
  caller = queue.join()
  request = each(Request.remove, Request.insert(Item { priority: 1, value: 10 }))
  caller.post(request)
  expect Pool.posting(caller.slot, queue.key)?.request == request
  expect caller.try_to_nap() == (request is :insert(_))
  expect Pool.posting(caller.slot, queue.key)?.request == request
}

test "a busy caller that was too late for a nap takes it in its next call, once" {
  queue = Queue.new(Options { max_polls: 0, max_solo_calls: 0 })
  var caller = queue.join(), rival = queue.join()
  expect caller.remove() is none and rival.remove() is none
  naps = Pool.begin_nap.calls.size
  Pool.step_away.answer_next(false)
  expect caller.remove() is none and caller.pace.owes_nap and Pool.begin_nap.calls.size == naps
  expect rival.remove() is none and caller.remove() is none and not caller.pace.owes_nap
}

test "a caller that has woken doesn't make others' naps longer" {
  queue = Queue.new()
  (first, second) = (queue.join(), queue.join())
  first.post(:remove)
  expect first.try_to_nap() and Pool.begin_nap(queue.desk, second.slot) == 1
}

type Crowd = Int where 0 <= it <= 1000

// Returns how long a call takes beside this many nappers, if its caller has been away for a number
// of another's calls.
fn time_call_in_crowd(request: Request, nappers: Crowd, calls_away: Size) -> Duration {
  queue = Queue.new(Options { max_polls: 0 })
  var caller = queue.join(), other = queue.join()
  _ = caller.remove()
  for _ in 0..=calls_away { _ = other.remove() }
  caller.forgo_solo_calls()
  for n in 0..nappers { _ = Pool.begin_nap(queue.desk, 1000 + n) }
  start = Clock.monotonic()
  _ = caller.call(request)
  Clock.monotonic() - start
}

test "a crowd adds little to a busy caller's wait, and nothing to an occasional one's" (
  nappers: Crowd,
  inserts: Bool,
) {
  sim.set_max_delay(0ms)
  request: Request = if inserts { :insert(Item { priority: 1, value: 10 }) } else { :remove }
  expect 100us * min(nappers, 256) < time_call_in_crowd(request, nappers, calls_away: 0) <= 26ms
  expect time_call_in_crowd(request, nappers, calls_away: 1000) == 0s
}

// Callers that are canceled or past their deadlines.

test "a caller that's past its deadline still gets its answer" {
  queue = Queue.new(Options { max_polls: 0 })
  var idle = queue.join(), caller = queue.join()
  idle.insert(1, 10)
  expect tasks.limit_waits(0s, () => caller.remove()) == Item { priority: 1, value: 10 }
  expect idle.remove() is none
}

test "a unit of work that's long past its deadline still gets its answers" {
  queue = Queue.new(Options { max_solo_calls: 0, max_polls: 0 })
  received = tasks.isolated(() => tasks.limit_waits(0s, () => {
    tasks.uncanceled(forever, () => _ = tasks.sleep(6s))
    take_turns(queue, 1000)
  }))

  expect received == List.filled_by(1000, value => value)
}

// Runs `work` as a unit that was canceled, or passed its deadline, this long ago.
fn when_late(
  is_canceled: Bool,
  by: Duration,
  work: concurrent fn() -> List<Int> fails PoolFull,
) -> List<Int> {
  tasks.isolated(() => {
    if is_canceled {
      tasks.cancel_when(() => after_delay(by, work), () => {})
    } else {
      tasks.limit_waits(0s, () => after_delay(by, work))
    }
  })
}

fn after_delay(delay: Duration, work: fn() -> List<Int> fails PoolFull) -> List<Int> {
  _ = tasks.sleep(forever)
  tasks.uncanceled(forever, () => _ = tasks.sleep(delay))
  work()
}

// A late task can sleep for 5 s, and is then stopped at its thousandth try.
test "however late a caller is, and whatever the options, every call gets its answer" {
  queue = Queue.new(options_with(each(Patience.all), 0))
  received = when_late(each(false, true), each(0s, 4950ms, 5s, 1h), () => take_turns(queue, 600))
  expect received == List.filled_by(600, value => value)
}

test "however late a caller is, it outlasts a combiner that's stopped on its own core" {
  queue = Queue.new(options_with(each(Patience.no_polls, Patience.endless), 0))
  (is_canceled, by) = (each(false, true), each(0s, 1h))
  (received, _) = tasks.all(
    () => when_late(is_canceled, by + 500us, () => take_turns(queue, 1)),
    () => {
      _ = tasks.sleep(by)
      linger_in_batch(queue)
    },
  )

  expect received == [0]
}
