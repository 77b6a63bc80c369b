import sim
import /test/support { SlowCleanup, wait_once }

with Pool = new_pool()

test "items come out best first, at the priorities that they have by then" {
  queue = Queue.new()
  var caller = queue.join()
  late = caller.insert(Int.max_value(), -1)
  caller.insert(0, 2)
  early = caller.insert(-5, 3)
  expect caller.change_priority(late, Int.min_value()) and caller.change_priority(early, 5)
  expect queue.size() == 3
  expect caller.remove() == Item { priority: Int.min_value(), value: -1 }
  expect caller.remove() == Item { priority: 0, value: 2 }
  expect caller.remove() == Item { priority: 5, value: 3 }
  expect caller.remove() is none and queue.size() == 0
  expect not caller.change_priority(late, 1)
  expect queue.stats() == Stats { batch_sizes: [0, 1], solo_calls: 9, turns: 1, longest_turn: 1 }
}

test "queues keep their items and handles apart" {
  (one, other) = (Queue.new(), Queue.new())
  var first = one.join(), second = other.join()
  handle = first.insert(1, 10)
  second.insert(2, 20)
  expect not second.change_priority(handle, 0)
  expect second.remove() == Item { priority: 2, value: 20 } and second.remove() is none
  expect first.remove() == Item { priority: 1, value: 10 }
}

fn insert_as_new_caller(queue: Queue, value: Int) {
  var caller = queue.join()
  caller.insert(0, value)
}

test "a caller is refused only while every place is taken" with Pool = new_pool(4) {
  queue = Queue.new()
  var first = queue.join()
  for value in 0..5 { insert_as_new_caller(queue, value) }
  var second = queue.join()
  expect queue.join() fails PoolFull {}
  expect first.remove() is not none and second.remove() is not none and queue.size() == 3
}

test "a queue that doesn't fit takes no place" with Pool = new_pool(3) {
  queue = Queue.new()
  expect Queue.new() fails PoolFull {}
  expect queue.join() succeeds
}

fn size_of_new_queue_after_insert() -> Size {
  queue = Queue.new()
  insert_as_new_caller(queue, 1)
  queue.size()
}

test "dropping a queue frees its places and its items" with Pool = new_pool(3) {
  for _ in 0..3 { expect size_of_new_queue_after_insert() == 1 }
}

fn lease_of_caller_that_leaves(queue: Queue) -> Key { queue.join().lease.id }

test "a cleanup that's repeated leaves the slot's next caller alone" with Pool = new_pool(3) {
  queue = Queue.new()
  ended = lease_of_caller_that_leaves(queue)
  var successor = queue.join()
  return_locker(ended)
  expect queue.join() fails PoolFull {}
  successor.insert(1, 10)
  expect successor.remove() == Item { priority: 1, value: 10 }
}

test "a queue can't reach into another pool" {
  sim.allow_panics(1)
  queue = Queue.new()
  with Pool = new_pool() {
    other = Queue.new()
    expect tasks.isolated(() => insert_as_new_caller(queue, 1)) fails tasks.StopReport { .. }
    expect other.desk == queue.desk and other.size() == 0
  }
}

test "a combiner's solo calls can't reach into another pool" {
  queue = Queue.new()
  var caller = queue.join()
  caller.insert(1, 1)
  with Pool = new_pool() {
    other = Queue.new()
    insert_as_new_caller(other, 2)
    expect Pool.allow_solo_calls(caller.desk, caller.key, caller.slot, true) is none
    expect Pool.serve_solo(caller.store, caller.key, :remove) is none
    expect other.store == caller.store and other.size() == 1
  }
}

// Posts and announces a request as a waiting caller does, without waiting.
fn Caller.post(self, request: Request) {
  expect Pool.post(@slot, @key, request)
  Pool.announce(@desk, @slot)
}

// Begins a batch if the role is vacant or this caller's.
fn Caller.begin_batch(self) -> Duty? { Pool.ask_for_duty(@desk, @slot, 0, :none_yet).duty }

// Begins a batch as a caller does after a long wait, whoever has the role.
fn Caller.take_over(self) -> Duty {
  first = Pool.ask_for_duty(@desk, @slot, 0, :none_yet)
  first.duty
    else Pool.ask_for_duty(@desk, @slot, first.beats, :long).duty
    else panic("a long wait gets the role")
}

// These three are the steps of `serve_batch`, for a test that stops or stalls between them.
fn Caller.read_slots(self, duty: Duty) -> List<Posting> {
  duty.slots.filter_map(slot => Pool.posting(slot, @key))
}

fn Queue.serve(self, postings: [Posting], number_in_turn: Size = 1) -> List<Reply> {
  Pool.serve(@store, number_in_turn, postings) else panic("no tray is out")
}

fn deliver(replies: [Reply]) {
  for reply in replies { Pool.deliver(reply.slot, reply) }
}

// Takes the role, and serves a batch without delivering its replies.
fn Caller.serve_undelivered(self) -> List<Reply> {
  duty = @take_over()
  @queue.serve(@read_slots(duty), duty.number)
}

// Makes this caller post its next request.
fn Caller.forgo_solo_calls(edit self) { (@solo.was_combiner, @solo.left) = (false, 0) }

test "one batch answers everyone who has posted, even with more callers than locks" {
  queue = Queue.new()
  removers = List.filled_by(150, _ => queue.join())
  inserters = List.filled_by(150, _ => queue.join())
  for remover in removers { remover.post(:remove) }
  for n, inserter in inserters { inserter.post(:insert(Item { priority: -n, value: n })) }

  var combiner = queue.join()
  combiner.insert(1, 1)
  for n, remover in removers {
    expect Pool.answer(remover.slot) == Answer.removed(Item { priority: n - 149, value: 149 - n })
  }

  stats = queue.stats()
  expect stats.batches() == 1 and stats.requests() == 301 and stats.matched == 150
}

test "a caller that keeps calling passes a posted request over only so many times" {
  max_solo_calls = each(0, 1, 5, 20)
  queue = Queue.new(Options { max_solo_calls })
  var busy = queue.join()
  waiter = queue.join()
  busy.insert(1, 1)
  for _ in 0..3 {
    waiter.post(:insert(Item { priority: 0, value: 0 }))
    for _ in 0..max_solo_calls { busy.insert(1, 1) }
    expect Pool.answer(waiter.slot) is none
    busy.insert(1, 1)
    expect Pool.answer(waiter.slot) is not none
  }
}

// These tests write out the limits that NOTES.md gives, so that they can't follow the code's own.
test "a replaced combiner passes a waiting request 7 times at most" {
  queue = Queue.new()
  var first = queue.join(), second = queue.join()
  waiter = queue.join()
  for _ in 0..2 { first.insert(3, 30) }
  second.insert(2, 20)
  waiter.post(:insert(Item { priority: 1, value: 10 }))
  for _ in 0..7 { first.insert(3, 30) }
  expect first.remove() == Item { priority: 1, value: 10 }
}

test "a replaced combiner passes a request 7 times at most, wherever it is in its spare calls" {
  queue = Queue.new()
  var first = queue.join(), second = queue.join()
  waiter = queue.join()
  first.insert(3, 30)
  second.insert(2, 20)
  for _ in 0..each(0..66) { first.insert(3, 30) }
  waiter.post(:remove)
  for _ in 0..=7 { first.insert(3, 30) }
  expect Pool.answer(waiter.slot) is not none
}

test "a combiner that's replaced just as it's allowed solo calls passes a request 7 times at most" {
  queue = Queue.new()
  var first = queue.join()
  (second, waiter) = (queue.join(), queue.join())
  first.insert(3, 30)
  expect first.ask_for_solo_calls()
  second.serve_batch(second.take_over())
  waiter.post(:remove)
  for _ in 0..=7 { first.insert(3, 30) }
  expect Pool.answer(waiter.slot) is not none
}

test "a replaced combiner keeps its spare calls if a takeover answers its request" {
  queue = Queue.new(Options { max_polls: 0 })
  var first = queue.join(), second = queue.join()
  third = queue.join()
  first.insert(1, 10)
  second.insert(2, 20)
  third.post(:remove)
  _ = tasks.all(
    () => first.insert(3, 30),
    () => {
      _ = tasks.sleep(1us)
      third.serve_batch(third.take_over())
    },
  )

  for _ in 0..100 { first.insert(3, 30) }
  expect queue.stats().batches() == 3
}

test "while nobody waits, a replaced combiner goes on for about 4,096 calls" {
  queue = Queue.new(Options { max_solo_calls: each(1, 7, 256) })
  var caller = queue.join()
  caller.insert(1, 10)

  // The count starts again at each of its batches.
  for _ in 0..2 {
    insert_as_new_caller(queue, 2)
    batches = queue.stats().batches()
    for _ in 0..4096 - 32 { caller.insert(1, 10) }
    expect queue.stats().batches() == batches
    for _ in 0..2 * 32 {
      if queue.stats().batches() == batches { caller.insert(1, 10) }
    }

    expect queue.stats().batches() == batches + 1
  }
}

test "by default a combiner serves 256 calls between batches, and 64 batches in a turn" {
  queue = Queue.new()
  var busy = queue.join()
  waiter = queue.join()
  busy.insert(1, 10)
  for _ in 0..64 {
    waiter.post(:remove)
    for _ in 0..256 { busy.insert(1, 10) }
    expect Pool.answer(waiter.slot) is none and queue.stats().turns == 1
    busy.insert(1, 10)
    expect Pool.answer(waiter.slot) is not none
  }

  expect queue.stats().turns == 2 and queue.stats().longest_turn == 64
}

test "a busy combiner hands its role to a caller that's waiting, once its turn is up" {
  queue = Queue.new(Options { max_batches: 2, max_solo_calls: each(0, 3), max_polls: 0 })
  var busy = queue.join()
  waiter = queue.join()
  busy.insert(5, 50)
  waiter.post(:insert(Item { priority: 1, value: 10 }))
  while Pool.answer(waiter.slot) is none { busy.insert(5, 50) }
  for _ in 0..queue.options.max_solo_calls { busy.insert(5, 50) }

  waiter.post(:remove)
  _ = tasks.all(() => busy.insert(5, 50), () => wake_and_serve(waiter))
  expect Pool.answer(waiter.slot) == Answer.removed(Item { priority: 1, value: 10 })
  expect not busy.solo.was_combiner and queue.stats().turns == 2 and queue.stats().longest_turn == 2
}

// Acts as a waiting caller does after a nap that ends sooner than the old combiner's.
fn wake_and_serve(caller: Caller) {
  _ = tasks.sleep(1us)
  if caller.begin_batch() is some(duty) { caller.serve_batch(duty) }
}

test "a combiner takes its role back if the caller that's waiting never runs" {
  max_polls = each(0, 32, Size.largest())
  queue = Queue.new(Options { max_batches: 1, max_solo_calls: 0, max_polls })
  var busy = queue.join()
  waiter = queue.join()
  busy.insert(1, 10)
  waiter.post(:remove)
  busy.insert(2, 20)
  expect Pool.answer(waiter.slot) == Answer.removed(Item { priority: 1, value: 10 })
}

test "a run of solo calls shows at the desk that the queue is busy" {
  queue = Queue.new()
  var caller = queue.join()
  watcher = queue.join()
  caller.insert(0, 0)
  before = Pool.ask_for_duty(queue.desk, watcher.slot, 0, :none_yet).beats
  for n in 0..32 { caller.insert(n, n) }
  expect Pool.ask_for_duty(queue.desk, watcher.slot, 0, :none_yet).beats == before + 1
}

test "a waiting caller leaves the role with a combiner that has been busy since it last looked" {
  queue = Queue.new()
  var busy = queue.join()
  waiter = queue.join()
  busy.insert(0, 0)
  seen = Pool.ask_for_duty(queue.desk, waiter.slot, 0, :none_yet).beats
  for _ in 0..32 { busy.insert(0, 0) }
  sighting = Pool.ask_for_duty(queue.desk, waiter.slot, seen, :long)
  expect sighting.duty is none
  expect Pool.ask_for_duty(queue.desk, waiter.slot, sighting.beats, :long).duty is not none
}

test "a request that could take an item isn't served during its caller's nap, but is after it" {
  queue = Queue.new(Options { max_solo_calls: 0 })
  var other = queue.join()
  ticket = other.insert(1, 10).ticket else panic("the queue is open")
  napper = queue.join()
  napper.post(each(Request.remove, Request.withdraw(ticket)))
  _ = tasks.all(
    () => {
      other.insert(2, 20)
      expect Pool.answer(napper.slot) is none and queue.size() == 2
    },
    () => napper.try_to_nap(),
  )

  other.insert(3, 30)
  expect Pool.answer(napper.slot) is some(:removed(item) | :withdrawn(item)) and item?.value == 10
  expect queue.size() == 2 and queue.stats().requests() == 4
}

test "a remover doesn't nap once a combiner has read its request, and an inserter may" {
  queue = Queue.new()
  caller = queue.join()
  request = each(Request.remove, Request.insert(Item { priority: 1, value: 10 }))
  caller.post(request)
  expect Pool.posting(caller.slot, queue.key)?.request == request
  expect caller.try_to_nap() == (request is :insert(_))
  expect Pool.posting(caller.slot, queue.key)?.request == request
}

test "a busy caller that was too late for a nap takes it in its next call, once" {
  queue = Queue.new(Options { max_polls: 0, max_solo_calls: 0 })
  var caller = queue.join(), rival = queue.join()
  expect caller.remove() is none and rival.remove() is none
  naps = Pool.begin_nap.calls.size
  Pool.step_away.answer_next(false)
  expect caller.remove() is none and caller.pace.owes_nap and Pool.begin_nap.calls.size == naps
  expect rival.remove() is none and caller.remove() is none and not caller.pace.owes_nap
}

test "a caller that has woken doesn't make others' naps longer" {
  queue = Queue.new()
  (first, second) = (queue.join(), queue.join())
  first.post(:remove)
  expect first.try_to_nap() and Pool.begin_nap(queue.desk, second.slot) == 1
}

type Crowd = Int where 0 <= it <= 1000

// Returns how long a call takes beside this many nappers, if its caller has been away for a number
// of another's calls.
fn time_call_in_crowd(request: Request, nappers: Crowd, calls_away: Size) -> Duration {
  queue = Queue.new(Options { max_polls: 0 })
  var caller = queue.join(), other = queue.join()
  _ = caller.remove()
  for _ in 0..=calls_away { _ = other.remove() }
  caller.forgo_solo_calls()
  for n in 0..nappers { _ = Pool.begin_nap(queue.desk, 1000 + n) }
  start = Clock.monotonic()
  _ = caller.call(request)
  Clock.monotonic() - start
}

test "a crowd adds little to a busy caller's wait, and nothing to an occasional one's" (
  nappers: Crowd,
  inserts: Bool,
) {
  sim.set_max_delay(0ms)
  request: Request = if inserts { :insert(Item { priority: 1, value: 10 }) } else { :remove }
  expect 100us * min(nappers, 256) < time_call_in_crowd(request, nappers, calls_away: 0) <= 26ms
  expect time_call_in_crowd(request, nappers, calls_away: 1000) == 0s
}

test "a caller serves itself if another stops partway through a run of solo calls" {
  queue = Queue.new(Options { max_polls: each(0, 100) })
  var first = queue.join(), second = queue.join()
  first.insert(0, 0)
  for n in 1..100 { second.insert(n, n) }
  expect first.remove() == Item { priority: 0, value: 0 }
}

fn post_and_leave(queue: Queue) { queue.join().post(:insert(Item { priority: 1, value: 1 })) }

test "a request that a stopped caller left behind is never served" {
  (queue, other) = (Queue.new(), Queue.new())
  var caller = queue.join()
  post_and_leave(queue)

  // This caller gets the same locker, and its request is for the other queue.
  successor = other.join()
  successor.post(:insert(Item { priority: 2, value: 2 }))
  expect caller.remove() is none and Pool.answer(successor.slot) is none
}

test "a slot that's announced twice is served once" {
  queue = Queue.new()
  var caller = queue.join()
  post_and_leave(queue)
  successor = queue.join()
  successor.post(:insert(Item { priority: 2, value: 2 }))
  expect caller.remove() == Item { priority: 2, value: 2 } and caller.remove() is none
}

test "a combiner that's stopped gives back its role and its slot" with Pool = new_pool(4) {
  sim.allow_panics(1)
  queue = Queue.new()
  waiter = queue.join()
  waiter.post(:insert(Item { priority: 1, value: 10 }))
  tasks.isolated(() => {
    var doomed = queue.join()
    if doomed.begin_batch() is not none { panic("on purpose") }
  }) catch tasks.StopReport(_) {}

  var caller = queue.join()
  expect sim.panic_count() == 1 and caller.remove() == Item { priority: 1, value: 10 }
  expect Pool.answer(waiter.slot) is not none
}

test "a combiner that's stopped in a batch holds up nobody, though its cleanups are slow" {
  sim.set_max_delay(0ms)
  sim.allow_panics(1)
  queue = Queue.new()
  _ = tasks.all(
    () => {
      _ = tasks.sleep(1s)
      start = Clock.monotonic()
      insert_as_new_caller(queue, 1)
      expect Clock.monotonic() - start <= 1ms and queue.size() == 1
    },
    () => tasks.isolated(() => {
      doomed = queue.join()
      _slow = SlowCleanup.new(2s)
      if doomed.begin_batch() is not none { panic("on purpose") }
    }) catch tasks.StopReport(_) {},
  )
}

// Each of these leaves something in the queue that only its caller would undo.
type Stage = posted | napping | given_batch | served_batch | recalling | asleep | dozing

// Does the first part of a removal, and is then stopped. Its cleanups take 2 s.
fn stop_at(queue: Queue, stage: Stage) {
  tasks.isolated(() => {
    doomed = queue.join()
    recall = Recall { store: queue.store, id: Pool.new_recall_id(queue.store) }
    _slow = SlowCleanup.new(2s)
    if stage is not :asleep | :dozing { doomed.post(:remove) }
    match stage {
      :posted => {}
      :napping => _ = Pool.begin_nap(queue.desk, doomed.slot)
      :given_batch => _ = doomed.read_slots(doomed.take_over())
      :served_batch => _ = doomed.serve_undelivered()
      :recalling => _ = Pool.begin_recall(queue.store, recall.id)
      :asleep => _ = doomed.look_for_item(:sleep)
      :dozing => _ = doomed.look_for_item(:doze(doomed.lease.id))
    }

    panic("on purpose")
  }) catch tasks.StopReport(_) {}
}

test "wherever a caller is stopped, the rest go on as if it had left" (
  patience: Patience,
  max_solo_calls: u8,
  is_waiter_dozing: Bool,
) {
  sim.set_max_delay(0ms)
  sim.allow_panics(1)
  stage = each(Stage.all)
  queue = Queue.new(options_with(patience, max_solo_calls))
  var inserter = queue.join()
  (_, removal, _) = tasks.all(
    () => {
      _ = tasks.sleep(1s)
      if is_waiter_dozing { expect inserter.withdraw(inserter.insert(0, 0)) is not none }
      _ = tasks.sleep(20ms)
      expect sim.panic_count() == 1 and Pool.retire never called
      start = Clock.monotonic()
      inserter.insert(1, 10)
      expect Clock.monotonic() - start <= 1ms
      _ = tasks.sleep(1ms)
      expect Pool.look_for_item returned some(:item(_))
      queue.close()
    },
    () => wait_once(queue),
    () => {
      _ = tasks.sleep(1010ms)
      stop_at(queue, stage)
    },
  )

  expect removal == :item(Item { priority: 1, value: 10 })
}

fn stop_in_batch(queue: Queue) {
  tasks.isolated(() => {
    doomed = queue.join()
    _ = tasks.sleep(0s)
    if doomed.begin_batch() is not none { panic("on purpose") }
  }) catch tasks.StopReport(_) {}
}

fn remove_as_new_caller(queue: Queue) -> Item? {
  var caller = queue.join()
  _ = tasks.sleep(0s)
  caller.remove()
}

test "a caller with endless polls outlasts a combiner that's stopped on its own core" {
  queue = Queue.new(Options { max_polls: Size.largest() })
  insert_as_new_caller(queue, 1)
  sim.allow_panics(1)
  (_, item) = simulate(
    only: [],
    () => tasks.all(() => stop_in_batch(queue), () => remove_as_new_caller(queue)),
  )
  expect item?.value == 1
}

type Patience = no_polls | few_polls | many_polls | endless

fn options_with(patience: Patience, max_solo_calls: u8) -> Options {
  max_polls = match patience {
    :no_polls => 0
    :few_polls => 32
    :many_polls => 5000
    :endless => Size.largest()
  }

  Options { max_polls, max_solo_calls, max_batches: 2 }
}

// Inserts and removes twice, and lets the core's other tasks run in between. Returns what it got.
fn pass_two_items(queue: Queue, first_value: Int) -> List<Int> {
  var caller = queue.join()
  List.filled_by(2, n => {
    caller.insert(n, first_value + n)
    _ = tasks.sleep(0s)
    caller.remove()?.value else panic("the queue can't be empty")
  })
}

// A stopped combiner is in its batch until its cleanup has had a turn on the core. This acts as one
// whose cleanup comes after every other task.
fn linger_in_batch(queue: Queue) {
  doomed = queue.join()
  _ = doomed.take_over()
  _ = tasks.sleep(1ms)
}

test "whatever the options, tasks on one core get their answers when others there are stopped" (
  patience: Patience,
  max_solo_calls: u8,
  are_stopped: [Bool; 4],
) {
  queue = Queue.new(options_with(patience, max_solo_calls))
  received = simulate(only: [], () => tasks.map_index(are_stopped.size, task => {
    if not are_stopped[task] { return pass_two_items(queue, 2 * task) }
    linger_in_batch(queue)
    List<Int>()
  }))

  expect received.flatten().sorted() == List
    .filled_by(2 * are_stopped.size, value => value)
    .filter(value => not are_stopped[value / 2])
}

test "a batch takes effect once, wherever its combiner is stopped" {
  sim.allow_panics(1)
  queue = Queue.new()
  for value in 1..=3 { insert_as_new_caller(queue, value) }
  (first, second) = (queue.join(), queue.join())
  first.post(:remove)
  second.post(:remove)
  deliveries = each(0, 1, 2)
  tasks.isolated(() => {
    doomed = queue.join()
    deliver(doomed.serve_undelivered()[..deliveries])
    panic("on purpose")
  }) catch tasks.StopReport(_) {}

  var caller = queue.join()
  last = caller.remove()
  expect sim.panic_count() == 1 and queue.stats().requests() == 6
  expect Pool.answer(first.slot) is some(:removed(one))
    and Pool.answer(second.slot) is some(:removed(other))
    and [one, other, last].filter_map(item => item?.value).sorted() == [1, 2, 3]
}

// Serves a batch, and leaves as a stopped combiner does, having delivered only its last few
// replies.
fn abandon_batch(queue: Queue, deliveries: Size) {
  doomed = queue.join()
  deliver(doomed.serve_undelivered().last_items(deliveries))
}

test "a request takes effect once, however many combiners in a row are stopped" (
  deliveries: [u8; 4],
) {
  queue = Queue.new()
  waiters = List.filled_by(2 * deliveries.size, _ => queue.join())
  for at, waiter in waiters {
    waiter.post(:insert(Item { priority: at, value: at }))
    if at % 2 == 1 { abandon_batch(queue, deliveries[at / 2] % 4) }
  }

  var caller = queue.join()
  for at in 0..waiters.size { expect caller.remove()?.value == at }
  expect caller.remove() is none and waiters.all(waiter => Pool.answer(waiter.slot) is not none)
}

// Returns its posting, and the reply that was never delivered.
fn serve_caller_that_leaves(queue: Queue, request: Request) -> (Posting, Reply) {
  caller = queue.join()
  caller.post(request)
  posting = Pool.posting(caller.slot, queue.key) else panic("it has just been posted")
  (posting, queue.serve([posting])[0])
}

test "a request takes effect once, whoever comes and goes before it's brought again" {
  queue = Queue.new()
  (posting, _) = serve_caller_that_leaves(queue, :insert(Item { priority: 1, value: 10 }))
  successors = List.filled_by(each(0, 1, 2), _ => queue.join())
  for value in 0..3 { insert_as_new_caller(queue, value) }
  _ = queue.serve([posting])
  expect queue.size() == 4 and successors.all(caller => Pool.answer(caller.slot) is none)
}

test "a caller is served, however many requests were posted by those that have left" {
  queue = Queue.new(Options { max_solo_calls: 0 })
  var early = queue.join()
  _ = take_turns(queue, 20)
  late = List.filled_by(3, _ => queue.join())
  for caller in late { caller.post(:remove) }
  expect early.remove() is none and late.all(caller => Pool.answer(caller.slot) is not none)
}

test "a reply to a caller that has left doesn't reach the next one in its slot" {
  queue = Queue.new()
  (posting, late_reply) = serve_caller_that_leaves(queue, :remove)
  successor = queue.join()
  successor.post(:insert(Item { priority: 2, value: 2 }))
  deliver([late_reply])
  deliver(queue.serve([posting]))
  expect successor.slot == posting.slot and Pool.answer(successor.slot) is none
}

fn hold_role(queue: Queue, time: Duration) {
  var holder = queue.join()
  if holder.begin_batch() is not none { _ = tasks.sleep(time) }
}

test "a caller serves itself if the combiner stalls in a batch" {
  sim.set_max_delay(0ms)
  queue = Queue.new(options_with(each(Patience.all), 0))
  start = Clock.monotonic()
  _ = tasks.all(
    () => hold_role(queue, 20ms),
    () => {
      _ = tasks.sleep(1ms)
      insert_as_new_caller(queue, 1)
      expect Clock.monotonic() - start <= 2ms
    },
  )

  expect queue.size() == 1
}

test "a batch that was taken over changes nothing when its combiner goes on" {
  queue = Queue.new()
  for value in 1..=3 { insert_as_new_caller(queue, value) }
  slow = queue.join()
  slow.post(:remove)
  duty = slow.begin_batch() else panic("the role is vacant")
  postings = slow.read_slots(duty)
  var other = queue.join()
  expect other.remove() is not none
  answer = Pool.answer(slow.slot)
  deliver(queue.serve(postings))
  Pool.end_batch(queue.desk, slow.slot)
  expect answer is some(:removed(some(_))) and Pool.answer(slow.slot) == answer
  expect queue.size() == 1 and queue.stats().requests() == 5 and other.ask_for_solo_calls()
}

test "a caller with endless polls takes the role from an idle combiner" {
  queue = Queue.new(Options { max_polls: Size.largest() })
  var idle = queue.join(), caller = queue.join()
  idle.insert(2, 20)
  caller.insert(1, 10)
  expect caller.solo.was_combiner and idle.remove() == Item { priority: 1, value: 10 }
}

test "a caller that's past its deadline still gets its answer" {
  queue = Queue.new(Options { max_polls: 0 })
  var idle = queue.join(), caller = queue.join()
  idle.insert(1, 10)
  expect tasks.limit_waits(0s, () => caller.remove()) == Item { priority: 1, value: 10 }
  expect idle.remove() is none
}

// Two callers take turns, so that every call has to wait for the role. Returns what was removed.
fn take_turns(queue: Queue, rounds: Size) -> List<Int> {
  var inserter = queue.join(), remover = queue.join()
  List.filled_by(rounds, value => {
    inserter.insert(0, value)
    remover.remove()?.value else panic("the queue can't be empty")
  })
}

test "a unit of work that's long past its deadline still gets its answers" {
  queue = Queue.new(Options { max_solo_calls: 0, max_polls: 0 })
  received = tasks.isolated(() => tasks.limit_waits(0s, () => {
    tasks.uncanceled(forever, () => _ = tasks.sleep(6s))
    take_turns(queue, 1000)
  }))

  expect received == List.filled_by(1000, value => value)
}

// Runs `work` as a unit that was canceled, or passed its deadline, this long ago.
fn when_late(
  is_canceled: Bool,
  by: Duration,
  work: concurrent fn() -> List<Int> fails PoolFull,
) -> List<Int> {
  tasks.isolated(() => {
    if is_canceled {
      tasks.cancel_when(() => after_delay(by, work), () => {})
    } else {
      tasks.limit_waits(0s, () => after_delay(by, work))
    }
  })
}

fn after_delay(delay: Duration, work: fn() -> List<Int> fails PoolFull) -> List<Int> {
  _ = tasks.sleep(forever)
  tasks.uncanceled(forever, () => _ = tasks.sleep(delay))
  work()
}

// A late task can sleep for 5 s, and is then stopped at its thousandth try.
test "however late a caller is, and whatever the options, every call gets its answer" {
  queue = Queue.new(options_with(each(Patience.all), 0))
  received = when_late(each(false, true), each(0s, 4950ms, 5s, 1h), () => take_turns(queue, 600))
  expect received == List.filled_by(600, value => value)
}

test "however late a caller is, it outlasts a combiner that's stopped on its own core" {
  queue = Queue.new(options_with(each(Patience.no_polls, Patience.endless), 0))
  (is_canceled, by) = (each(false, true), each(0s, 1h))
  (received, _) = tasks.all(
    () => when_late(is_canceled, by + 500us, () => take_turns(queue, 1)),
    () => {
      _ = tasks.sleep(by)
      linger_in_batch(queue)
    },
  )

  expect received == [0]
}

// Returns a caller whose tray holds an item of priority 20, behind one of 10 that's in the heap.
fn holder(queue: Queue) -> (Caller, Handle) {
  var caller = queue.join()
  caller.insert(10, 1)
  handle = caller.insert(20, 2)
  expect caller.holding.permit?.floor == 10 and caller.holding.inserts_since_permit == 1
  (caller, handle)
}

const small_trays = Options { max_held_inserts: 4 }
const held_item = Item { priority: 20, value: 2 }

test "a held insert is in the queue, though its caller never calls again" {
  queue = Queue.new(small_trays)

  // This caller has solo calls left, so it reaches the store without a batch.
  var other = queue.join()
  for _ in 0..2 { expect other.remove() is none }
  (_idle, handle) = holder(queue)
  match each(0..4) {
    0 => expect queue.size() == 2
    1 => expect queue.stats().requests() == 4
    2 => expect other.remove()?.value == 1 and other.remove() == held_item
    else => expect other.change_priority(handle, 5) and other.remove()?.value == 2
  }

  expect queue.stats().batches() == 2
}

test "a held insert can be changed to either side of the floor, whether or not it's recalled" {
  queue = Queue.new(small_trays)
  var (caller, handle) = holder(queue)
  if each(false, true) { expect queue.size() == 2 }
  priority = each(9, 11)
  expect caller.change_priority(handle, priority)
  expect caller.remove()?.priority == min(priority, 10)
  expect caller.remove()?.priority == max(priority, 10)
  expect not caller.change_priority(handle, 30) and caller.remove() is none
}

test "a held insert is withdrawn at its latest priority by anyone, alone or in a batch" {
  queue = Queue.new(small_trays)
  var other = queue.join()
  if each(false, true) {
    for _ in 0..2 { expect other.remove() is none }
  }

  var (caller, handle) = holder(queue)
  priorities = each([20, 20], [30, 11], [30, 20], [30, 9], [9, 20])
  for priority in priorities { expect caller.change_priority(handle, priority) }
  edit withdrawer = if each(false, true) { caller } else { other }
  expect withdrawer.withdraw(handle) == Item { priority: priorities[1], value: 2 }
  expect caller.withdraw(handle) is none and caller.remove()?.value == 1 and caller.remove() is none
}

test "withdrawing a caller's own held insert recalls no other tray" {
  queue = Queue.new(small_trays)
  var (caller, handle) = holder(queue)
  if each(false, true) { caller.forgo_solo_calls() }
  expect caller.withdraw(handle) == held_item and Pool.overdue_permits never called
}

test "a withdrawal takes effect once, and keeps its answer, if its combiner is stopped" {
  queue = Queue.new()
  var caller = queue.join()
  ticket = caller.insert(1, 10).ticket else panic("the queue is open")
  Pool.give_up_role(queue.desk, caller.slot)
  withdrawer = queue.join()
  withdrawer.post(:withdraw(ticket))
  for _ in 0..2 { abandon_batch(queue, 0) }
  insert_as_new_caller(queue, 2)
  expect Pool.answer(withdrawer.slot) == Answer.withdrawn(Item { priority: 1, value: 10 })
  expect queue.size() == 1 and queue.stats().requests() == 3
}

test "a held insert comes out once, wherever its caller is stopped in a recall" {
  sim.allow_panics(1)
  queue = Queue.new(small_trays)
  steps = each(0..4)
  tasks.isolated(() => {
    (doomed, _) = holder(queue)
    number = doomed.holding.permit?.cells.first_serial else return
    recall = Recall { store: queue.store, id: Pool.new_recall_id(queue.store) }
    if steps > 0 { _ = Pool.begin_recall(queue.store, recall.id) }
    if steps > 1 { _ = Pool.close_tray(doomed.slot, queue.key, number) }
    if steps > 2 { collect_tray(queue.store, queue.key, doomed.slot, number) }
    panic("on purpose")
  }) catch tasks.StopReport(_) {}

  var caller = queue.join()
  expect sim.panic_count() == 1 and caller.remove()?.value == 1
  expect caller.remove() == held_item and caller.remove() is none

  // The recall has ended, so there are permits again.
  _ = holder(queue)
}

test "a tray that was closed and never accepted isn't replaced" {
  queue = Queue.new(small_trays)
  var (caller, _) = holder(queue)
  number = caller.holding.permit?.cells.first_serial else panic("it has a permit")
  _ = Pool.close_tray(caller.slot, queue.key, number)
  for value in 3..=5 { caller.insert(10 * value, value) }
  for value in 1..=5 { expect caller.remove()?.value == value }
}

test "each handle in a full tray changes its own item, whoever uses it" {
  queue = Queue.new()
  var owner = queue.join(), other = queue.join()
  handles = List.filled_by(1 + 32 + 1024, value => owner.insert(value, value))
  expect owner.holding.permit is not none and owner.holding.inserts_since_permit == 1024

  edit changer = if each(false, true) { owner } else { other }
  for value, handle in reverse handles { expect changer.change_priority(handle, 5000 - value) }
  for value in reverse 0..handles.size {
    expect other.remove() == Item { priority: 5000 - value, value }
  }

  expect other.remove() is none and queue.stats().requests() == 3 * handles.size + 1
}

fn slot_of_caller_that_leaves(queue: Queue) -> Int { queue.join().slot }

test "a collector that's late leaves the tray of another queue's caller alone" {
  (queue, other) = (Queue.new(), Queue.new(small_trays))
  slot = slot_of_caller_that_leaves(queue)
  var (successor, _) = holder(other)
  collect_tray(queue.store, queue.key, slot, 1_000_000)
  expect successor.slot == slot and successor.remove()?.value == 1
  expect successor.remove() == held_item
}

test "closing keeps a held insert, and its caller can hold no more" {
  queue = Queue.new(small_trays)
  var (caller, handle) = holder(queue)
  queue.close()
  for _ in 0..10 { expect caller.insert(30, 3).is_refused() }
  expect caller.change_priority(handle, 5) and queue.size() == 2
  expect caller.remove()?.value == 2 and caller.remove()?.value == 1 and caller.remove() is none
}

test "an insert that was posted before a close is refused, and goes to no remover" {
  queue = Queue.new()
  inserter = queue.join()
  inserter.post(:insert(Item { priority: 1, value: 10 }))
  queue.close()
  var remover = queue.join()
  expect remover.remove() is none and Pool.answer(inserter.slot) == Answer.refused
  expect queue.stats() == Stats { batch_sizes: [0, 0, 1], turns: 1, longest_turn: 1 }
}

test "an insert that was served before a close is accepted, though its reply comes after" {
  queue = Queue.new()
  inserter = queue.join()
  inserter.post(:insert(Item { priority: 1, value: 10 }))
  abandon_batch(queue, 0)
  queue.close()
  var remover = queue.join()
  expect remover.remove()?.value == 10 and Pool.answer(inserter.slot) is some(:inserted(_))
}

test "a refused insert can be caught, and its handle changes nothing" {
  queue = Queue.new()
  var caller = queue.join()
  expect not caller.insert_or_fail(1, 10).is_refused()
  queue.close()
  expect caller.insert_or_fail(2, 20) fails Closed {}
  expect not caller.change_priority(caller.insert(3, 30), 0)
  expect queue.stats().requests() == 3 and caller.remove() == Item { priority: 1, value: 10 }
}

test "closing can't reach into another pool" {
  sim.allow_panics(1)
  queue = Queue.new()
  with Pool = new_pool() {
    other = Queue.new()
    expect tasks.isolated(() => queue.close()) fails tasks.StopReport { .. }
    insert_as_new_caller(other, 1)
    expect other.store == queue.store and other.size() == 1
  }
}

test "a waiter that's woken and never runs keeps another from an item for 50 ms at most" {
  sim.set_max_delay(0ms)
  queue = Queue.new()
  var inserter = queue.join()
  (is_dozing, does_leave) = (each(false, true), each(false, true))
  var stuck: Caller? = queue.join()
  (inserted_at, removal) = tasks.all(
    () => {
      _ = tasks.sleep(1s)
      if is_dozing {
        inserter.insert(0, 0)
        expect inserter.remove() is not none
        _ = tasks.sleep(1ms)
      }

      if stuck is some(caller) {
        expect caller.look_for_item(if is_dozing { :doze(caller.lease.id) } else { :sleep })
          == :nothing
      }

      inserter.insert(1, 10)
      if does_leave { stuck = none }
      Clock.monotonic()
    },
    () => wait_once(queue),
  )

  expect removal == :item(Item { priority: 1, value: 10 })
  expect Clock.monotonic() - inserted_at == if is_dozing and not does_leave { 49ms } else { 0ms }
}

// A u8 picks one of the latest inserts, by any caller.
type Step = insert(i8) | remove | change(u8, i8) | withdraw(u8) | rejoin | size

test "callers that take turns agree with a plain list" (steps: List<(Bool, Step)>, capacity: u8) {
  queue = Queue.new(Options { max_held_inserts: capacity % 20, max_polls: 0 })
  var callers = List.filled_by(2, _ => queue.join()), calls = 0

  // An item's value is the position of its handle.
  var model = List<Item>(), handles = List<Handle>()
  for (is_second, step) in steps {
    edit caller = callers[Int(is_second)]
    calls += Int(step is not :rejoin | :size)
    match step {
      :insert(priority) => {
        model.push(Item { priority, value: handles.size })
        handles.push(caller.insert(priority, handles.size))
      }
      :remove => {
        got = caller.remove()
        expect got?.priority == model.map(item => item.priority).min()
        if got is some(item) {
          model.remove(model.find(item) else panic("it isn't in the model"))
        }
      }
      :change(pick, priority) => {
        value = handles.size - 1 - Int(pick) % 8
        if value < 0 {
          calls -= 1
          continue
        }

        found = model.find_where(item => item.value == value)
        expect caller.change_priority(handles[value], priority) == (found is not none)
        if found is some(at) { model[at].priority = priority }
      }
      :withdraw(pick) => {
        value = handles.size - 1 - Int(pick) % 8
        if value < 0 {
          calls -= 1
          continue
        }

        expect caller.withdraw(handles[value]) == model.first_where(item => item.value == value)
        model.retain(item => item.value != value)
      }
      :rejoin => caller = queue.join()
      :size => expect queue.size() == model.size
    }
  }

  expect queue.stats().requests() == calls and queue.size() == model.size
}

expect "{PoolFull {}}" == "the pool is full, so give new_pool more places"
expect "{Closed {}}" == "the queue is closed"
