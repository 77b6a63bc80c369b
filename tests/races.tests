// Several threads call one queue at once, in many simulated orders.
import concurrency_check { Call, Timing }
import cores
import flatqueue { Caller, Handle, Pool, Item, Options, Queue }
import tasks
import ./plain_queue { Outcome, PlainQueue, TimedCall }
import /test/support { Counter, Ticks }

with Pool = flatqueue.new_pool(), Ticks = Counter {}

// With few priorities there are many ties.
type Priority = Int where 0 <= it <= 3

// Most queues here start with these items. A change or a withdrawal names one by its value.
const first_items: List<Item> = [Item { priority: 1, value: 0 }, Item { priority: 2, value: 1 }]

type Target = Int where 0 <= it <= 1

const wait_limit = 5ms

type Step =
  | insert(Priority)
  | remove
  | change(Target, Priority)
  | withdraw(Target)
  // It withdraws its own thread's latest insert, and if there's none, it makes one instead.
  | withdraw_latest
  | look_once
  | wait
  | close

// Lists of steps are short, so a test draws from just one of these two groups. The first has cases
// of its own, since a `where` that refused half of the draws would give less varied lists.
type OpenStep = insert(Priority) | remove | change(Target, Priority) | withdraw(Target)
type WaitingStep = Step where it is not :change(_, _) | :withdraw(_)

fn OpenStep.step(self) -> Step {
  match self {
    :insert(priority) => :insert(priority)
    :remove => :remove
    :change(target, priority) => :change(target, priority)
    :withdraw(target) => :withdraw(target)
  }
}

type OpenSteps = List<OpenStep> where it.size <= 4
type WaitingSteps = List<WaitingStep> where it.size <= 3
type ShortRun = Int where 0 <= it <= 3

fn joined(queue: Queue) -> Caller {
  queue.join() catch _ { panic("no slot is free") }
}

fn insert_first_items(queue: Queue) -> List<Handle> {
  var caller = joined(queue)
  first_items.map(item => caller.insert(item.priority, item.value))
}

// A caller that takes steps.
type Actor {
  queue: read Queue,
  caller: Caller,
  // Those of the first items.
  handles: [Handle],
  // The value and the handle of its latest insert that was accepted.
  latest: (Int, Handle)? = none,
}

fn Actor.new(queue: Queue, handles: [Handle]) -> Actor {
  Actor { queue, caller: joined(queue), handles }
}

// `value` is for the item, if it inserts one.
fn Actor.take_step(edit self, step: Step, value: Int) -> Outcome {
  match step {
    :insert(priority) => {
      handle = @caller.insert(priority, value)
      if handle.is_refused() { return :refused }
      @latest = (value, handle)
      :inserted(Item { priority, value })
    }
    :remove => :removed(@caller.remove())
    :change(target, priority) => {
      was_found = @caller.change_priority(@handles[target], priority)
      :changed(Item { priority, value: target }, was_found)
    }
    :withdraw(target) => :withdrawn(target, @caller.withdraw(@handles[target]))
    :withdraw_latest => {
      (inserted, handle) = @latest else return @take_step(:insert(0), value)
      :withdrawn(inserted, @caller.withdraw(handle))
    }
    :look_once | :wait => match @caller.remove_or_wait(
      if step is :wait { wait_limit } else { 0s }
    ) {
      :item(item) => :removed(item)
      :finished => :finished
      :timed_out => :timed_out
      :canceled => panic("nothing cancels it")
    }
    :close => {
      @queue.close()
      :closed
    }
  }
}

// In these tests, each call is a new caller's, in a unit of work of its own.

fn call_once(queue: Queue, handles: [Handle], step: Step, value: Int) -> Call<Step, Outcome> {
  concurrency_check.call(step, Timing {}, _ => {
    var actor = Actor.new(queue, handles)
    actor.take_step(step, value)
  })
}

fn has_violation(history: [Call<Step, Outcome>]) -> Bool {
  concurrency_check.find_violation(
    PlainQueue { items: first_items },
    history,
    (edit plain, call) => { call.result is some(outcome) and plain.could_give(outcome) },
  ) is not none
}

// Runs each list of steps on a thread of its own, and then empties the queue. Expects some
// one-at-a-time order to explain all the outcomes.
fn check_single_calls(threads: [List<Step>], options: Options) {
  queue = Queue.new(options)
  handles = insert_first_items(queue)
  var calls = simulate(only: [], () => cores.map(List.filled_by(threads.size, n => n), thread => {
    steps = threads[thread]
    List.filled_by(steps.size, n => call_once(queue, handles, steps[n], 100 * (thread + 1) + n))
  }))

  calls.push(List.filled_by(queue.size() + 1, _ => call_once(queue, handles, :remove, 0)))
  history = concurrency_check.merge(calls)
  stats = queue.stats()
  expect stats.requests() == first_items.size + history.size
  expect stats.longest_turn <= options.max_batches and stats.largest_batch() <= threads.size
  expect history.all(call => call.result is not none)
  expect not has_violation(history)
}

// With no polls, every caller that misses the role naps. With a few, some do.
test "a mix of calls agrees with some one-at-a-time order" {
  options = Options { max_batches: each(1, 8), max_polls: each(0, 2, 20, 100) }
  threads: List<List<Step>> = [
    [:insert(0), :remove, :change(1, 3)],
    [:remove, :insert(3), :remove],
    [:change(1, 0), :insert(1), :remove],
  ]

  check_single_calls(threads, options)
}

test "generated calls agree with some one-at-a-time order" (
  threads: [OpenSteps; 4],
  max_polls: u8,
  has_short_turns: Bool,
) {
  max_batches = if has_short_turns { 1 } else { 8 }
  options = Options { max_batches, max_polls }
  check_single_calls(threads.map(steps => steps.map(open => open.step())), options)
}

test "a remover that passes over an item whose insert had finished is a violation" {
  queue = Queue.new()
  _ = insert_first_items(queue)
  other = Queue.new()
  expect has_violation([call_once(other, [], :insert(0), 7), call_once(queue, [], :remove, 0)])
}

// Only a caller that keeps its slot makes solo calls, and `concurrency_check.call` can't borrow
// one. So in these tests, each thread makes a run of calls that are timed by a counter.

fn run(queue: Queue, handles: [Handle], steps: [Step], first_value: Int) -> List<TimedCall> {
  var actor = Actor.new(queue, handles)
  List.filled_by(steps.size, n => {
    start = Ticks.next()
    outcome = actor.take_step(steps[n], first_value + n)
    TimedCall { outcome, start, end: Ticks.next() }
  })
}

// What has been done to a queue before its threads start.
data Setup { items: List<Item> = [], handles: List<Handle> = [], requests: Int = 0 }

fn add_first_items(queue: Queue) -> Setup {
  Setup { items: first_items, handles: insert_first_items(queue), requests: first_items.size }
}

// Like `check_single_calls`, but with one caller for each of three threads.
fn check_runs(queue: Queue, setup: Setup, threads: [List<Step>], empty_by: Step = :remove) {
  var calls = simulate(only: [], () => cores.map([0, 1, 2], thread => {
    run(queue, setup.handles, threads[thread], 100 * (thread + 1))
  }))

  calls.push(run(queue, setup.handles, List.filled(queue.size() + 1, empty_by), 0))
  history = calls.flatten()
  requests = history.count(call => call.outcome is not :closed)
  expect queue.stats().requests() == setup.requests + requests
  expect PlainQueue { items: setup.items }.has_order(history)
}

test "runs of solo calls agree with some one-at-a-time order" (
  threads: [OpenSteps; 3],
  max_polls: u8,
  max_solo_calls: ShortRun,
  max_held_inserts: ShortRun,
  has_short_turns: Bool,
) {
  queue = Queue.new(Options {
    max_batches: if has_short_turns { 1 } else { 8 },
    max_solo_calls,
    max_polls,
    max_held_inserts: u16(max_held_inserts),
  })

  check_runs(queue, add_first_items(queue), threads.map(steps => steps.map(open => open.step())))
}

test "held inserts agree with some one-at-a-time order" {
  threads: List<List<Step>> = [
    [:remove, :insert(3), :insert(2), :remove, :remove],
    [:insert(1), :insert(2), :remove, :remove, :insert(3)],
    [:remove, :remove, :insert(2), :remove],
  ]

  queue = Queue.new(Options { max_held_inserts: each(1, 4), max_polls: each(0, 16) })
  check_runs(queue, add_first_items(queue), threads)
}

test "withdrawals of a held item agree with some one-at-a-time order" {
  threads: List<List<Step>> = [
    [:withdraw(1), :insert(2), :withdraw(0)],
    [:change(1, 3), :withdraw(1), :remove],
    [:remove, :change(1, 0), :remove],
  ]

  // The second item is changed in its tray, and stays there until someone needs it.
  queue = Queue.new(Options { max_held_inserts: 4, max_solo_calls: each(3, 256) })
  var owner = joined(queue)
  handles: List<Handle> = [owner.insert(1, 0), owner.insert(3, 1)]
  expect owner.change_priority(handles[1], 2) and Pool.change_held returned true
  check_runs(queue, Setup { items: first_items, handles, requests: 3 }, threads)
}

test "waiting and closing fit the same one-at-a-time order as the other calls" (
  threads: [WaitingSteps; 3],
  max_polls: u8,
  max_solo_calls: ShortRun,
  max_held_inserts: ShortRun,
) {
  queue = Queue.new(Options { max_solo_calls, max_polls, max_held_inserts: u16(max_held_inserts) })
  check_runs(queue, Setup {}, threads.map(steps => copy steps), empty_by: :look_once)
}

// These races are simple enough to check without a model.

// Returns the values that were accepted. Nothing is accepted after a refusal.
fn insert_some(queue: Queue, first_value: Int) -> List<Int> {
  var caller = joined(queue), accepted = List<Int>()
  for value in first_value..first_value + 4 {
    if caller.insert(value, value).is_refused() { continue }
    expect value == first_value + accepted.size
    accepted.push(value)
  }

  accepted
}

test "an insert that races with a close is either accepted or refused" {
  queue = Queue.new(Options { max_held_inserts: each(0, 2), max_solo_calls: each(0, 256) })
  accepted = simulate(only: [], () => cores.map([0, 10, 20], first => {
    if first < 20 { return insert_some(queue, first) }
    queue.close()
    insert_some(queue, first)
  }))

  expect accepted[2].is_empty() and queue.stats().requests() == 12
  var caller = joined(queue)
  expect List.filled_by(queue.size(), _ => caller.remove()?.value else -1) == accepted.flatten()
}

test "callers that keep their slots get every item once, however long they poll" {
  queue = Queue.new(Options { max_batches: 1, max_polls: Size.largest() })
  received = simulate(only: [], () => cores.map([0, 10, 20], first => {
    insert_and_remove_twice(queue, first)
  }))

  expect received.flatten().sorted() == [0, 1, 10, 11, 20, 21]
}

test "callers that are past their deadlines get every item once" {
  queue = Queue.new(Options { max_polls: each(0, 2) })
  received = simulate(only: [], () => cores.map([0, 10, 20], first => {
    tasks.limit_waits(0s, () => insert_and_remove_twice(queue, first))
  }))

  expect received.flatten().sorted() == [0, 1, 10, 11, 20, 21]
}

// Returns the values that were removed.
fn insert_and_remove_twice(queue: Queue, first_value: Int) -> List<Int> {
  var caller = joined(queue)
  List.filled_by(2, n => {
    caller.insert(n, first_value + n)
    caller.remove()?.value else panic("the queue can't be empty")
  })
}
