// Several threads call one queue at once, in many simulated orders.
import concurrency_check { Call, Timing }
import cores
import flatqueue { Caller, Handle, Pool, Item, Options, Queue }
import tasks
import /test/support { Counter, Ticks }

with Pool = flatqueue.new_pool()

// With few priorities there are many ties.
type Priority = Int where 0 <= it <= 3

// The queue starts with two items, whose values are 0 and 1. A change or a withdrawal names one.
type Target = Int where 0 <= it <= 1
type Step = insert(Priority) | remove | change(Target, Priority) | withdraw(Target)
type Steps = List<Step> where it.size <= 4
type Outcome = inserted(Item) | removed(Item?) | changed(Bool) | withdrawn(Item?)

const first_items: List<Item> = [Item { priority: 1, value: 0 }, Item { priority: 2, value: 1 }]

// The model: whether a queue that takes one call at a time could have given this call's outcome.
fn fits(edit items: List<Item>, call: Call<Step, Outcome>) -> Bool {
  could_give(edit items, call.request, call.result)
}

fn could_give(edit items: List<Item>, step: Step, outcome: Outcome?) -> Bool {
  match (step, outcome) {
    (:insert(_), some(:inserted(item))) => {
      items.push(item)
      items.sort_by(held => held.value)
      true
    }
    (:remove, some(:removed(none))) => items.is_empty()
    (:remove, some(:removed(some(item)))) => {
      at = items.find(item) else return false
      _ = items.remove(at)
      items.all(held => held.priority >= item.priority)
    }
    (:change(value, priority), some(:changed(was_found))) => {
      at = items.find_where(held => held.value == value) else return not was_found
      items[at].priority = priority
      was_found
    }
    (:withdraw(value), some(:withdrawn(got))) => {
      at = items.find_where(held => held.value == value) else return got is none
      got == items.remove(at)
    }
    else => false
  }
}

fn joined(queue: Queue) -> Caller {
  queue.join() catch _ { panic("no slot is free") }
}

fn perform(queue: Queue, handles: [Handle], step: Step, value: Int) -> Call<Step, Outcome> {
  concurrency_check.call(step, Timing {}, _ => {
    var caller = joined(queue)
    outcome_of(edit caller, handles, step, value)
  })
}

fn outcome_of(edit caller: Caller, handles: [Handle], step: Step, value: Int) -> Outcome {
  match step {
    :insert(priority) => {
      caller.insert(priority, value)
      :inserted(Item { priority, value })
    }
    :remove => :removed(caller.remove())
    :change(target, priority) => :changed(caller.change_priority(handles[target], priority))
    :withdraw(target) => :withdrawn(caller.withdraw(handles[target]))
  }
}

fn insert_first_items(queue: Queue) -> List<Handle> {
  var caller = joined(queue)
  first_items.map(item => caller.insert(item.priority, item.value))
}

// Runs each list of steps on a thread of its own, and then empties the queue. Returns whether some
// one-at-a-time order explains all the outcomes.
fn is_explained(threads: [List<Step>], options: Options) -> Bool {
  queue = Queue.new(options)
  handles = insert_first_items(queue)
  var calls = simulate(only: [], () => cores.map(List.filled_by(threads.size, n => n), thread => {
    steps = threads[thread]
    List.filled_by(steps.size, n => perform(queue, handles, steps[n], 100 * (thread + 1) + n))
  }))

  calls.push(List.filled_by(queue.size() + 1, _ => perform(queue, handles, :remove, 0)))
  history = concurrency_check.merge(calls)
  stats = queue.stats()
  expect stats.requests() == first_items.size + history.size
  expect stats.longest_turn <= options.max_batches and stats.largest_batch() <= threads.size
  expect history.all(call => call.result is not none)
  concurrency_check.find_violation(first_items, history, fits) is none
}

// With no polls, every caller that misses the role naps. With a few, some do.
test "a mix of calls agrees with some one-at-a-time order" {
  options = Options { max_batches: each(1, 8), max_polls: each(0, 2, 20, 100) }
  threads: List<List<Step>> = [
    [:insert(0), :remove, :change(1, 3)],
    [:remove, :insert(3), :remove],
    [:change(1, 0), :insert(1), :remove],
  ]

  expect is_explained(threads, options)
}

test "generated calls agree with some one-at-a-time order" (
  threads: [Steps; 4],
  max_polls: u8,
  has_short_turns: Bool,
) {
  max_batches = if has_short_turns { 1 } else { 8 }
  options = Options { max_batches, max_polls }
  expect is_explained(threads.map(steps => copy steps), options)
}

test "the model refuses a remover that passes over an item whose insert had finished" {
  queue = Queue.new()
  _ = insert_first_items(queue)
  other = Queue.new()
  calls = [perform(other, [], :insert(0), 7), perform(queue, [], :remove, 0)]
  expect concurrency_check.find_violation(first_items, calls, fits) is not none
}

// Only a caller that keeps its slot makes solo calls, and `concurrency_check.call` can't borrow
// one. So these calls are timed by a counter, and have a search of their own.

type ShortRun = Int where 0 <= it <= 3

data TimedCall { step: Step, outcome: Outcome, start: Int, end: Int }

fn timed_calls(
  queue: Queue,
  handles: [Handle],
  steps: [Step],
  first_value: Int,
) -> List<TimedCall> {
  var caller = joined(queue)
  List.filled_by(steps.size, n => {
    start = Ticks.next()
    outcome = outcome_of(edit caller, handles, steps[n], first_value + n)
    TimedCall { step: steps[n], outcome, start, end: Ticks.next() }
  })
}

// Tries each call as the first, if no other had ended before it began.
fn has_order(items: List<Item>, calls: List<TimedCall>) -> Bool {
  for at, call in calls {
    if calls.any(other => other.end < call.start) { continue }
    var after = copy items, rest = copy calls
    _ = rest.remove(at)
    if could_give(edit after, call.step, call.outcome) and has_order(after, rest) { return true }
  }

  calls.is_empty()
}

test "runs of solo calls agree with some one-at-a-time order" (
  threads: [Steps; 3],
  max_polls: u8,
  max_solo_calls: ShortRun,
  max_held_inserts: ShortRun,
  has_short_turns: Bool,
) with Ticks = Counter {} {
  max_batches = if has_short_turns { 1 } else { 8 }
  options = Options {
    max_batches,
    max_solo_calls,
    max_polls,
    max_held_inserts: u16(max_held_inserts),
  }

  check_runs(threads.map(steps => copy steps), options)
}

test "held inserts agree with some one-at-a-time order" with Ticks = Counter {} {
  threads: List<List<Step>> = [
    [:remove, :insert(3), :insert(2), :remove, :remove],
    [:insert(1), :insert(2), :remove, :remove, :insert(3)],
    [:remove, :remove, :insert(2), :remove],
  ]

  check_runs(threads, Options { max_held_inserts: each(1, 4), max_polls: each(0, 16) })
}

test "withdrawals of a held item agree with some one-at-a-time order" with Ticks = Counter {} {
  threads: List<List<Step>> = [
    [:withdraw(1), :insert(2), :withdraw(0)],
    [:change(1, 3), :withdraw(1), :remove],
    [:remove, :change(1, 0), :remove],
  ]

  // The second item is changed in its tray, and stays there until someone needs it.
  queue = Queue.new(Options { max_held_inserts: 4, max_solo_calls: each(3, 256) })
  var owner = joined(queue)
  handles = [owner.insert(1, 0), owner.insert(3, 1)]
  expect owner.change_priority(handles[1], 2) and Pool.change_held returned true
  check_runs_on(queue, handles, threads, earlier_calls: 3)
}

fn check_runs(threads: [List<Step>], options: Options) {
  queue = Queue.new(options)
  check_runs_on(queue, insert_first_items(queue), threads, earlier_calls: first_items.size)
}

fn check_runs_on(queue: Queue, handles: [Handle], threads: [List<Step>], earlier_calls: Int) {
  var calls = simulate(only: [], () => cores.map([0, 1, 2], thread => {
    timed_calls(queue, handles, threads[thread], 100 * (thread + 1))
  }))

  calls.push(timed_calls(queue, handles, List.filled(queue.size() + 1, :remove), 0))
  history = calls.flatten()
  expect queue.stats().requests() == earlier_calls + history.size
  expect has_order(first_items, history)
}

// Returns the values that were accepted. Nothing is accepted after a refusal.
fn insert_some(queue: Queue, first_value: Int) -> List<Int> {
  var caller = joined(queue), accepted = List<Int>()
  for value in first_value..first_value + 4 {
    if caller.insert(value, value).is_refused() { continue }
    expect value == first_value + accepted.size
    accepted.push(value)
  }

  accepted
}

test "an insert that races with a close is either accepted or refused" {
  queue = Queue.new(Options { max_held_inserts: each(0, 2), max_solo_calls: each(0, 256) })
  accepted = simulate(only: [], () => cores.map([0, 10, 20], first => {
    if first < 20 { return insert_some(queue, first) }
    queue.close()
    insert_some(queue, first)
  }))

  expect accepted[2].is_empty() and queue.stats().requests() == 12
  var caller = joined(queue)
  expect List.filled_by(queue.size(), _ => caller.remove()?.value else -1) == accepted.flatten()
}

test "the search lets a remover miss an insert only if their calls overlap" {
  insert = TimedCall {
    step: :insert(0),
    outcome: :inserted(Item { priority: 0, value: 7 }),
    start: 0,
    end: 2,
  }

  expect has_order(
    [],
    [insert, TimedCall { step: :remove, outcome: :removed(none), start: 1, end: 3 }],
  )
  expect not has_order(
    [],
    [insert, TimedCall { step: :remove, outcome: :removed(none), start: 3, end: 4 }],
  )
}

test "callers that keep their slots get every item once, however long they poll" {
  queue = Queue.new(Options { max_batches: 1, max_polls: Size.largest() })
  received = simulate(only: [], () => cores.map([0, 10, 20], first => {
    insert_and_remove_twice(queue, first)
  }))

  expect received.flatten().sorted() == [0, 1, 10, 11, 20, 21]
}

test "callers that are past their deadlines get every item once" {
  queue = Queue.new(Options { max_polls: each(0, 2) })
  received = simulate(only: [], () => cores.map([0, 10, 20], first => {
    tasks.limit_waits(0s, () => insert_and_remove_twice(queue, first))
  }))

  expect received.flatten().sorted() == [0, 1, 10, 11, 20, 21]
}

// Returns the values that were removed.
fn insert_and_remove_twice(queue: Queue, first_value: Int) -> List<Int> {
  var caller = joined(queue)
  List.filled_by(2, n => {
    caller.insert(n, first_value + n)
    caller.remove()?.value else panic("the queue can't be empty")
  })
}

// The calls below may wait or close. A wait is for this long, unless it only looks once. A
// withdrawal is of its own thread's latest insert, and if there's none, it makes one instead.
const wait_limit = 5ms

type Act = insert(Priority) | remove | look | wait | close | withdraw
type Acts = List<Act> where it.size <= 3

type Seen =
  | accepted(Item)
  | refused
  | item(Item)
  | empty
  | timed_out
  | finished
  | closed
  | withdrawn(Int, Item?)

data TimedAct { seen: Seen, start: Int, end: Int }
data Plain { items: List<Item> = [], is_closed: Bool = false }

// The model: whether a queue that takes one call at a time could have given this answer.
fn Plain.could_show(edit self, seen: Seen) -> Bool {
  match seen {
    :accepted(item) => {
      @items.push(item)
      not @is_closed
    }
    :refused => @is_closed
    :item(item) => could_give(edit @items, :remove, :removed(item))
    :empty => @items.is_empty()
    :timed_out => @items.is_empty() and not @is_closed
    :finished => @items.is_empty() and @is_closed
    :withdrawn(value, got) => {
      at = @items.find_where(held => held.value == value) else return got is none
      got == @items.remove(at)
    }
    :closed => {
      @is_closed = true
      true
    }
  }
}

// `latest` is the value and the handle of this thread's latest insert that was accepted.
fn act(
  queue: Queue,
  edit caller: Caller,
  edit latest: (Int, Handle)?,
  what: Act,
  value: Int,
) -> Seen {
  match what {
    :insert(priority) => {
      handle = caller.insert(priority, value)
      if handle.is_refused() { return :refused }
      latest = (value, handle)
      :accepted(Item { priority, value })
    }
    :withdraw => {
      (inserted, handle) =
        latest else return act(queue, edit caller, edit latest, :insert(0), value)
      :withdrawn(inserted, caller.withdraw(handle))
    }
    :remove => if caller.remove() is some(item) { :item(item) } else { :empty }
    :look | :wait => match caller.remove_or_wait(if what is :look { 0s } else { wait_limit }) {
      :item(item) => :item(item)
      :finished => :finished
      :timed_out => :timed_out
      :canceled => panic("nothing cancels it")
    }
    :close => {
      queue.close()
      :closed
    }
  }
}

fn timed_acts(queue: Queue, acts: [Act], first_value: Int) -> List<TimedAct> {
  var caller = joined(queue), latest: (Int, Handle)? = none
  List.filled_by(acts.size, n => {
    start = Ticks.next()
    seen = act(queue, edit caller, edit latest, acts[n], first_value + n)
    TimedAct { seen, start, end: Ticks.next() }
  })
}

fn Plain.has_order(self, acts: List<TimedAct>) -> Bool {
  for at, first in acts {
    if acts.any(other => other.end < first.start) { continue }
    var after = copy self, rest = copy acts
    _ = rest.remove(at)
    if after.could_show(first.seen) and after.has_order(rest) { return true }
  }

  acts.is_empty()
}

test "waiting and closing fit the same one-at-a-time order as the other calls" (
  threads: [Acts; 3],
  max_polls: u8,
  max_solo_calls: ShortRun,
  max_held_inserts: ShortRun,
) with Ticks = Counter {} {
  queue = Queue.new(Options { max_solo_calls, max_polls, max_held_inserts: u16(max_held_inserts) })
  var acts = simulate(only: [], () => cores.map([0, 1, 2], thread => {
    timed_acts(queue, threads[thread], 100 * thread)
  }))

  acts.push(timed_acts(queue, List.filled(queue.size() + 1, :look), 0))
  history = acts.flatten()
  expect queue.stats().requests() == history.count(each => each.seen is not :closed)
  expect Plain {}.has_order(history)
}

test "that model refuses an insert that's accepted after someone was told finished" {
  in_turn: List<Seen> = [:closed, :finished, :accepted(Item { priority: 0, value: 0 })]
  acts = List.filled_by(3, n => TimedAct { seen: in_turn[n], start: 2 * n, end: 2 * n + 1 })
  expect Plain {}.has_order(copy acts[..2]) and not Plain {}.has_order(acts)
}
