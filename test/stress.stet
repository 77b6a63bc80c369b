// Runs real threads against one queue, and checks their history afterward. A simulation can't show
// what the processor and the scheduler do, such as pausing a combiner in the middle of a batch.
import cores
import flatqueue { Caller, Handle, Pool, Item, Options, Queue }
import random
import tasks
import ./support { Counter, Ticks, check }

// When a call began and ended, by a counter that all the threads share.
data Span { start: Int, end: Int }

// What an item's inserter knows about it.
data Life {
  inserted: Span,
  // Its priority after the last change that succeeded, and the worst that it ever had.
  priority: Int,
  worst_priority: Int,
  // When the first change or withdrawal that failed had ended.
  found_gone: Int? = none,
}

data Removal { span: Span, item: Item? }

// Each item has a value of its own, which is its key in `lives`.
data History {
  lives: Map<Int, Life> = Map(),
  removals: List<Removal> = [],
  withdrawals: List<Removal> = [],
  calls: Int = 0,
}

fn History.remove(edit self, edit caller: Caller) {
  start = Ticks.next()
  item = caller.remove()
  @removals.push(Removal { span: Span { start, end: Ticks.next() }, item })
  @calls += 1
}

fn History.withdraw(edit self, edit caller: Caller, value: Int, handle: Handle) {
  start = Ticks.next()
  item = caller.withdraw(handle)
  end = Ticks.next()
  edit life = @lives.get(value) else panic("every handle has a life")
  if item is some(got) {
    check(got.value == value, "a withdrawal takes its own item")
    @withdrawals.push(Removal { span: Span { start, end }, item })
  } else if life.found_gone is none {
    life.found_gone = end
  }

  @calls += 1
}

// A thread changes only its own items, so it knows what priority each must leave with.
fn run_thread(queue: Queue, thread: Int, calls: Int, tide: Int, withdraws: Bool) -> History {
  var caller = queue.join(), rng = random.new(u64(thread)), history = History {}
  var handles = List<(Int, Handle)>()
  for call in 0..calls {
    priority = rng.below(1000) - 500

    // Inserts lead for `tide` calls and then removals do, so the heap grows and runs dry.
    inserts_in_ten = if call / tide % 2 == 0 { 6 } else { 2 }
    kind = rng.below(10)
    if kind < inserts_in_ten or handles.is_empty() {
      value = thread * calls + call
      start = Ticks.next()
      handles.push((value, caller.insert(priority, value)))
      inserted = Span { start, end: Ticks.next() }
      history.lives[value] = Life { inserted, priority, worst_priority: priority }
      history.calls += 1
    } else if kind < 8 {
      history.remove(edit caller)
    } else {
      (value, handle) = handles[handles.size - 1 - rng.below(min(handles.size, 50))]
      edit life = history.lives.get(value) else panic("every handle has a life")
      if caller.change_priority(handle, priority) {
        check(life.found_gone is none, "an item that has left doesn't come back")
        life.priority = priority
        life.worst_priority = max(life.worst_priority, priority)
      } else if life.found_gone is none {
        life.found_gone = Ticks.next()
      }

      history.calls += 1
    }

    if withdraws and rng.below(16) == 0 {
      (value, handle) = handles[handles.size - 1 - rng.below(min(handles.size, 50))]
      history.withdraw(edit caller, value, handle)
    }
  }

  history
}

// An item was certainly in the queue between these two times, at this priority or a better one.
data Stay { from: Int, to: Int, priority: Int }

fn check_each_item_left_once(history: History) -> List<Stay> {
  var stays = List<Stay>(), removed = Set<Int>()
  for removal in history.removals + history.withdrawals {
    item = removal.item else continue
    life = history.lives.get(item.value) else panic("broken: only inserted items come out")
    check(not removed.has(item.value), "no item is handed out twice")
    check(life.inserted.start < removal.span.end, "no item leaves before its insert begins")
    check(item.priority == life.priority, "an item leaves with its latest priority")
    if life.found_gone is some(time) {
      check(removal.span.start < time, "a handle fails only if its item has left")
    }

    removed.add(item.value)
    stays.push(Stay {
      from: life.inserted.end,
      to: removal.span.start,
      priority: life.worst_priority,
    })
  }

  check(removed.size == history.lives.size, "no item is lost")
  stays
}

fn outranks(a: Stay, b: Stay) -> Bool { a.priority < b.priority }

// No removal may pass over an item that was in the queue from before it began until after it ended.
fn check_none_passed_over(removals: [Removal], stays: [Stay]) {
  var to_come = stays.sorted_by(stay => stay.from).reversed(), present = Heap<Stay>()
  for removal in removals.sorted_by(each => each.span.start) {
    while to_come.last() is some(stay) and stay.from < removal.span.start {
      present.push(stay, outranks)
      _ = to_come.pop()
    }

    got = removal.item?.priority else Int.max_value()
    var overlapping = List<Stay>()
    while present.peek() is some(top)
        and top.priority < got
        and present.pop(outranks) is some(stay) {
      check(stay.to < removal.span.end, "a remover gets the best item")
      if stay.to > removal.span.start { overlapping.push(stay) }
    }

    for stay in overlapping { present.push(stay, outranks) }
  }
}

locked port Histories = Merged { add, take_all }

type Merged { all: History }

fn Merged.add(edit self, take history: History) {
  for value, life in history.lives { @all.lives[value] = life }
  @all.removals.extend(history.removals)
  @all.withdrawals.extend(history.withdrawals)
  @all.calls += history.calls
}

fn Merged.take_all(edit self) -> History { replace(edit @all, History {}) }

fn stress(threads: Int, options: Options, tide: Int = 500, withdraws: Bool = false) {
  queue = Queue.new(options)
  var history = with Histories = Merged { all: History {} } {
    cores.each(threads, thread => {
      calls = 1_000_000 / threads

      // Half of the threads call from a unit of work, as a server's request would.
      Histories.add(
        if thread % 2 == 0 {
          run_thread(queue, thread, calls, tide, withdraws)
        } else {
          tasks.isolated(() => run_thread(queue, thread, calls, tide, withdraws))
        }
      )
    })

    Histories.take_all()
  }

  var caller = queue.join()
  for _ in 0..=queue.size() { history.remove(edit caller) }
  check_none_passed_over(history.removals, check_each_item_left_once(history))

  stats = queue.stats()
  check(stats.requests() == history.calls, "each request is counted once")
  check(stats.longest_turn <= options.max_batches, "no turn is too long")
  Console.print("{threads} threads: {stats}")
}

fn main() {
  with Pool = flatqueue.new_pool(), Ticks = Counter {} {
    stress(4, Options {})
    stress(4, Options { max_polls: 1024, max_solo_calls: 0 })
    stress(32, Options {})
    stress(32, Options { max_polls: 0, max_solo_calls: 3, max_batches: 1 })
    stress(32, Options { max_polls: 10, max_solo_calls: 0, max_batches: 16 })
    stress(4, Options { max_held_inserts: 7 })
    stress(32, Options { max_held_inserts: 40 })
    stress(256, Options {})

    // This queue gets large enough to keep most of its items in buckets.
    stress(8, Options {}, tide: 60_000)

    // These are apart, since a withdrawal often hands in a tray before it's full.
    stress(4, Options { max_polls: 1024, max_solo_calls: 0 }, withdraws: true)
    stress(32, Options { max_held_inserts: 40 }, withdraws: true)
    stress(8, Options {}, tide: 60_000, withdraws: true)
  }
}
