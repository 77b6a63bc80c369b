// What ties the heap's three places to its cells, and why its top item is the best.

part of heap

pub spec fn IndexedHeap.is_sound(self) -> Bool { @is_complete() and @is_in_order() }

// It's sound, but for the order that `rebuild` restores.
pub spec fn IndexedHeap.is_complete(self) -> Bool { @lacks_only([]) and @cells.blanks.is_empty() }

// Each entry that has a cell is in one place, apart from these, which are in none yet.
spec fn IndexedHeap.lacks_only(self, missing: [Entry]) -> Bool {
  @accounts_for(missing) and every entry in @run[@taken..] { @cells.state_of(entry) == :queued }
}

// The same, but the run may have a stale entry.
spec fn IndexedHeap.accounts_for(self, missing: [Entry]) -> Bool {
  @cells.is_sound()
    and @far.is_sound()
    and (@far.size > 0 or @far.base == Int.max_value())
    and @released <= @taken <= @run.size
    and (every entry: Entry {
      @near.count_of(entry)
          + @run[@taken..].count_of(entry)
          + @far.count_of(entry)
          + missing.count_of(entry)
        == @cells.count_of(entry)
    })
    and (every entry: Entry {
      @run[@released..@taken].count_of(entry) == Int(@cells.state_of(entry) == :taken)
    })
    and @run.size - @taken + @near.size + @far.size + missing.size - @cells.stale_count
      == @model().priorities.size()
    and (every entry in @near { entry.priority <= @far.base })
    and is_sorted(@run[@taken..])
    and every entry in @run[@taken..] { entry.priority <= @far.base }
}

spec fn IndexedHeap.is_in_order(self) -> Bool {
  is_heap(@near) and @has_live_nearest() and (@taken < @run.size or @far.size == 0)
}

spec fn IndexedHeap.has_live_nearest(self) -> Bool {
  if @near.first() is some(first) { @cells.state_of(first) == :queued }
}

// Whether each entry that was in the queue still is.
spec fn IndexedHeap.keeps_queued(self, before: IndexedHeap) -> Bool {
  every entry: Entry {
    if before.cells.state_of(entry) == :queued { @cells.state_of(entry) == :queued }
  }
}

spec fn IndexedHeap.top_entry(self) -> Entry? {
  next = @run.get(@taken) else return @near.first()
  if @near.first() is some(first) and first.priority < next.priority { first } else { next }
}

pub spec fn IndexedHeap.top_ticket(self) -> Ticket? { @cells.ticket_at((try @top_entry()).cell) }

// Whether this many removals in a row will each get an item with this priority or a better one.
pub spec fn IndexedHeap.can_give(self, count: Int, priority: Int) -> Bool {
  count <= 0
    or (count == 1 and @top_entry() is some(top) and top.priority <= priority)
    or (@run.get(@taken + count - 1) is some(last) and last.priority <= priority)
}

proof fn IndexedHeap.top_is_best(self) {
  require @is_sound()
  claim if @top_entry() is some(top) {
    @cells.state_of(top) == :queued
      and @top_ticket() is some(ticket)
      and @model().holds(ticket, item_of(top))
      and @model().has_none_above(top.priority)
  } else {
    @model().priorities.is_empty()
  }

  if @top_entry() is some(top) {
    prove every at, entry in @near { entry.priority >= top.priority } by {
      first_is_best(@near, at)
    }

    // The run is sorted.
    prove every entry in @run[@taken..] { entry.priority >= top.priority }

    // Nothing in the buckets is below their base.
    prove top.priority <= @far.base
    prove every entry: Entry {
      if @cells.state_of(entry) == :queued { entry.priority >= top.priority }
    }

    @cells.model_is_queued()
  }
}

// If the heap can give some removals items up to a floor, it can do so for fewer, and an item that
// none of its own outranks is also up to that floor.
pub proof fn IndexedHeap.removals_are_in_order(self, best: Int) {
  require @is_sound(), @model().has_none_above(best)
  claim every count: Size {
    every floor: Int {
      if count > 0 and @can_give(count, floor) {
        best <= floor and @can_give(count - 1, floor) and not @model().priorities.is_empty()
      }
    }
  }

  @top_is_best()
}

pub proof fn IndexedHeap.can_give_fewer(self, count: Int, fewer: Int, floor: Int) {
  require @is_sound(), @can_give(count, floor), fewer <= count
  claim @can_give(fewer, floor)
}
