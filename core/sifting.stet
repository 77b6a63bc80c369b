// Keeps a list of entries in heap order, with the smallest priority first.

// With four children to a node, the heap is half as deep as a binary one.
const arity = 4

pub data Entry { priority: Int, value: Int, cell: Size }

// No entry outranks its parent.
pub spec fn is_heap(entries: [Entry]) -> Bool { is_heap_from(entries, 0) }

// The same, of just the parents from `start` on.
spec fn is_heap_from(entries: [Entry], start: Int) -> Bool {
  every child in 1..entries.size {
    if parent_of(child) >= start {
      entries[parent_of(child)].priority <= entries[child].priority
    }
  }
}

spec fn parent_of(child: Int) -> Int { (child - 1) / arity }

pub proof fn first_is_best(entries: [Entry], at: Int) {
  require is_heap(entries), 0 <= at < entries.size
  decreases at
  claim entries[0].priority <= entries[at].priority

  if at > 0 { first_is_best(entries, parent_of(at)) }
}

pub fn push(edit entries: List<Entry>, entry: Entry) {
  claim entries.size == old entries.size + 1
  claim every other: Entry {
    entries.count_of(other) == (old entries).count_of(other) + Int(other == entry)
  }

  claim if is_heap(old entries) { is_heap(entries) }
  claim entries[0] == entry or (old entries).first() == entries[0]

  var at = entries.size
  entries.push(entry)
  while at > 0 {
    invariant if is_heap(old entries) {
      every child in 1..entries.size {
        entries[parent_of(child)].priority <= entries[child].priority
          or (child == at and at == entries.size - 1)
      }
    }

    parent = (at - 1) / arity
    if entries[parent].priority <= entry.priority { break }
    entries[at] = entries[parent]
    at = parent
  }

  entries[at] = entry
}

pub fn drop_first(edit entries: List<Entry>) {
  claim entries.size == max(old entries.size - 1, 0)
  claim every other: Entry {
    entries.count_of(other) == (old entries).count_of(other) - Int((old entries).first() == other)
  }

  claim if is_heap(old entries) { is_heap(entries) }

  if entries.pop() is some(last) and entries.size > 0 { sift_down(edit entries, 0, last) }
}

// Puts any entries in heap order, in time that's linear in their number.
pub fn rebuild(edit entries: [Entry]) {
  claim is_heap(entries)
  claim every other: Entry { entries.count_of(other) == (old entries).count_of(other) }

  parents = (entries.size + arity - 2) / arity
  for at in reverse 0..parents { sift_down(edit entries, at, entries[at]) }
}

// Puts `entry` at `start` or below it, in place of the entry that was at `start`.
fn sift_down(edit entries: [Entry], start: Size, entry: Entry) {
  proved require start < entries.size
  claim every other: Entry {
    entries.count_of(other) + Int(other == (old entries)[start])
      == (old entries).count_of(other) + Int(other == entry)
  }

  claim if is_heap_from(old entries, start + 1) { is_heap_from(entries, start) }

  var at = start
  while at * arity + 1 < entries.size {
    invariant start <= at < entries.size

    // What's at `at` is a spare copy, which `entry` will replace.
    invariant every other: Entry {
      entries.count_of(other) + Int(other == (old entries)[start])
        == (old entries).count_of(other) + Int(other == entries[at])
    }

    invariant if is_heap_from(old entries, start + 1) {
      is_heap_from(entries, if at == start { start + 1 } else { start })
    }

    invariant at == start
      or (parent_of(at) >= start and entries[parent_of(at)].priority <= entry.priority)

    child = best_child(entries, at * arity + 1)
    if entry.priority <= entries[child].priority { break }
    entries[at] = entries[child]
    at = child
  }

  entries[at] = entry
}

// Returns the position of the best of the siblings that begin at `first`.
inline fn best_child(entries: [Entry], first: Size) -> Size {
  proved require first < entries.size
  claim first <= result < min(first + arity, entries.size)
  claim every sibling in first..min(first + arity, entries.size) {
    entries[result].priority <= entries[sibling].priority
  }

  if first + arity <= entries.size {
    // No processor can predict which child wins, so this uses arithmetic in place of branches.
    left = first + Int(entries[first + 1].priority < entries[first].priority)
    right = first + 2 + Int(entries[first + 3].priority < entries[first + 2].priority)
    return left + (right - left) * Int(entries[right].priority < entries[left].priority)
  }

  var best = first
  for child in first + 1..entries.size {
    if entries[child].priority < entries[best].priority { best = child }
  }

  best
}
