// Keeps a list of entries in heap order, with the smallest priority first.

// With four children to a node, the heap is half as deep as a binary one.
const arity = 4

pub data Entry { priority: Int, value: Int, cell: Size }

pub fn push(edit entries: List<Entry>, entry: Entry) {
  var at = entries.size
  entries.push(entry)
  while at > 0 {
    parent = (at - 1) / arity
    if entries[parent].priority <= entry.priority { break }
    entries[at] = entries[parent]
    at = parent
  }

  entries[at] = entry
}

pub fn drop_first(edit entries: List<Entry>) {
  if entries.pop() is some(last) and entries.size > 0 { sift_down(edit entries, 0, last) }
}

// Puts any entries in heap order, in time that's linear in their number.
pub fn rebuild(edit entries: [Entry]) {
  parents = (entries.size + arity - 2) / arity
  for at in reverse 0..parents { sift_down(edit entries, at, entries[at]) }
}

// Puts `entry` at `start` or below it, in place of the entry that was at `start`.
fn sift_down(edit entries: [Entry], start: Size, entry: Entry) {
  var at = start
  while at * arity + 1 < entries.size {
    child = best_child(entries, at * arity + 1)
    if entry.priority <= entries[child].priority { break }
    entries[at] = entries[child]
    at = child
  }

  entries[at] = entry
}

// Returns the position of the best of the siblings that begin at `first`.
inline fn best_child(entries: [Entry], first: Size) -> Size {
  if first + arity <= entries.size {
    // No processor can predict which child wins, so this uses arithmetic in place of branches.
    left = first + Int(entries[first + 1].priority < entries[first].priority)
    right = first + 2 + Int(entries[first + 3].priority < entries[first + 2].priority)
    return left + (right - left) * Int(entries[right].priority < entries[left].priority)
  }

  var best = first
  for child in first + 1..entries.size {
    if entries[child].priority < entries[best].priority { best = child }
  }

  best
}
