pub fn is_in_order(entries: [Entry]) -> Bool {
  for at in 1..entries.size {
    if entries[at].priority < entries[(at - 1) / arity].priority { return false }
  }

  true
}

test "entries come out in order" (priorities: List<Int>) {
  var entries = List<Entry>()
  for priority in priorities { push(edit entries, Entry { priority, value: 0, cell: 0 }) }
  for priority in priorities.sorted() {
    expect is_in_order(entries) and entries[0].priority == priority
    drop_first(edit entries)
  }

  expect entries.is_empty()
}
