// The priorities of the items that were changed while they were in a tray, by their cells. Their
// tickets have the old ones, and their entries can't be found.
//
// Programs that never withdraw have to keep this record too, and a map made them up to half again
// as slow. But a page's items all arrive together, so this is one list with a span for each page.
import ./cells { cells_per_page, page_of }
import ./heap { Arrival }

type Revision { cell: Size, priority: Int }
type Span { start: Size = 0, end: Size = 0 }

pub type Revisions {
  // Those that are in no span have been forgotten, and go at the next sweep.
  list: List<Revision> = [],
  spans: List<Span> = [],
  size_after_sweep: Size = 0,
}
  claim are_spans_of(@spans, @list)

// Whether each page's span is in the list, and has only that page's cells.
spec fn are_spans_of(spans: [Span], list: [Revision]) -> Bool {
  every page, span in spans {
    span.start <= span.end <= list.size
      and (span.start < span.end or span.end == 0)
      and every at in span.start..span.end { list[at].cell / cells_per_page == page }
  }
}

pub spec fn Revisions.priority_at(self, cell: Size) -> Int? { lookup(@spans, @list, cell) }

spec fn lookup(spans: [Span], list: [Revision], cell: Size) -> Int? {
  span = try spans.get(cell / cells_per_page)
  if span.start <= span.end <= list.size {
    priority_in(list[span.start..span.end], cell)
  } else {
    none
  }
}

spec fn priority_in(revisions: [Revision], cell: Size) -> Int? {
  last = try revisions.last()
  if last.cell == cell { last.priority } else { priority_in(revisions[..revisions.size - 1], cell) }
}

spec fn changed_priority(items: [Arrival], index: Int) -> Int? {
  arrival = try items.get(index)
  if arrival.item.priority != arrival.first_priority { arrival.item.priority } else { none }
}

pub fn Revisions.new() -> Revisions {
  claim every cell: Size { result.priority_at(cell) is none }

  Revisions {}
}

pub fn Revisions.get(self, cell: Size) -> Int? {
  claim result == @priority_at(cell)

  span = try @spans.get(page_of(cell))
  @list[span.start..span.end].last_where(revision => revision.cell == cell)?.priority
}

pub fn Revisions.forget_page(edit self, page: Size) {
  claim every cell: Size {
    @priority_at(cell)
      == if cell / cells_per_page == page { none } else { (old self).priority_at(cell) }
  }

  if page < @spans.size { @spans[page] = Span {} }
}

// Replaces a page's revisions with those of the items that are to have its first cells.
pub fn Revisions.set_page(edit self, page: Size, items: [Arrival]) {
  require items.size <= cells_per_page
  claim every cell: Size {
    @priority_at(cell)
      == if cell / cells_per_page == page {
        changed_priority(items, cell % cells_per_page)
      } else {
        (old self).priority_at(cell)
      }
  }

  if not items.any(arrival => arrival.is_changed()) { return @forget_page(page) }
  start = @list.size
  @list.grow_by(items.size, Revision { cell: 0, priority: 0 })
  end = start + write_changed(edit @list[start..], page * cells_per_page, items)
  @list.truncate(end)
  @spans.grow_to(page + 1, Span {})
  @spans[page] = Span { start, end }
}

// Returns how many there are. No processor can predict which items were changed, so this writes
// each one, and then keeps it or writes over it.
fn write_changed(edit revisions: [Revision], first_cell: Size, items: [Arrival]) -> Size {
  proved require revisions.size == items.size
  claim result <= items.size and (result > 0) == items.any(arrival => arrival.is_changed())
  claim every at in 0..result { first_cell <= revisions[at].cell < first_cell + items.size }
  claim every cell: Size {
    priority_in(revisions[..result], cell) == changed_priority(items, cell - first_cell)
  }

  var kept: Size = 0
  for index, arrival in items {
    revisions[kept] = Revision { cell: first_cell + index, priority: arrival.item.priority }
    kept += Int(arrival.is_changed())
  }

  kept
}

// Drops the revisions of cells that aren't live, if enough have been added to pay for that. `live`
// has a bit for each cell.
pub fn Revisions.sweep_if_due(edit self, live: [u64]) {
  claim every cell: Size {
    @priority_at(cell) == (old self).priority_at(cell)
      or (@priority_at(cell) is none and not has_cell(live.get(cell / cells_per_page) else 0, cell))
  }

  if @list.size <= @size_after_sweep + @size_after_sweep / 2 { return }
  var at: Size = 0, kept: Size = 0
  while at < @list.size {
    invariant kept <= at <= @list.size and are_spans_of(@spans, @list)
    invariant every span in @spans { span.end <= kept or span.start >= at }
    invariant every cell: Size {
      lookup(@spans, @list, cell) == (old self).priority_at(cell)
        or (lookup(@spans, @list, cell) is none
          and not has_cell(live.get(cell / cells_per_page) else 0, cell))
    }

    page = page_of(@list[at].cell)
    span = @spans[page]
    if not (span.start == at < span.end) {
      at += 1
      continue
    }

    end = move_live(edit @list, span, kept, live[page])
    @spans[page] = if end > kept { Span { start: kept, end } } else { Span {} }
    (at, kept) = (span.end, end)
  }

  @list.truncate(kept)
  @size_after_sweep = kept
}

// Moves the live revisions in a span down to `start`, and returns where they end.
fn move_live(edit list: [Revision], span: Span, start: Size, live: u64) -> Size {
  proved require start <= span.start <= span.end <= list.size
  spec moved = (old list)[span.start..span.end]
  claim start <= result <= span.end
  claim list[..start] == (old list)[..start] and list[span.end..] == (old list)[span.end..]
  claim every at in start..result { moved.has(list[at]) }
  claim every cell: Size {
    priority_in(list[start..result], cell)
      == if has_cell(live, cell) { priority_in(moved, cell) } else { none }
  }

  var end = start
  for at in span.start..span.end {
    invariant start <= end <= at
      and list[..start] == (old list)[..start]
      and list[at..] == (old list)[at..]

    revision = list[at]
    list[end] = revision
    end += Int(has_cell(live, revision.cell))
  }

  end
}

fn has_cell(word: u64, cell: Size) -> Bool {
  claim result == has_bit(word, cell % cells_per_page)

  (word & (u64(1) << (cell % cells_per_page))) != 0
}
