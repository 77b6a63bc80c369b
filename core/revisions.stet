// The priorities of the items that were changed while they were in a tray, by their cells. Their
// tickets have the old ones, and their entries can't be found.
//
// Programs that never withdraw have to keep this record too, and a map made them up to half again
// as slow. But a page's items all arrive together, so this is one list with a span for each page.
import ./cells { cells_per_page, page_of }
import ./heap { Arrival }

type Revision { cell: Size, priority: Int }
type Span { start: Size = 0, end: Size = 0 }

pub type Revisions {
  // Those that are in no span have been forgotten, and go at the next sweep.
  list: List<Revision> = [],
  spans: List<Span> = [],
  size_after_sweep: Size = 0,
}

pub fn Revisions.new() -> Revisions { Revisions {} }

pub fn Revisions.get(self, cell: Size) -> Int? {
  span = try @spans.get(page_of(cell))
  @list[span.start..span.end].last_where(revision => revision.cell == cell)?.priority
}

pub fn Revisions.forget_page(edit self, page: Size) {
  if page < @spans.size { @spans[page] = Span {} }
}

// Replaces a page's revisions with those of the items that are to have its first cells.
pub fn Revisions.set_page(edit self, page: Size, items: [Arrival]) {
  require items.size <= cells_per_page

  if not items.any(arrival => arrival.is_changed()) { return @forget_page(page) }
  start = @list.size
  @list.grow_by(items.size, Revision { cell: 0, priority: 0 })
  end = start + write_changed(edit @list[start..], page * cells_per_page, items)
  @list.truncate(end)
  @spans.grow_to(page + 1, Span {})
  @spans[page] = Span { start, end }
}

// Returns how many there are. No processor can predict which items were changed, so this writes
// each one, and then keeps it or writes over it.
fn write_changed(edit revisions: [Revision], first_cell: Size, items: [Arrival]) -> Size {
  var kept: Size = 0
  for index, arrival in items {
    revisions[kept] = Revision { cell: first_cell + index, priority: arrival.item.priority }
    kept += Int(arrival.is_changed())
  }

  kept
}

// Drops the revisions of cells that aren't live, if enough have been added to pay for that. `live`
// has a bit for each cell.
pub fn Revisions.sweep_if_due(edit self, live: [u64]) {
  if @list.size <= @size_after_sweep + @size_after_sweep / 2 { return }
  var at: Size = 0, kept: Size = 0
  while at < @list.size {
    page = page_of(@list[at].cell)
    span = @spans[page]
    if not (span.start == at < span.end) {
      at += 1
      continue
    }

    end = move_live(edit @list, span, kept, live[page])
    @spans[page] = if end > kept { Span { start: kept, end } } else { Span {} }
    (at, kept) = (span.end, end)
  }

  @list.truncate(kept)
  @size_after_sweep = kept
}

// Moves the live revisions in a span down to `start`, and returns where they end.
fn move_live(edit list: [Revision], span: Span, start: Size, live: u64) -> Size {
  var end = start
  for at in span.start..span.end {
    revision = list[at]
    list[end] = revision
    end += Int((live >> (revision.cell % cells_per_page)) & 1)
  }

  end
}
