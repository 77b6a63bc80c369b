// Records which of a heap's entries still count. Each entry has a *cell*, which is only a few bits,
// so a million of them fit in a core's cache.
//
// Nothing records where an entry is. To change an item's priority, the heap adds a second entry and
// marks the first one's cell as *stale*. It drops a stale entry when it next comes across it.

// Cells are given out and reused a page at a time.
pub const cells_per_page = 64

// Names one use of a cell. Cells are reused, but serial numbers never are.
pub data Tag { cell: Size, serial: Int }

// A cell has one bit in each mask. It's live from when its page is opened.
type Page { first_serial: Int, live: u64, stale: u64 = 0 }

pub type Cells {
  pages: List<Page> = [],
  vacant_pages: List<Size> = [],
  next_serial: Int = 1,
  // The tag that `issue` returns next, unless it would be the first of a page.
  next: Tag = Tag { cell: 0, serial: 0 },
  // The latest tag of each item that has changed, by the serial number of its first.
  moves: Map<Int, Tag> = Map(),
  moves_at_last_sweep: Size = 0,
  pub readonly stale_count: Size = 0,
}

pub fn Cells.new() -> Cells { Cells {} }

// Returns the tag of a live cell that nothing else has.
pub fn Cells.issue(edit self) -> Tag {
  tag = if @next.cell % cells_per_page == 0 { @open_page() } else { @next }
  @next = Tag { cell: tag.cell + 1, serial: tag.serial + 1 }
  tag
}

pub fn Cells.is_live(self, cell: Size) -> Bool {
  (@pages[cell / cells_per_page].live & bit_of(cell)) != 0
}

// Frees the cell of an entry that has left the heap, whether it was live or stale.
pub fn Cells.release(edit self, cell: Size) {
  edit page = @pages[cell / cells_per_page]
  if (page.stale & bit_of(cell)) != 0 {
    page.stale &= ~bit_of(cell)
    @stale_count -= 1
  }

  page.live &= ~bit_of(cell)
  if (page.live | page.stale) == 0 { @vacant_pages.push(cell / cells_per_page) }
}

// Returns whether an entry is worth keeping, and frees its cell if it isn't.
pub fn Cells.keep_if_live(edit self, cell: Size) -> Bool {
  if @is_live(cell) { return true }
  @release(cell)
  false
}

// Returns the cell that an item has now, given its first tag, or none if the item has left.
pub fn Cells.find(self, first: Tag) -> Size? {
  if @is_current(first) { return first.cell }
  latest = try @moves.get(first.serial)
  if @is_current(latest) { latest.cell } else { none }
}

// Makes the cell that `find` returned for an item stale, and returns a new one for it.
pub fn Cells.move(edit self, first: Tag, cell: Size) -> Size {
  edit page = @pages[cell / cells_per_page]
  page.live &= ~bit_of(cell)
  page.stale |= bit_of(cell)
  @stale_count += 1

  // A removal doesn't look at the moves, so those of items that have left are swept out here.
  if @moves.size > 2 * @moves_at_last_sweep + cells_per_page {
    var moves = replace(edit @moves, Map())
    moves.retain((_, latest) => @is_current(latest))
    @moves_at_last_sweep = moves.size
    @moves = moves
  }

  tag = @issue()
  @moves[first.serial] = tag
  tag.cell
}

fn Cells.is_current(self, tag: Tag) -> Bool {
  @pages[tag.cell / cells_per_page].first_serial + tag.cell % cells_per_page == tag.serial
    and @is_live(tag.cell)
}

// Returns the tag of the page's first cell. The other cells and their serial numbers follow it.
fn Cells.open_page(edit self) -> Tag {
  page = Page { first_serial: @next_serial, live: u64.max_value() }
  @next_serial += cells_per_page
  number = @vacant_pages.pop() else @pages.size
  if number == @pages.size { @pages.push(page) } else { @pages[number] = page }
  Tag { cell: number * cells_per_page, serial: page.first_serial }
}

fn bit_of(cell: Size) -> u64 { u64(1) << (cell % cells_per_page) }
