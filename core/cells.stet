// Records which of a heap's entries still count. Each entry has a *cell*, which is only a few bits,
// so a million of them fit in a core's cache.
//
// Nothing records where an entry is. To change an item's priority, the heap adds a second entry and
// marks the first one's cell as *stale*. It drops a stale entry when it next comes across it.

// Cells are given out and reused a page at a time.
pub const cells_per_page = 64

const moves_swept_per_move = 3

// Names one use of a cell. Cells are reused, but serial numbers never are.
pub data Tag { cell: Size, serial: Int }

// Cells that are set aside for inserts that the heap hasn't seen yet.
pub data Reservation { first_serial: Int, pages: List<Size> }

pub fn Reservation.tag(self, index: Size) -> Tag {
  cell = @pages[index / cells_per_page] * cells_per_page + index % cells_per_page
  Tag { cell, serial: @first_serial + index }
}

pub fn Reservation.index_of(self, tag: Tag) -> Size? {
  index = tag.serial - @first_serial
  if 0 <= index < @pages.size * cells_per_page { index } else { none }
}

// The first four lists have an item for each page. They're apart because only `live` is busy.
pub type Cells {
  // A bit for each cell. It's set from when the page is opened.
  live: List<u64> = [],
  stale_counts: List<u8> = [],
  first_serials: List<Int> = [],
  reserved: List<Bool> = [],
  vacant_pages: List<Size> = [],
  next_serial: Int = 1,
  // The tag that `issue` returns next, unless it would be the first of a page.
  next: Tag = Tag { cell: 0, serial: 0 },
  // The latest tag of each item that has changed, by the serial number of its first.
  moves: Map<Int, Tag> = Map(),
  next_to_sweep: Size = 0,
  pub readonly stale_count: Size = 0,
}

pub fn Cells.new() -> Cells { Cells {} }

// Returns the tag of a live cell that nothing else has.
pub fn Cells.issue(edit self) -> Tag {
  tag = if @next.cell % cells_per_page == 0 { @open_page() } else { @next }
  @next = Tag { cell: tag.cell + 1, serial: tag.serial + 1 }
  tag
}

pub fn Cells.reserve(edit self, count: Size) -> Reservation {
  first_serial = @next_serial
  pages = List.filled_by(count.ceil_div(cells_per_page), _ => page_of(@open_page().cell))
  for page in pages { @reserved[page] = true }
  Reservation { first_serial, pages }
}

pub fn Cells.is_reserved(self, tag: Tag) -> Bool {
  @reserved[page_of(tag.cell)] and @is_current(tag)
}

// Ends a reservation, and frees all but the first `used` of its cells.
pub fn Cells.release_unused(edit self, reservation: Reservation, used: Size) {
  for page in reservation.pages { @reserved[page] = false }
  for at in used / cells_per_page..reservation.pages.size {
    page = reservation.pages[at]
    @live[page] = if at == used / cells_per_page { bit_of(used) - 1 } else { 0 }
    if @live[page] == 0 { @vacant_pages.push(page) }
  }
}

pub fn Cells.is_live(self, cell: Size) -> Bool { (@live[page_of(cell)] & bit_of(cell)) != 0 }

// Frees the cell of a live entry that has left the heap.
pub fn Cells.release(edit self, cell: Size) {
  page = page_of(cell)
  @live[page] &= ~bit_of(cell)
  if @live[page] == 0 and @stale_counts[page] == 0 { @vacant_pages.push(page) }
}

pub fn Cells.release_stale(edit self, cell: Size) {
  @stale_counts[page_of(cell)] -= 1
  @stale_count -= 1
  @release(cell)
}

// Returns whether an entry is worth keeping, and frees its cell if it isn't.
pub fn Cells.keep_if_live(edit self, cell: Size) -> Bool {
  if @is_live(cell) { return true }
  @release_stale(cell)
  false
}

pub fn Cells.prefetch(self, cell: Size) { @live.prefetch(page_of(cell)) }

// Returns the cell that an item has now, given its first tag, or none if the item has left.
pub fn Cells.find(self, first: Tag) -> Size? {
  if @is_current(first) { return first.cell }
  latest = try @moves.get(first.serial)
  if @is_current(latest) { latest.cell } else { none }
}

// Makes the cell that `find` returned for an item stale, and returns a new one for it.
pub fn Cells.move(edit self, first: Tag, cell: Size) -> Size {
  @live[page_of(cell)] &= ~bit_of(cell)
  @stale_counts[page_of(cell)] += 1
  @stale_count += 1

  @sweep_moves()
  tag = @issue()
  @moves[first.serial] = tag
  tag.cell
}

// A removal doesn't look at the moves, so each new one pays for a look at a few old ones. Sweeping
// them all with `retain` would allocate a new map each time, in whichever thread was serving.
fn Cells.sweep_moves(edit self) {
  for _ in 0..min(moves_swept_per_move, @moves.size) {
    if @next_to_sweep >= @moves.size { @next_to_sweep = 0 }
    if @is_current(@moves.value_at(@next_to_sweep)) {
      @next_to_sweep += 1
    } else {
      @moves.swap_remove(@moves.key_at(@next_to_sweep))
    }
  }
}

fn Cells.is_current(self, tag: Tag) -> Bool {
  @first_serials[page_of(tag.cell)] + tag.cell % cells_per_page == tag.serial and @is_live(tag.cell)
}

// Returns the tag of the page's first cell. The other cells and their serial numbers follow it.
fn Cells.open_page(edit self) -> Tag {
  page = @vacant_pages.pop() else @live.size
  if page == @live.size {
    @live.push(0)
    @stale_counts.push(0)
    @first_serials.push(0)
    @reserved.push(false)
  }

  @live[page] = u64.max_value()
  @first_serials[page] = replace(edit @next_serial, @next_serial + cells_per_page)
  Tag { cell: page * cells_per_page, serial: @first_serials[page] }
}

fn page_of(cell: Size) -> Size { cell / cells_per_page }

fn bit_of(cell: Size) -> u64 { u64(1) << (cell % cells_per_page) }
