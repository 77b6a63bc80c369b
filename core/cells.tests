import random
import ./revisions { room_of_revisions }

// Returns how many of the cells that were given out are live, and how many are stale.
pub fn counts(cells: Cells) -> (Int, Int) {
  unissued = (-cells.next.cell).floor_mod(cells_per_page)
  live = cells.live.sum(page => page.count_ones())
  (live - unissued, cells.stale_counts.sum(count => Int(count)))
}

// Returns how many items all of the lists and the map have.
pub fn room_of_cells(cells: Cells) -> Int {
  4 * cells.live.size
    + cells.vacant_pages.size
    + cells.moves.size
    + room_of_revisions(cells.revisions)
}

fn Cells.move_tag(edit self, first: Tag, cell: Size) -> Size {
  @move(Ticket { tag: first, value: 0, first_priority: 0 }, cell, 0)
}

test "an item is found by its first tag through any number of moves, until it leaves" {
  var cells = Cells.new()
  first = cells.issue()
  var cell = first.cell
  for _ in 0..each(0, 1, 200) {
    moved = cells.move_tag(first, cell)
    expect not cells.keep_if_live(cell) and cells.find(first) == moved
    cell = moved
  }

  cells.release(cell)
  expect cells.find(first) is none and counts(cells) == (0, 0)
}

test "items that come, change and go leave nothing behind" {
  var cells = Cells.new()
  for _ in 0..10_000 {
    tag = cells.issue()
    cells.release(cells.move_tag(tag, tag.cell))
    expect not cells.keep_if_live(tag.cell)
  }

  expect cells.live.size == 1 and cells.moves.size < 100
}

test "a reservation keeps just the cells that were used" {
  var cells = Cells.new()
  reservation = cells.reserve(192)
  used = each(0, 1, 63, 64, 65, 192)
  expect cells.is_reserved(reservation.tag(0)) and cells.is_reserved(reservation.tag(191))
  cells.release_unused(reservation, used)
  expect not cells.reserved.has(true)
  for index in 0..192 {
    expect (cells.find(reservation.tag(index)) is not none) == (index < used)
  }

  expect cells.vacant_pages.size == 3 - used.ceil_div(cells_per_page)
}

test "there are never many more moves than there are items" (seed: u64) {
  var cells = Cells.new(), rng = random.new(seed)
  size = each(1, 50, 3000)
  var tags = List.filled_by(size, _ => cells.issue())
  for _ in 0..8 * max(size, 100) {
    // An item leaves, and a new one takes its place and is changed.
    at = rng.below(size)
    cells.release(cells.find(tags[at]) else panic("it hasn't left"))
    tags[at] = cells.issue()
    _ = cells.move_tag(tags[at], tags[at].cell)
    expect not cells.keep_if_live(tags[at].cell) and cells.moves.size <= 2 * size
  }
}
