import random
import ./heap { Item }

pub fn room_of_revisions(revisions: Revisions) -> Int { revisions.list.size + revisions.spans.size }

fn arrival(first_priority: Int, priority: Int) -> Arrival {
  Arrival { item: Item { priority, value: 0 }, first_priority }
}

test "a page has revisions for just the items that were changed, until it's used again" {
  var revisions = Revisions.new()
  revisions.set_page(2, [arrival(1, 1), arrival(2, 9), arrival(3, 3)])
  expect [0, 128, 129, 130, 192].map(cell => revisions.get(cell)) == [none, none, 9, none, none]
  match each(0..3) {
    0 => revisions.forget_page(2)
    1 => revisions.set_page(2, [arrival(4, 4), arrival(5, 5)])
    else => revisions.set_page(2, [arrival(4, 8)])
  }

  expect revisions.get(129) is none
}

test "the live cells' revisions agree with a plain list, and the rest are dropped" (seed: u64) {
  var revisions = Revisions.new(), rng = random.new(seed)
  var live = [u64(0); 4], plain = List<Int?>.filled(4 * 64, none), most_live = 0
  for _ in 0..30 {
    page = rng.below(4)
    items = List.filled_by(rng.below(65), _ => arrival(0, rng.below(2) * rng.below(1000)))
    revisions.sweep_if_due(live)
    revisions.set_page(page, items)
    live[page] = u64.max_value()
    for index in 0..64 {
      plain[64 * page + index] = if items.get(index) is some(held) and held.item.priority != 0 {
        held.item.priority
      } else {
        none
      }
    }

    live[rng.below(4)] &= u64.wrap(rng.below(1 << 62) *% 7)
    cells = List.filled_by(4 * 64, n => n).filter(n => (live[n / 64] >> (n % 64)) & 1 == 1)
    for cell in cells { expect revisions.get(cell) == plain[cell] }
    most_live = max(most_live, cells.count(cell => plain[cell] is not none))
    expect revisions.list.size <= 2 * most_live + 64
  }
}
