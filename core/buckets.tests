import random
import ./heap { Ticket }

fn Buckets.entries_in(self, number: Size) -> List<Entry> {
  var entries = List<Entry>(), end = @buckets[number].end
  while entries.size < @buckets[number].size {
    start = Bucket { end }.block_start()
    entries.extend(@blocks[start..end])
    end = @earlier_ends[start / block_size]
  }

  entries
}

pub fn entries_of(buckets: Buckets) -> List<Entry> {
  var entries = List<Entry>()
  for number, bucket in buckets.buckets {
    if bucket.size > 0 { entries.append(buckets.entries_in(number)) }
  }

  entries
}

// Whether each entry is in its own bucket, and each block is either in use or vacant.
pub fn is_well_filed(buckets: Buckets) -> Bool {
  var blocks_in_use = 0
  for number, bucket in buckets.buckets {
    is_marked = ((buckets.occupied[number / 64] >> (number % 64)) & 1) == 1
    if is_marked != (bucket.size > 0) { return false }
    if not is_marked { continue }
    blocks_in_use += bucket.size.ceil_div(block_size)
    for entry in buckets.entries_in(number) {
      if entry.priority < buckets.base { return false }
      if bucket_of(entry.priority, buckets.base) != number { return false }
    }
  }

  buckets.size == buckets.buckets.sum(bucket => bucket.size)
    and blocks_in_use + Set.of(buckets.vacant_blocks).size == buckets.earlier_ends.size
}

// Returns how many items the lists that can grow have.
pub fn room_of_buckets(buckets: Buckets) -> Int {
  buckets.blocks.size + buckets.vacant_blocks.size + buckets.unsorted.size + buckets.sort_keys.size
}

fn Buckets.add_priority(edit self, priority: Int, cell: Size = 0) {
  if @size == 0 or priority < @base { @lower_base(priority) }
  @add(Entry { priority, value: 0, cell })
}

fn Buckets.drain(edit self) -> List<Int> {
  var priorities = List<Int>()
  while @size > 0 {
    expect is_well_filed(self)
    var run = List<Entry>()
    @take_run(edit run, _ => {})
    priorities.append(run.map(entry => entry.priority))
  }

  priorities
}

test "any priorities come out in order" (priorities: List<Int>) {
  var buckets = Buckets.new()
  for priority in priorities { buckets.add_priority(priority) }
  expect buckets.drain() == priorities.sorted()
}

test "crowded buckets are split, wherever their priorities lie" {
  lowest = each(Int.min_value(), -100, Int.max_value() - (1 << 40))
  spread = each(1, 3, 1 << 9, 1 << 17, 1 << 40)
  var buckets = Buckets.new(), rng = random.new(1)
  priorities =
    [Int.min_value(), Int.max_value()] + List.filled_by(2000, _ => lowest + rng.below(spread))
  for priority in priorities { buckets.add_priority(priority) }
  expect buckets.drain() == priorities.sorted()
}

test "just the stale entries are dropped" (priorities: List<Int>) {
  var buckets = Buckets.new(), cells = Cells.new()
  all = priorities + List.filled_by(200, n => 1000 + n)
  for priority in all {
    tag = cells.issue()
    buckets.add_priority(priority, tag.cell)
    if priority % 2 != 0 {
      _ = cells.move(Ticket { tag, value: 0, first_priority: 0 }, tag.cell, 0)
    }
  }

  buckets.drop_stale(edit cells)
  expect cells.stale_count == 0
  expect buckets.drain() == all.filter(priority => priority % 2 == 0).sorted()
}
