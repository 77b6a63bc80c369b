// Holds the entries that won't leave soon, and sorts them only as they come due. It's a radix heap.
//
// No entry's priority is below the *base*. An entry's bucket is picked by the highest byte in which
// its priority differs from the base, and by its value for that byte. So every entry in a bucket
// outranks those in later ones, and adding one takes no comparisons. An entry moves at most once
// for each byte as the base rises.
import sorted/numbers
import ./sifting { Entry }

const bucket_count = 8 * 256

// A bucket is a chain of blocks from one list, so it grows without copying or leaving gaps.
const block_size = 64

// A *run* is some of the best entries, in order. A bucket that's too large for one is split.
const short_run = 64
const longest_bucket_in_run = 448
const run_index_bits = 9

// `end` is just after the bucket's newest entry. Only the block that has that one is partly full.
type Bucket { end: Size = 0, size: Size = 0 }

pub type Buckets {
  // It goes back to the largest Int when the last entry leaves.
  pub readonly base: Int = Int.max_value(),
  pub readonly size: Size = 0,
  buckets: List<Bucket> = [],
  // A bit for each bucket that isn't empty.
  occupied: List<u64> = [],
  blocks: List<Entry> = [],
  // For each block, where the one before it in its bucket ends.
  earlier_ends: List<Size> = [],
  vacant_blocks: List<Size> = [],
  // Scratch space for `take_run`.
  unsorted: List<Entry> = [],
  sort_keys: List<u32> = [],
}

// Call `lower_base` before adding anything. Until then this takes no memory.
pub fn Buckets.new() -> Buckets { Buckets {} }

pub inline fn Buckets.add(edit self, entry: Entry) {
  require entry.priority >= @base

  number = bucket_of(entry.priority, @base)
  if @buckets[number].size % block_size == 0 { @add_block(number) }
  edit bucket = @buckets[number]
  @blocks[bucket.end] = entry
  @blocks.prefetch(bucket.end + 5)
  bucket.end += 1
  bucket.size += 1
  @size += 1
}

pub fn Buckets.lower_base(edit self, base: Int) {
  require base <= @base

  @buckets.grow_to(bucket_count, Bucket {})
  @occupied.grow_to(bucket_count / 64, 0)

  // Only the buckets for lower bytes than the highest that changes are affected.
  first_unaffected = bucket_of(@base, base) / 256 * 256
  @base = base
  while @next_occupied(0) is some(number) and number < first_unaffected { @redistribute(number) }
}

// Removes some of the best entries, and adds them to `run`, best first. It shows each to
// `preview` before it sorts them, which is a good time to prefetch.
pub fn Buckets.take_run(edit self, edit run: List<Entry>, preview: fn(Entry)) {
  @unsorted.clear()
  while @unsorted.size < short_run and @next_occupied(0) is some(number) {
    if @buckets[number].size <= longest_bucket_in_run {
      while @buckets[number].size > 0 { @take_block(number) }
    } else if number < 256 {
      // These all have the same priority, so any of them will do.
      @take_block(number)
    } else {
      @base = lowest_in(number, @base)
      @redistribute(number)
    }
  }

  var lowest = Int.max_value(), highest = @base
  for entry in @unsorted {
    preview(entry)
    lowest = min(lowest, entry.priority)
    highest = max(highest, entry.priority)
  }

  // The base can't pass an entry that's left, and those in a bucket that was partly taken equal it.
  @base = if @size > 0 { highest } else { Int.max_value() }
  if @unsorted.size > 0 {
    sort_into(edit run, @unsorted, lowest, highest, edit @sort_keys)
  }
}

// Drops the entries that `keep` doesn't accept.
pub fn Buckets.retain(edit self, keep: fn(Entry) -> Bool) {
  var from: Size = 0
  while @next_occupied(from) is some(number) {
    @redistribute_where(number, keep)
    from = number + 1
  }

  if @size == 0 { @base = Int.max_value() }
}

// Estimates the priority that this many entries outrank. Returns none if there aren't more.
pub fn Buckets.priority_at_rank(self, rank: Size) -> Int? {
  var from: Size = 0, left = rank
  while @next_occupied(from) is some(number) {
    size = @buckets[number].size
    if left < size {
      width = 1 << (number / 256 * 8)
      return lowest_in(number, @base) + Int(i128(width) * i128(left) / i128(size))
    }

    left -= size
    from = number + 1
  }

  none
}

fn Buckets.next_occupied(self, from: Size) -> Size? {
  for at in from / 64..@occupied.size {
    word = @occupied[at] & (u64.max_value() <<% (if at == from / 64 { from % 64 } else { 0 }))
    if word != 0 { return at * 64 + word.trailing_zeros() }
  }

  none
}

fn Buckets.add_block(edit self, number: Size) {
  block = @vacant_blocks.pop() else @earlier_ends.size
  @blocks.grow_to((block + 1) * block_size, Entry { priority: 0, value: 0, cell: 0 })
  @earlier_ends.grow_to(block + 1, 0)
  @earlier_ends[block] = replace(edit @buckets[number].end, block * block_size)
  @occupied[number / 64] |= u64(1) << (number % 64)
}

// Moves the entries in a bucket's newest block to `unsorted`.
fn Buckets.take_block(edit self, number: Size) {
  bucket = @buckets[number]
  @unsorted.extend(@blocks[bucket.block_start()..bucket.end])
  @set_bucket(number, @free_newest_block(bucket))
}

fn Buckets.redistribute(edit self, number: Size) { @redistribute_where(number, _ => true) }

// Empties a bucket, and adds the entries that `keep` accepts again.
fn Buckets.redistribute_where(edit self, number: Size, keep: fn(Entry) -> Bool) {
  var bucket = @buckets[number]
  @set_bucket(number, Bucket {})
  while bucket.size > 0 {
    start = bucket.block_start()
    next_start = @earlier_ends[start / block_size] - block_size
    for at in start..bucket.end {
      @blocks.prefetch(next_start + at - start)
      entry = @blocks[at]
      if keep(entry) { @add(entry) }
    }

    bucket = @free_newest_block(bucket)
  }
}

// Returns the rest of the bucket.
fn Buckets.free_newest_block(edit self, bucket: Bucket) -> Bucket {
  start = bucket.block_start()
  @vacant_blocks.push(start / block_size)
  @size -= bucket.end - start
  Bucket { end: @earlier_ends[start / block_size], size: bucket.size - (bucket.end - start) }
}

fn Buckets.set_bucket(edit self, number: Size, bucket: Bucket) {
  @buckets[number] = bucket
  if bucket.size == 0 { @occupied[number / 64] &= ~(u64(1) << (number % 64)) }
}

fn Bucket.block_start(self) -> Size { (@end - 1) / block_size * block_size }

// Maps priorities to unsigned numbers in the same order.
fn key_of(priority: Int) -> u64 { u64.wrap(priority) ^ (1 << 63) }

fn priority_of(key: u64) -> Int { Int.wrap(key ^ (1 << 63)) }

fn bucket_of(priority: Int, base: Int) -> Size {
  byte = ((u64.wrap(priority ^ base) | 1).bit_width() - 1) / 8
  byte * 256 + Int(u8.wrap(key_of(priority) >> (8 * byte)))
}

// Returns the lowest priority that belongs in a bucket.
fn lowest_in(number: Size, base: Int) -> Int {
  shift = number / 256 * 8
  priority_of((((key_of(base) >> shift) & ~u64(255)) | u64(number % 256)) << shift)
}

// Small numbers sort several times faster than entries do. So this sorts a number for each entry,
// which has the leading bits of its priority and then its index.
fn sort_into(
  edit run: List<Entry>,
  entries: [Entry],
  lowest: Int,
  highest: Int,
  edit keys: List<u32>,
) {
  require entries.size <= 1 << run_index_bits

  dropped_bits = max((key_of(highest) - key_of(lowest)).bit_width() - (32 - run_index_bits), 0)
  keys.clear()
  for at, entry in entries {
    leading = u32((key_of(entry.priority) - key_of(lowest)) >> dropped_bits)
    keys.push((leading << run_index_bits) | u32(at))
  }

  numbers.sort_u32s(edit keys)
  for key in keys { run.push(entries[Int(key) % (1 << run_index_bits)]) }
  if dropped_bits > 0 and not run.is_sorted_by(entry => entry.priority) {
    run.sort_by(entry => entry.priority)
  }
}
