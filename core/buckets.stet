// Holds the entries that won't leave soon, and sorts them only as they come due. It's a radix heap.
//
// No entry's priority is below the *base*. An entry's bucket is picked by the highest byte in which
// its priority differs from the base, and by its value for that byte. So every entry in a bucket
// outranks those in later ones, and adding one takes no comparisons. An entry moves at most once
// for each byte as the base rises.

part proofs/buckets

import sorted/numbers
import ./cells { Cells }
import ./sifting { Entry }

const bucket_count = 8 * 256

// A bucket is a chain of blocks from one list, so it grows without copying or leaving gaps.
const block_size = 64

// A *run* is some of the best entries, in order. A bucket that's too large for one is split.
const short_run = 64
const longest_bucket_in_run = 448
const run_index_bits = 9

// `end` is just after the bucket's newest entry. Only the block that has that one is partly full.
type Bucket {
  end: Size = 0,
  size: Size = 0,
  // Its blocks and its entries, oldest first.
  chain: ProofOnly<List<Size>> = proof_only([]),
  entries: ProofOnly<List<Entry>> = proof_only([]),
}

pub type Buckets {
  // It goes back to the largest Int when the last entry leaves.
  pub readonly base: Int = Int.max_value(),
  pub readonly size: Size = 0,
  buckets: List<Bucket> = [],
  // A bit for each bucket that isn't empty.
  occupied: List<u64> = [],
  blocks: List<Entry> = [],
  // For each block, where the one before it in its bucket ends.
  earlier_ends: List<Size> = [],
  vacant_blocks: List<Size> = [],
  // Scratch space for `take_run`.
  unsorted: List<Entry> = [],
  sort_keys: List<u32> = [],
  // What's left of a bucket that has been taken out to be emptied.
  loose: Bucket = Bucket {},
  places: ProofOnly<List<Place>> = proof_only([]),
}

// Call `lower_base` before adding anything. Until then this takes no memory.
pub fn Buckets.new() -> Buckets {
  claim result.is_sound() and result.size == 0 and result.base == Int.max_value()

  Buckets {}
}

pub inline fn Buckets.add(edit self, entry: Entry) {
  require entry.priority >= @base
  proved require @is_intact()
  claim @is_intact() and @is_as_well_filed(old self) and @size == old @size + 1
  claim every other: Entry {
    @count_of(other) == (old self).count_of(other) + Int(other == entry)
  }

  @append(bucket_of(entry.priority, @base), entry)
}

pub fn Buckets.add_all(edit self, entries: [Entry]) {
  proved require @is_sound()
  claim @is_sound() and @size == old @size + entries.size
  claim every entry: Entry {
    @count_of(entry) == (old self).count_of(entry) + entries.count_of(entry)
  }

  for entry in entries { @add(entry) }
}

inline fn Buckets.append(edit self, number: Size, entry: Entry) {
  proved require @is_intact()
  claim @is_intact() and @size == old @size + 1
  claim @blocks.size == old @blocks.size or @blocks.size == @blocks_in_use() * block_size
  claim @differs_only_in(old self, number, (old @buckets)[number].entries + [entry])
  claim every other: Entry {
    @count_of(other) == (old self).count_of(other) + Int(other == entry)
  }

  if @buckets[number].size % block_size == 0 { @add_block(number) }
  edit bucket = @buckets[number]
  @blocks[bucket.end] = entry
  @blocks.prefetch(bucket.end + 5)
  bucket.end += 1
  bucket.size += 1
  bucket.entries = proof_only(bucket.entries + [entry])
  @size += 1

  spec added = @buckets[number]
  prove added.end - 1 == added.position_of(added.size - 1)
  prove @places.get((added.end - 1) / block_size)
    == Place { owner: number, depth: (added.size - 1) / block_size }
  prove @stores(added, number)
}

pub fn Buckets.lower_base(edit self, base: Int) {
  require base <= @base
  proved require @is_sound()
  claim @is_sound() and @base == base and @size == old @size
  claim every entry: Entry { @count_of(entry) == (old self).count_of(entry) }

  @make_buckets()
  spec before = self

  // Only the buckets for lower bytes than the highest that changes are affected.
  first_unaffected = bucket_of(@base, base) / 256 * 256
  @base = base
  prove every number in first_unaffected..@buckets.size { @is_filed(number) } by {
    prove every entry in @buckets[number].entries {
      bucket_for(entry.priority, base) == number
    } by {
      lowering_moves_nothing(base, before.base, entry.priority)
    }
  }

  while @next_occupied(0) is some(number) and number < first_unaffected {
    invariant every entry: Entry { @count_of(entry) == (old self).count_of(entry) }
    invariant every later in first_unaffected..@buckets.size { @is_filed(later) }

    @redistribute(number)
  }
}

fn Buckets.make_buckets(edit self) {
  proved require @is_sound()
  claim @is_sound() and every entry: Entry { @count_of(entry) == (old self).count_of(entry) }

  if @buckets.is_empty() {
    @buckets = List.filled(bucket_count, Bucket {})
    @occupied = List.filled(bucket_count / 64, 0)
  }
}

// Removes some of the best entries, and adds them to `run`, best first. It shows each to
// `preview` before it sorts them, which is a good time to prefetch.
pub fn Buckets.take_run(edit self, edit run: List<Entry>, preview: fn(Entry)) {
  proved require @is_sound() and run.is_empty()
  claim @is_sound() and @base >= old @base and @size + run.size == old @size
  claim @size > 0 or @base == Int.max_value()
  claim every entry: Entry {
    @count_of(entry) + run.count_of(entry) == (old self).count_of(entry)
  }

  claim is_sorted(run) and every entry in run { entry.priority <= @base }

  @unsorted.clear()
  while @unsorted.size < short_run and @next_occupied(0) is some(number) {
    invariant @is_sound() and @base >= old @base and @size + @unsorted.size == old @size
    invariant every entry: Entry {
      @count_of(entry) + @unsorted.count_of(entry) == (old self).count_of(entry)
    }

    if @buckets[number].size <= longest_bucket_in_run {
      @take_bucket(number)
    } else if number < 256 {
      // These all have the same priority, so any of them will do.
      proof @sizes_are_true()
      @take_block(number)
    } else {
      @split(number)
    }
  }

  var lowest = Int.max_value(), highest = @base
  for entry in @unsorted {
    preview(entry)
    lowest = min(lowest, entry.priority)
    highest = max(highest, entry.priority)
  }

  // The base can't pass an entry that's left, and those in a bucket that was partly taken equal it.
  @raise_base(highest)
  if @unsorted.size > 0 {
    sort_into(edit run, @unsorted, lowest, highest, edit @sort_keys)
  }
}

// If there are no entries, the base goes all the way up.
fn Buckets.raise_base(edit self, base: Int) {
  proved require @is_sound() and base >= @base and @may_rise_to(base)
  claim @is_sound() and @base >= base and (@size > 0 or @base == Int.max_value())

  @base = if @size > 0 { base } else { Int.max_value() }

  proof {
    (old self).sizes_are_true()
    (old self).counts_are_true()
    prove every number, bucket in @buckets {
      every entry in bucket.entries {
        entry.priority >= @base and bucket_for(entry.priority, @base) == number
      }
    } by {
      if base > old @base {
        if entry.priority < base { buckets_are_in_order(old @base, entry.priority, base) }
        raising_moves_nothing(old @base, base, entry.priority)
      }
    }
  }
}

// Raises the base to where the first bucket begins, which spreads its entries over earlier ones.
fn Buckets.split(edit self, number: Size) {
  proved require @is_sound() and 256 <= number < @buckets.size and @buckets[number].size > 0
  proved require every earlier in 0..number { @buckets[earlier].size == 0 }
  claim @is_sound() and @base >= old @base and @size == old @size
  claim every entry: Entry { @count_of(entry) == (old self).count_of(entry) }
  claim every priority: Int {
    if (old self).may_rise_to(priority) { priority <= @base }
  }

  @base = lowest_in(number, @base)
  proof {
    (old self).counts_are_true()
    prove (old self).is_filed(number)
    lowest_is_lowest(old @base, @buckets[number].entries[0].priority)
    prove every priority: Int {
      if (old self).may_rise_to(priority) { priority <= @base }
    } by {
      if priority > @base { buckets_are_in_order(old @base, @base, priority) }
    }

    prove every other, bucket in @buckets {
      every entry in bucket.entries {
        entry.priority >= @base and (other == number or bucket_for(entry.priority, @base) == other)
      }
    } by {
      lowest_is_lowest(old @base, entry.priority)
      if other > number {
        if entry.priority < @base { buckets_are_in_order(old @base, entry.priority, @base) }
        raising_moves_nothing(old @base, @base, entry.priority)
      }
    }

    prove @has_none_below_base()
  }

  @redistribute(number)
}

// Drops the entries whose cells are stale, and frees those cells.
pub fn Buckets.drop_stale(edit self, edit cells: Cells) {
  proved require @is_sound() and cells.is_sound()
  proved require every entry: Entry { @count_of(entry) <= cells.count_of(entry) }
  claim @is_sound() and @base >= old @base and cells.has_only_lost_stale(old cells)
  claim @size > 0 or @base == Int.max_value()
  claim @size - cells.stale_count == old @size - old cells.stale_count
  claim every entry: Entry {
    @count_of(entry) - cells.count_of(entry)
      == (old self).count_of(entry) - (old cells).count_of(entry)
  }

  var from: Size = 0
  while @next_occupied(from) is some(number) {
    @loosen(number)
    while @loose.size > 0 {
      invariant @is_intact() and cells.has_only_lost_stale(old cells)
      invariant every other in 0..@buckets.size { @is_filed(other) }
      invariant every entry: Entry {
        @count_with_loose(entry) - cells.count_of(entry)
          == (old self).count_of(entry) - (old cells).count_of(entry)
      }

      @refile_live_in_block(edit cells)
    }

    from = number + 1
  }

  @raise_base(@base)
}

// Estimates the priority that this many entries outrank. Returns none if there aren't more.
pub fn Buckets.priority_at_rank(self, rank: Size) -> Int? {
  proved require @is_sound()

  var from: Size = 0, left = rank
  while @next_occupied(from) is some(number) {
    size = @buckets[number].size
    if left < size {
      width = 1 << (number / 256 * 8)
      return lowest_in(number, @base) + Int(i128(width) * i128(left) / i128(size))
    }

    left -= size
    from = number + 1
  }

  none
}

fn Buckets.next_occupied(self, from: Size) -> Size? {
  proved require @is_intact()
  claim if result is some(number) { from <= number < @buckets.size and @buckets[number].size > 0 }
  claim every number in from..(result else @buckets.size) { @buckets[number].size == 0 }

  for at in from / 64..@occupied.size {
    invariant every number in from..at * 64 { not @is_marked(number) }

    if first_bit_from(@occupied[at], if at == from / 64 { from % 64 } else { 0 }) is some(bit) {
      return at * 64 + bit
    }
  }

  none
}

inline fn first_bit_from(word: u64, from: Size) -> Size? {
  proved require from < 64
  claim if result is some(bit) { from <= bit < 64 and has_bit(word, bit) }
  claim every bit in 0..64 {
    if from <= bit < (result else 64) { not has_bit(word, bit) }
  }

  rest = word & (u64.max_value() <<% from)
  if rest != 0 { rest.trailing_zeros() } else { none }
}

fn Buckets.add_block(edit self, number: Size) {
  block = @vacant_blocks.pop() else @earlier_ends.size
  @blocks.grow_to((block + 1) * block_size, Entry { priority: 0, value: 0, cell: 0 })
  @earlier_ends.grow_to(block + 1, 0)
  @earlier_ends[block] = replace(edit @buckets[number].end, block * block_size)
  @mark(number, true)

  spec place = Place { owner: number, depth: @buckets[number].chain.size }
  @places = proof_only(
    if block < @places.size { @places.with_item_at(block, place) } else { @places + [place] }
  )
  @buckets[number].chain = proof_only(@buckets[number].chain + [block])
}

// Moves all of the first bucket's entries to `unsorted`.
fn Buckets.take_bucket(edit self, number: Size) {
  proved require @is_sound() and number < @buckets.size
  proved require every earlier in 0..number { @buckets[earlier].size == 0 }
  proved require every entry in @unsorted { @may_rise_to(entry.priority) }
  claim @is_sound() and @size + @unsorted.size == old @size + old @unsorted.size
  claim every entry: Entry {
    @count_of(entry) + @unsorted.count_of(entry)
      == (old self).count_of(entry) + (old @unsorted).count_of(entry)
  }

  claim every entry in @unsorted { @may_rise_to(entry.priority) }

  while @buckets[number].size > 0 {
    invariant every entry in @unsorted {
      (old self).may_rise_to(entry.priority) or bucket_for(entry.priority, @base) == number
    }

    @take_block(number)
  }
}

// Moves the entries in a bucket's newest block to `unsorted`.
fn Buckets.take_block(edit self, number: Size) {
  proved require @is_sound() and number < @buckets.size and @buckets[number].size > 0
  claim @is_sound() and @size + @unsorted.size == old @size + old @unsorted.size
  claim @buckets.size == old @buckets.size
  claim every other in 0..@buckets.size {
    other == number or @buckets[other].size == (old @buckets)[other].size
  }

  claim every entry: Entry {
    @count_of(entry) + @unsorted.count_of(entry)
      == (old self).count_of(entry) + (old @unsorted).count_of(entry)
  }

  claim every entry in @unsorted {
    (old @unsorted).has(entry) or bucket_for(entry.priority, @base) == number
  }

  bucket = @buckets[number]
  proof @newest_block_is_stored(bucket, number)
  @unsorted.extend(@blocks[bucket.block_start()..bucket.end])
  @shorten(number)
}

// Frees a bucket's newest block.
inline fn Buckets.shorten(edit self, number: Size) {
  proved require @is_intact() and number < @buckets.size and @buckets[number].size > 0
  spec before = (old @buckets)[number]
  claim @is_intact() and @size == old @size - before.size + before.older_size()
  claim @differs_only_in(old self, number, before.entries[..before.older_size()])
  claim every other in 0..@buckets.size {
    other == number or @buckets[other].size == (old @buckets)[other].size
  }

  claim every entry: Entry {
    @count_of(entry)
      == (old self).count_of(entry) - before.entries[before.older_size()..].count_of(entry)
  }

  rest = @free_newest_block(@buckets[number], proof_only(number))
  @buckets[number] = rest
  @mark(number, rest.size > 0)
}

// Empties a bucket, and adds its entries again.
fn Buckets.redistribute(edit self, number: Size) {
  proved require @is_intact() and @loose.size == 0
  claim @is_intact() and @loose.size == 0 and @size == old @size
  claim @is_as_well_filed(old self) and @is_filed(number)
  claim every entry: Entry { @count_of(entry) == (old self).count_of(entry) }

  @loosen(number)
  while @loose.size > 0 {
    invariant every entry: Entry { @count_with_loose(entry) == (old self).count_of(entry) }

    @refile_block()
  }
}

// Makes a bucket the loose one, and leaves an empty one in its place.
fn Buckets.loosen(edit self, number: Size) {
  proved require @is_intact() and @loose.size == 0
  claim @is_intact() and @is_as_well_filed(old self) and @is_filed(number)
  claim every entry: Entry { @count_with_loose(entry) == (old self).count_of(entry) }

  @loose = replace(edit @buckets[number], Bucket {})
  @mark(number, false)
  @places = proof_only(
    @places.map(place => {
      if place.owner == number { Place { ..place, owner: loose_owner } } else { place }
    })
  )
}

// Adds the entries of the loose bucket's newest block again, and frees it.
inline fn Buckets.refile_block(edit self) {
  proved require @is_intact() and @loose.size > 0
  claim @is_intact() and @is_as_well_filed(old self) and @size == old @size
  claim every entry: Entry {
    @count_with_loose(entry) == (old self).count_with_loose(entry)
  }

  start = @loose.block_start()
  proof @newest_block_is_stored(@loose, loose_owner)
  next_start = @earlier_ends[start / block_size] - block_size
  for at in start..@loose.end {
    invariant @is_intact() and @is_as_well_filed(old self) and @size == old @size + at - start

    @blocks.prefetch(next_start + at - start)
    proof @newest_block_is_stored(@loose, loose_owner)
    @add(@blocks[at])
  }

  @shorten_loose()
}

// The same, but it drops the entries whose cells are stale.
inline fn Buckets.refile_live_in_block(edit self, edit cells: Cells) {
  proved require @is_intact() and @loose.size > 0 and cells.is_sound()
  proved require every entry: Entry { @count_with_loose(entry) <= cells.count_of(entry) }
  claim @is_intact() and @is_as_well_filed(old self) and cells.has_only_lost_stale(old cells)
  claim @size - cells.stale_count == old @size - old cells.stale_count
  claim every entry: Entry {
    @count_with_loose(entry) - cells.count_of(entry)
      == (old self).count_with_loose(entry) - (old cells).count_of(entry)
  }

  start = @loose.block_start()
  spec block = @loose.entries[@loose.older_size()..]
  next_start = @earlier_ends[start / block_size] - block_size
  for at in start..@loose.end {
    invariant @size - cells.stale_count == old @size - old cells.stale_count + at - start
    invariant every entry: Entry {
      @count_of(entry) - cells.count_of(entry)
        == (old self).count_of(entry)
          - (old cells).count_of(entry)
          + block[..at - start].count_of(entry)
    }

    @blocks.prefetch(next_start + at - start)
    proof @newest_block_is_stored(@loose, loose_owner)
    entry = @blocks[at]
    prove block[..at - start].count_of(entry) < block.count_of(entry)
    prove cells.count_of(entry) == 1
    if cells.keep_if_live(entry.cell) { @add(entry) }
  }

  @shorten_loose()
}

inline fn Buckets.shorten_loose(edit self) {
  proved require @is_intact() and @loose.size > 0
  spec before = old @loose
  claim @is_intact() and @size == old @size - before.size + before.older_size()
  claim every entry: Entry {
    @loose.entries.count_of(entry)
      == before.entries.count_of(entry) - before.entries[before.older_size()..].count_of(entry)
  }

  @loose = @free_newest_block(@loose, proof_only(loose_owner))
}

// Returns the rest of the bucket.
fn Buckets.free_newest_block(edit self, bucket: Bucket, owner: ProofOnly<Int>) -> Bucket {
  proved require @is_intact()
    and @stores(bucket, owner)
    and bucket.size > 0
    and owner != vacant_owner
  claim @stores(result, owner) and result.entries == bucket.entries[..bucket.older_size()]
  claim @size == old @size - bucket.size + result.size and @places.size == old @places.size
  claim result.chain.size == bucket.chain.size - 1
    and @vacant_blocks.size == old @vacant_blocks.size + 1
  claim owner == loose_owner or @stores(@loose, loose_owner)
  claim every other, kept in @buckets { other == owner or @stores(kept, other) }
  claim every depth, block in @vacant_blocks {
    @places.get(block) == Place { owner: vacant_owner, depth }
  }

  start = bucket.block_start()
  @places = proof_only(
    @places.with_item_at(start / block_size, Place {
      owner: vacant_owner,
      depth: @vacant_blocks.size,
    })
  )
  @vacant_blocks.push(start / block_size)
  @size -= bucket.end - start
  Bucket {
    end: @earlier_ends[start / block_size],
    size: bucket.size - (bucket.end - start),
    chain: proof_only(bucket.chain[..bucket.chain.size - 1]),
    entries: proof_only(bucket.entries[..bucket.older_size()]),
  }
}

inline fn Buckets.mark(edit self, number: Size, is_occupied: Bool) {
  claim @occupied.size == old @occupied.size
  claim every other in 0..@occupied.size * 64 {
    @is_marked(other) == if other == number { is_occupied } else { (old self).is_marked(other) }
  }

  bit = u64(1) << (number % 64)
  if is_occupied { @occupied[number / 64] |= bit } else { @occupied[number / 64] &= ~bit }
}

fn Bucket.block_start(self) -> Size { (@end - 1) / block_size * block_size }

// Maps priorities to unsigned numbers in the same order.
fn key_of(priority: Int) -> u64 {
  claim result == priority - Int.min_value()

  u64.wrap(priority) ^ (1 << 63)
}

fn priority_of(key: u64) -> Int { Int.wrap(key ^ (1 << 63)) }

fn bucket_of(priority: Int, base: Int) -> Size {
  byte = highest_differing_byte(priority, base)
  byte * 256 + Int(u8.wrap(key_of(priority) >> (8 * byte)))
}

inline fn highest_differing_byte(priority: Int, base: Int) -> Size {
  ((u64.wrap(priority ^ base) | 1).bit_width() - 1) / 8
}

// Returns the lowest priority that belongs in a bucket.
fn lowest_in(number: Size, base: Int) -> Int {
  shift = number / 256 * 8
  priority_of((((key_of(base) >> shift) & ~u64(255)) | u64(number % 256)) << shift)
}

// Small numbers sort several times faster than entries do. So this sorts a number for each entry,
// which has the leading bits of its priority and then its index.
fn sort_into(
  edit run: List<Entry>,
  entries: [Entry],
  lowest: Int,
  highest: Int,
  edit keys: List<u32>,
) {
  require entries.size <= 1 << run_index_bits
  proved require run.is_empty() and every entry in entries { lowest <= entry.priority <= highest }
  claim is_sorted(run) and is_permutation(run, entries)

  dropped_bits = max((key_of(highest) - key_of(lowest)).bit_width() - (32 - run_index_bits), 0)
  keys.clear()
  for at, entry in entries {
    invariant keys.size == at
    invariant every index, key in keys {
      key % 512 == index and (dropped_bits > 0 or key / 512 == entries[index].priority - lowest)
    }

    keys.push(sort_key(entry.priority, lowest, highest, dropped_bits, at))
  }

  spec in_place = keys
  numbers.sort_u32s(edit keys)
  prove every key in keys {
    key % 512 < entries.size
      and (dropped_bits > 0 or key / 512 == entries[key % 512].priority - lowest)
  }

  for at, key in keys {
    invariant run.size == at and every index in 0..at { run[index] == entries[keys[index] % 512] }

    run.push(entries[Int(key) % (1 << run_index_bits)])
  }

  proof permutation_map(keys, in_place, key => entries.get(key % 512)
    else Entry { priority: 0, value: 0, cell: 0 })
  prove in_place.map(key => entries.get(key % 512) else Entry { priority: 0, value: 0, cell: 0 })
    == entries
  prove keys.map(key => entries.get(key % 512) else Entry { priority: 0, value: 0, cell: 0 }) == run
  if dropped_bits > 0 and not run.is_sorted_by(entry => entry.priority) {
    run.sort_by(entry => entry.priority)
  }
}

inline fn sort_key(priority: Int, lowest: Int, highest: Int, dropped_bits: Size, at: Size) -> u32 {
  proved require lowest <= priority <= highest and at < 1 << run_index_bits
  proved require dropped_bits > 0
    or (key_of(highest) - key_of(lowest)).bit_width() <= 32 - run_index_bits
  claim result % 512 == at and (dropped_bits > 0 or result / 512 == priority - lowest)

  leading = u32((key_of(priority) - key_of(lowest)) >> dropped_bits)
  (leading << run_index_bits) | u32(at)
}
