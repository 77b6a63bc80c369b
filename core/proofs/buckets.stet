// What ties the buckets' blocks to their entries, and why the buckets are in order.

part of buckets

// A block's owner, and its place in that one's list of blocks. An owner is a bucket's number, or
// one of the two below.
spec data Place { owner: Int, depth: Int }

const vacant_owner = -1
const loose_owner = -2

pub spec fn Buckets.count_of(self, entry: Entry) -> Int {
  @buckets.sum(bucket => bucket.entries.count_of(entry))
}

pub spec fn Buckets.is_sound(self) -> Bool {
  @is_intact()
    and @loose.size == 0
    and @has_none_below_base()
    and every number in 0..@buckets.size { @is_filed(number) }
}

pub spec fn Buckets.has_none_below_base(self) -> Bool {
  every entry: Entry {
    if @count_of(entry) > 0 { entry.priority >= @base }
  }
}

// Whether this is the bucket that the priority of each entry in it picks.
spec fn Buckets.is_filed(self, number: Int) -> Bool {
  if @buckets.get(number) is some(bucket) {
    every entry in bucket.entries { bucket_for(entry.priority, @base) == number }
  }
}

// Whether every bucket that was filed still is.
spec fn Buckets.is_as_well_filed(self, before: Buckets) -> Bool {
  @buckets.size == before.buckets.size and every number in 0..@buckets.size {
    if before.is_filed(number) { @is_filed(number) }
  }
}

// Whether only one bucket's entries have changed, and they're now the given ones.
spec fn Buckets.differs_only_in(self, before: Buckets, number: Int, entries: [Entry]) -> Bool {
  @buckets.size == before.buckets.size
    and 0 <= number < @buckets.size
    and every other, bucket in @buckets {
      bucket.entries == if other == number { entries } else { before.buckets[other].entries }
    }
}

// Whether the base could be this high without any entry having to move.
spec fn Buckets.may_rise_to(self, priority: Int) -> Bool {
  require Int.min_value() <= priority <= Int.max_value()

  priority <= @base or every number, bucket in @buckets {
    bucket.size == 0
      or bucket_for(priority, @base) < number
      or (bucket_for(priority, @base) == number and number < 256)
  }
}

// Counts the entries of the loose bucket too.
spec fn Buckets.count_with_loose(self, entry: Entry) -> Int {
  @count_of(entry) + @loose.entries.count_of(entry)
}

proof fn Buckets.sizes_are_true(self) {
  require @is_intact()
  claim @loose.size == @loose.entries.size
  claim every bucket in @buckets { bucket.size == bucket.entries.size }
  claim (@size == 0) == (@loose.size == 0 and every bucket in @buckets { bucket.size == 0 })
}

proof fn Buckets.counts_are_true(self) {
  claim every bucket in @buckets {
    every entry in bucket.entries { @count_of(entry) > 0 }
  }

  claim every entry: Entry {
    if @count_of(entry) > 0 {
      any bucket in @buckets { bucket.entries.has(entry) }
    }
  }
}

proof fn Buckets.newest_block_is_stored(self, bucket: Bucket, owner: Int) {
  require @stores(bucket, owner), bucket.size > 0

  spec start = (bucket.end - 1) / block_size * block_size
  claim 0 <= start < bucket.end <= @blocks.size
  claim bucket.end - start == bucket.size - bucket.older_size()
  claim start / block_size == bucket.chain[bucket.chain.size - 1]
  claim @blocks[start..bucket.end] == bucket.entries[bucket.older_size()..]
}

// The blocks, the sizes and the bits all agree with each bucket's list of entries.
spec fn Buckets.is_intact(self) -> Bool {
  opaque
  (@buckets.is_empty() or @buckets.size == bucket_count)
    and @occupied.size * 64 == @buckets.size
    and @blocks.size == @places.size * block_size
    and @earlier_ends.size == @places.size
    and @places.size == @blocks_in_use() + @vacant_blocks.size
    and @size == @buckets.sum(bucket => bucket.size) + @loose.size
    and (every number, bucket in @buckets { @is_marked(number) == (bucket.size > 0) })
    and (every number, bucket in @buckets { @stores(bucket, number) })
    and @stores(@loose, loose_owner)
    and every depth, block in @vacant_blocks {
      @places.get(block) == Place { owner: vacant_owner, depth }
    }
}

spec fn Buckets.blocks_in_use(self) -> Int {
  @buckets.sum(bucket => bucket.chain.size) + @loose.chain.size
}

spec fn Buckets.is_marked(self, number: Int) -> Bool {
  @occupied.get(number / 64) is some(word) and has_bit(word, number % 64)
}

spec fn Buckets.stores(self, bucket: Bucket, owner: Int) -> Bool {
  bucket.entries.size == bucket.size
    and bucket.chain.size == (bucket.size + block_size - 1) / block_size
    and (bucket.size == 0 or bucket.end == bucket.position_of(bucket.size - 1) + 1)
    and (every depth, block in bucket.chain {
      @places.get(block) == Place { owner, depth }
        and (depth == 0 or @earlier_ends.get(block) == (bucket.chain[depth - 1] + 1) * block_size)
    })
    and every at, entry in bucket.entries { @blocks.get(bucket.position_of(at)) == entry }
}

spec fn Bucket.position_of(self, at: Int) -> Int {
  (@chain.get(at / block_size) else 0) * block_size + at % block_size
}

// How many of a bucket's entries aren't in its newest block.
spec fn Bucket.older_size(self) -> Int { (@size - 1) / block_size * block_size }

spec fn bucket_for(priority: Int, base: Int) -> Int {
  opaque

  require Int.min_value() <= priority <= Int.max_value(), Int.min_value() <= base <= Int.max_value()

  bucket_of(priority, base)
}

// The bytes of a priority's key, from this one up.
spec fn prefix_of(priority: Int, byte: Int) -> Int {
  opaque

  require Int.min_value() <= priority <= Int.max_value(), 0 <= byte

  if byte < 8 { key_of(priority) >> (8 * byte) } else { 0 }
}

// This and the next two are the only facts about bits. The lemmas after them use just these.
proof fn prefixes_are_in_order(low: Int, high: Int, byte: Int) {
  require Int.min_value() <= low <= high <= Int.max_value(), 0 <= byte <= 8
  claim prefix_of(low, byte) <= prefix_of(high, byte)
  claim byte == 0
    or (prefix_of(low, byte) == prefix_of(high, byte)) == (highest_differing_byte(high, low) < byte)
}

proof fn bucket_is_a_digit(base: Int, priority: Int) {
  require Int.min_value() <= base <= priority <= Int.max_value()

  spec byte = highest_differing_byte(priority, base)
  claim 0 <= byte < 8
  claim bucket_for(priority, base) == 256 * byte + prefix_of(priority, byte) % 256
  claim prefix_of(priority, byte) >= 0
    and prefix_of(priority, byte) / 256 == prefix_of(priority, byte + 1)
  claim prefix_of(base, byte) >= 0 and prefix_of(base, byte) / 256 == prefix_of(base, byte + 1)
}

proof fn lowest_has_the_prefix(base: Int, byte: Int, digit: Int) {
  require Int.min_value() <= base <= Int.max_value(), 0 <= byte < 8, 0 <= digit < 256

  spec lowest = lowest_in(256 * byte + digit, base)
  claim prefix_of(lowest, byte) == prefix_of(base, byte) / 256 * 256 + digit
  claim key_of(lowest) == prefix_of(lowest, byte) << (8 * byte)
}

// An entry outranks every one in a later bucket.
proof fn buckets_are_in_order(base: Int, better: Int, worse: Int) {
  require Int.min_value() <= base <= better <= worse <= Int.max_value()
  claim bucket_for(better, base) <= bucket_for(worse, base)
  claim if bucket_for(better, base) == bucket_for(worse, base) and bucket_for(worse, base) < 256 {
    better == worse
  }

  spec byte = highest_differing_byte(worse, base)
  bucket_is_a_digit(base, better)
  bucket_is_a_digit(base, worse)
  bytes_differ_in_order(base, better, worse)
  prefixes_are_in_order(better, worse, byte)
  prefixes_are_in_order(better, worse, byte + 1)
}

// Raising the base as far as some bucket moves no entry in a later one.
proof fn raising_moves_nothing(low: Int, high: Int, priority: Int) {
  require Int.min_value() <= low <= high <= priority <= Int.max_value()
  require bucket_for(high, low) < bucket_for(priority, low) or bucket_for(priority, low) < 256
  claim bucket_for(priority, high) == bucket_for(priority, low)

  bytes_differ_in_order(low, high, priority)
  prefixes_are_in_order(high, priority, highest_differing_byte(priority, low))
}

proof fn lowering_moves_nothing(low: Int, high: Int, priority: Int) {
  require Int.min_value() <= low <= high <= priority <= Int.max_value()
  require bucket_for(priority, high) >= bucket_for(high, low) / 256 * 256
  claim bucket_for(priority, low) == bucket_for(priority, high)

  bytes_differ_in_order(low, high, priority)
}

proof fn bytes_differ_in_order(low: Int, middle: Int, high: Int) {
  require Int.min_value() <= low <= middle <= high <= Int.max_value()

  spec whole = highest_differing_byte(high, low)
  claim whole == max(highest_differing_byte(middle, low), highest_differing_byte(high, middle))

  prefixes_are_in_order(low, high, whole + 1)
  prefixes_are_in_order(low, middle, whole + 1)
  prefixes_are_in_order(middle, high, whole + 1)
  prefixes_are_in_order(low, high, whole)
  prefixes_are_in_order(low, middle, whole)
  prefixes_are_in_order(middle, high, whole)
}

proof fn lowest_is_lowest(base: Int, priority: Int) {
  require Int.min_value() <= base <= priority <= Int.max_value()

  spec lowest = lowest_in(bucket_of(priority, base), base)
  claim base <= lowest <= priority and bucket_for(lowest, base) == bucket_for(priority, base)

  spec byte = highest_differing_byte(priority, base)
  bucket_is_a_digit(base, priority)
  prove bucket_of(priority, base) == 256 * byte + prefix_of(priority, byte) % 256
  lowest_has_the_prefix(base, byte, prefix_of(priority, byte) % 256)
  prefixes_are_in_order(base, priority, byte)
  prefixes_are_in_order(base, priority, byte + 1)
  if lowest < base { prefixes_are_in_order(lowest, base, byte) }
  bytes_differ_in_order(base, lowest, priority)
  prefixes_are_in_order(lowest, priority, byte)
}

pub spec fn is_sorted(entries: [Entry]) -> Bool {
  every j in 0..entries.size {
    every i in 0..j { entries[i].priority <= entries[j].priority }
  }
}
