// What ties the buckets' blocks to their entries, and why the buckets are in order.

part of buckets

// A block's owner, and its place in that one's list of blocks. An owner is a bucket's number, or
// one of the two below.
spec data Place { owner: Int, depth: Int }

const vacant_owner = -1
const loose_owner = -2

pub spec fn Buckets.count_of(self, entry: Entry) -> Int {
  @buckets.sum(bucket => bucket.entries.count_of(entry))
}

pub spec fn Buckets.is_sound(self) -> Bool {
  @is_intact()
    and @loose.size == 0
    and @has_none_below_base()
    and every number in 0..@buckets.size { @is_filed(number) }
}

pub spec fn Buckets.has_none_below_base(self) -> Bool {
  every entry: Entry {
    if @count_of(entry) > 0 { entry.priority >= @base }
  }
}

// Whether this is the bucket that the priority of each entry in it picks.
spec fn Buckets.is_filed(self, number: Int) -> Bool {
  if @buckets.get(number) is some(bucket) {
    every entry in bucket.entries { bucket_for(entry.priority, @base) == number }
  }
}

// Whether every bucket that was filed still is.
spec fn Buckets.is_as_well_filed(self, before: Buckets) -> Bool {
  @buckets.size == before.buckets.size and every number in 0..@buckets.size {
    if before.is_filed(number) { @is_filed(number) }
  }
}

// Whether only one bucket's entries have changed, and they're now the given ones.
spec fn Buckets.differs_only_in(self, before: Buckets, number: Int, entries: [Entry]) -> Bool {
  @buckets.size == before.buckets.size
    and 0 <= number < @buckets.size
    and every other, bucket in @buckets {
      bucket.entries == if other == number { entries } else { before.buckets[other].entries }
    }
}

// Whether the base could be this high without any entry having to move.
spec fn Buckets.may_rise_to(self, priority: Int) -> Bool {
  require Int.min_value() <= priority <= Int.max_value()

  priority <= @base or every number, bucket in @buckets {
    bucket.size == 0
      or bucket_for(priority, @base) < number
      or (bucket_for(priority, @base) == number and number < 256)
  }
}

// Counts the entries of the loose bucket too.
spec fn Buckets.count_with_loose(self, entry: Entry) -> Int {
  @count_of(entry) + @loose.entries.count_of(entry)
}

proof fn Buckets.sizes_are_true(self) {
  require @is_intact()
  claim @loose.size == @loose.entries.size
  claim every bucket in @buckets { bucket.size == bucket.entries.size }
  claim (@size == 0) == (@loose.size == 0 and every bucket in @buckets { bucket.size == 0 })
}

proof fn Buckets.counts_are_true(self) {
  claim every bucket in @buckets {
    every entry in bucket.entries { @count_of(entry) > 0 }
  }

  claim every entry: Entry {
    if @count_of(entry) > 0 {
      any bucket in @buckets { bucket.entries.has(entry) }
    }
  }
}

proof fn Buckets.newest_block_is_stored(self, bucket: Bucket, owner: Int) {
  require @stores(bucket, owner), bucket.size > 0

  spec start = (bucket.end - 1) / block_size * block_size
  claim 0 <= start < bucket.end <= @blocks.size
  claim bucket.end - start == bucket.size - bucket.older_size()
  claim start / block_size == bucket.chain[bucket.chain.size - 1]
  claim @blocks[start..bucket.end] == bucket.entries[bucket.older_size()..]
}

// The blocks, the sizes and the bits all agree with each bucket's list of entries.
spec fn Buckets.is_intact(self) -> Bool {
  opaque
  (@buckets.is_empty() or @buckets.size == bucket_count)
    and @occupied.size * 64 == @buckets.size
    and @blocks.size == @places.size * block_size
    and @earlier_ends.size == @places.size
    and @places.size == @blocks_in_use() + @vacant_blocks.size
    and @size == @buckets.sum(bucket => bucket.size) + @loose.size
    and (every number, bucket in @buckets { @is_marked(number) == (bucket.size > 0) })
    and (every number, bucket in @buckets { @stores(bucket, number) })
    and @stores(@loose, loose_owner)
    and every depth, block in @vacant_blocks {
      @places.get(block) == Place { owner: vacant_owner, depth }
    }
}

spec fn Buckets.blocks_in_use(self) -> Int {
  @buckets.sum(bucket => bucket.chain.size) + @loose.chain.size
}

spec fn Buckets.is_marked(self, number: Int) -> Bool {
  @occupied.get(number / 64) is some(word) and has_bit(word, number % 64)
}

spec fn Buckets.stores(self, bucket: Bucket, owner: Int) -> Bool {
  bucket.entries.size == bucket.size
    and bucket.chain.size == (bucket.size + block_size - 1) / block_size
    and (bucket.size == 0 or bucket.end == bucket.position_of(bucket.size - 1) + 1)
    and (every depth, block in bucket.chain {
      @places.get(block) == Place { owner, depth }
        and (depth == 0 or @earlier_ends.get(block) == (bucket.chain[depth - 1] + 1) * block_size)
    })
    and every at, entry in bucket.entries { @blocks.get(bucket.position_of(at)) == entry }
}

spec fn Bucket.position_of(self, at: Int) -> Int {
  (@chain.get(at / block_size) else 0) * block_size + at % block_size
}

// How many of a bucket's entries aren't in its newest block.
spec fn Bucket.older_size(self) -> Int { (@size - 1) / block_size * block_size }

spec fn bucket_for(priority: Int, base: Int) -> Int {
  opaque

  require Int.min_value() <= priority <= Int.max_value(), Int.min_value() <= base <= Int.max_value()

  bucket_of(priority, base)
}

// An entry outranks every one in a later bucket.
proof fn buckets_are_in_order(base: Int, better: Int, worse: Int) {
  require Int.min_value() <= base <= better <= worse <= Int.max_value()
  claim bucket_for(better, base) <= bucket_for(worse, base)
  claim if bucket_for(better, base) == bucket_for(worse, base) and bucket_for(worse, base) < 256 {
    better == worse
  }

  prove bucket_of(better, base) <= bucket_of(worse, base) by bits
  prove if bucket_of(better, base) == bucket_of(worse, base) and bucket_of(worse, base) < 256 {
    better == worse
  } by bits
}

// Raising the base as far as some bucket moves no entry in a later one.
proof fn raising_moves_nothing(low: Int, high: Int, priority: Int) {
  require Int.min_value() <= low <= high <= priority <= Int.max_value()
  require bucket_for(high, low) < bucket_for(priority, low) or bucket_for(priority, low) < 256
  claim bucket_for(priority, high) == bucket_for(priority, low)

  spec byte = highest_differing_byte(priority, low)
  bytes_differ_in_order(low, high, priority)
  if highest_differing_byte(priority, high) < byte { share_higher_bytes(priority, high, byte) }
}

proof fn lowering_moves_nothing(low: Int, high: Int, priority: Int) {
  require Int.min_value() <= low <= high <= priority <= Int.max_value()
  require bucket_for(priority, high) >= bucket_for(high, low) / 256 * 256
  claim bucket_for(priority, low) == bucket_for(priority, high)

  bytes_differ_in_order(low, high, priority)
}

proof fn bytes_differ_in_order(low: Int, middle: Int, high: Int) {
  require Int.min_value() <= low <= middle <= high <= Int.max_value()

  spec whole = highest_differing_byte(high, low)
  claim highest_differing_byte(middle, low) <= whole by bits
  claim highest_differing_byte(high, middle) <= whole by bits
  claim whole <= highest_differing_byte(middle, low)
    or whole <= highest_differing_byte(high, middle) by bits
}

proof fn share_higher_bytes(one: Int, other: Int, byte: Int) {
  require Int.min_value() <= one <= Int.max_value(), Int.min_value() <= other <= Int.max_value()
  require highest_differing_byte(one, other) < byte < 8
  claim key_of(one) >> (8 * byte) == key_of(other) >> (8 * byte) by bits
}

proof fn lowest_is_lowest(base: Int, priority: Int) {
  require Int.min_value() <= base <= priority <= Int.max_value()

  spec number = bucket_of(priority, base)
  claim base <= lowest_in(number, base) <= priority
  claim bucket_for(lowest_in(number, base), base) == bucket_for(priority, base)

  prove base <= lowest_in(number, base) <= priority by bits
  prove bucket_of(lowest_in(number, base), base) == number by bits
}

pub spec fn is_sorted(entries: [Entry]) -> Bool {
  every j in 0..entries.size {
    every i in 0..j { entries[i].priority <= entries[j].priority }
  }
}
