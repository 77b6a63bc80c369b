// Counts what a queue's combiners have done.
import ./batch { Work }

pub data Stats {
  // `batch_sizes[n]` is the number of batches that had n requests. It ends at the largest.
  batch_sizes: List<Size> = [0],
  // How many calls were in no batch, since their callers served them alone.
  solo_calls: Size = 0,
  // How many inserts went straight to a remover, without entering the heap.
  matched: Size = 0,
  // How many batches rebuilt the heap.
  rebuilds: Size = 0,
  // How many times a caller was the combiner, and the most batches that one served in a turn.
  turns: Size = 0,
  longest_turn: Size = 0,
}

// How many requests there were in batches of these sizes.
pub spec fn requests_in(batch_sizes: [Size]) -> Int {
  opaque
  last = batch_sizes.last() else return 0
  requests_in(batch_sizes[..batch_sizes.size - 1]) + (batch_sizes.size - 1) * last
}

pub fn Stats.batches(self) -> Int { @batch_sizes.sum() }

pub fn Stats.requests(self) -> Int {
  claim result == @solo_calls + requests_in(@batch_sizes)

  @solo_calls + @batched_requests()
}

pub fn Stats.batched_requests(self) -> Int {
  claim result == requests_in(@batch_sizes)

  var total = 0
  for size, batches in @batch_sizes { total += size * batches }

  total
}

// Returns 0 before the first batch.
pub fn Stats.largest_batch(self) -> Int {
  @batch_sizes.find_last_where(batches => batches > 0) else 0
}

// Returns 0 before the first batch.
pub fn Stats.mean_batch(self) -> F64 {
  if @batches() == 0 { 0.0 } else { F64(@batched_requests()) / F64(@batches()) }
}

pub Stats is Shown {
  fn text(self) -> Text {
    "{@solo_calls} solo calls, {@batched_requests()} requests in {@batches()} batches "
      + "(mean {@mean_batch().to_fixed(2)}, largest {@largest_batch()}), {@matched} matched, "
      + "{@rebuilds} rebuilds, {@turns} turns (longest {@longest_turn})"
  }
}

pub fn count_batch(edit stats: Stats, size: Size, work: Work) {
  claim every other: Size {
    (stats.batch_sizes.get(other) else 0)
      == ((old stats.batch_sizes).get(other) else 0) + Int(other == size)
  }

  claim stats.batch_sizes.sum() == (old stats.batch_sizes).sum() + 1
  claim requests_in(stats.batch_sizes) == requests_in(old stats.batch_sizes) + size
  claim stats.matched == old stats.matched + work.matched
  claim stats.rebuilds == old stats.rebuilds + Int(work.has_rebuilt)

  if size >= stats.batch_sizes.size { stats.batch_sizes.grow_to(size + 1, 0) }
  proof empty_sizes_add_nothing(stats.batch_sizes, old stats.batch_sizes.size)
  spec before = stats.batch_sizes
  stats.batch_sizes[size] += 1
  proof one_batch_adds_its_size(before, stats.batch_sizes, size)
  stats.matched += work.matched
  stats.rebuilds += Int(work.has_rebuilt)
}

// Called for each batch of a turn, even one that turns out to be empty. The first is number 1.
pub fn count_turn(edit stats: Stats, number_in_turn: Size) {
  claim stats.turns == old stats.turns + Int(number_in_turn == 1)
  claim stats.longest_turn == max(old stats.longest_turn, number_in_turn)

  stats.turns += Int(number_in_turn == 1)
  stats.longest_turn = max(stats.longest_turn, number_in_turn)
}

proof fn empty_sizes_add_nothing(batch_sizes: [Size], end: Int) {
  require 0 <= end <= batch_sizes.size,
    every size in end..batch_sizes.size { batch_sizes[size] == 0 }
  claim requests_in(batch_sizes) == requests_in(batch_sizes[..end])
  claim batch_sizes.sum() == batch_sizes[..end].sum()

  if end < batch_sizes.size {
    empty_sizes_add_nothing(batch_sizes[..batch_sizes.size - 1], end)
  }
}

proof fn one_batch_adds_its_size(before: [Size], after: [Size], size: Int) {
  require 0 <= size < before.size, after.size == before.size
  require every other in 0..before.size { after[other] == before[other] + Int(other == size) }
  claim requests_in(after) == requests_in(before) + size

  last = before.size - 1
  if size < last { one_batch_adds_its_size(before[..last], after[..last], size) }
}
