// A slow, plain reading of the rules for bins. `counts` says how many training values each
// different number has, from the smallest number up.

// Only a bin that holds several different numbers counts as full.
pub fn fullness(bin: [Int]) -> Int {
  if bin.size > 1 { bin.sum() } else { 0 }
}

// Tries every cut, to find how few values the fullest of the bins can have.
pub fn least_fullest(counts: [Int], bins: Int) -> Int {
  // This has the answer for each prefix, in the bins so far.
  var best = List.filled_by(counts.size + 1, end => fullness(counts[..end]))
  for _ in 1..bins {
    best = List.filled_by(counts.size + 1, end => {
      options = List.filled_by(end + 1, cut => max(best[cut], fullness(counts[cut..end])))
      options.min() else panic("no cut")
    })
  }

  best[counts.size]
}

// Returns the counts that go in each bin.
pub fn plain_bins(counts: [Int], asked: Int) -> List<List<Int>> {
  bins = min(asked, counts.size)
  limit = least_fullest(counts, bins)
  var stretches: List<List<Int>> = [[counts[0]]]
  for at in 1..counts.size {
    if counts[at - 1] + counts[at] > limit { stretches.push([]) }
    stretches[stretches.size - 1].push(counts[at])
  }

  var given = List.filled(stretches.size, 1)
  for at, stretch in stretches {
    while least_fullest(stretch, given[at]) > limit { given[at] += 1 }
  }

  while given.sum() < bins {
    open = indexes(given.size).filter(at => given[at] < stretches[at].size)
    fullest = open.max_by(at => (F64(stretches[at].sum()) / F64(given[at]), at))
    given[fullest else panic("no stretch can use a bin")] += 1
  }

  indexes(given.size).flat_map(at => fill(stretches[at], given[at], limit))
}

fn fill(counts: [Int], bins: Int, limit: Int) -> List<List<Int>> {
  if bins == 1 { return [copy counts] }
  share = counts.sum().ceil_div(bins)
  cut = List
      .filled_by(counts.size - (bins - 1), index => index + 1)
      .filter(end => fullness(counts[..end]) <= limit)
      .filter(end => least_fullest(counts[end..], bins - 1) <= limit)
      .min_by(end => ((counts[..end].sum() - share).abs(), -end))
    else panic("no cut")
  [copy counts[..cut]] + fill(counts[cut..], bins - 1, limit)
}

fn indexes(size: Size) -> List<Int> { List.filled_by(size, index => index) }
