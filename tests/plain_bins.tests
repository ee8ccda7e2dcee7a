// A slow, plain reading of the rules for bins. `counts` says how many training values each
// different number has, from the smallest number up.

// Only a bin that holds several different numbers counts as full.
pub fn fullness(bin: [Int]) -> Int { if bin.size > 1 { bin.sum() } else { 0 } }

// Tries every cut, to find how few values the fullest of the bins can have.
pub fn least_fullest(counts: [Int], bins: Int) -> Int {
  // This has the answer for each prefix, in the bins so far.
  var best = List.filled_by(counts.size + 1, end => fullness(counts[..end]))
  for _ in 1..bins {
    best = List.filled_by(counts.size + 1, end => {
      options = List.filled_by(end + 1, cut => max(best[cut], fullness(counts[cut..end])))
      options.min() else panic("no cut")
    })
  }

  best[counts.size]
}
