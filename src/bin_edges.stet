// Chooses where bins start, so that sorted numbers fill them as evenly as their ties allow.

// Equal numbers, which can't be parted.
type Run = [F64]

// Neighboring runs that are binned apart from the rest. `total` counts their numbers.
data Stretch { runs: [Run], total: Int, bins: Size }

// Returns the number that each bin starts at. `sorted` has more different numbers than `bins`.
pub fn bin_starts(sorted: [F64], bins: Int) -> List<F64> {
  claim result.size == bins

  runs = sorted.chunks_by(number => number)

  // The fullest bin that has several runs holds this many numbers, and no choice does better.
  limit = sorted.size.partition_point(most => bins_needed(runs, most)[0] > bins)
  stretches = with_spare_bins(stretches_of(runs, limit), bins)
  var starts = List<F64>()
  for stretch in stretches { starts.append(stretch.even_starts(limit)) }
  starts
}

// For each run, returns the fewest bins that it and the later runs fit in. A bin may only hold more
// than `limit` numbers if they're one run.
fn bins_needed(runs: [Run], limit: Int) -> List<Size> {
  var needed = List.filled(runs.size, Size(0)), bins = 0, room = 0
  for at, run in reverse runs {
    if run.size > room {
      bins += 1
      room = limit
    }

    room -= run.size
    needed[at] = bins
  }

  needed
}

// A stretch ends where two neighbors are too long to share a bin, so no bin can span two stretches.
// Each gets the bins that it needs.
fn stretches_of(runs: [Run], limit: Int) -> List<Stretch> {
  var stretches = List<Stretch>(), start = 0
  for end in 1..=runs.size {
    if end < runs.size and runs[end - 1].size + runs[end].size <= limit { continue }
    own = runs[start..end]
    stretches.push(Stretch {
      runs: own,
      total: own.sum(run => run.size),
      bins: bins_needed(own, limit)[0],
    })

    start = end
  }

  stretches
}

// Deals out what the stretches have left of the `bins`, one at a time.
fn with_spare_bins(take stretches: List<Stretch>, bins: Int) -> List<Stretch> {
  claim result.sum(stretch => stretch.bins) == bins

  spare = Size(bins - stretches.sum(stretch => stretch.bins))
  var queue = Heap.of(stretches, is_needier)
  for dealt in 0..spare {
    invariant queue.items().sum(stretch => stretch.bins) == bins - spare + dealt

    neediest = queue.pop(is_needier) else panic("there are no stretches")
    queue.push(Stretch { ..neediest, bins: neediest.bins + 1 }, is_needier)
  }

  queue.into_list().sorted_by(stretch => stretch.runs[0][0])
}

// Of the stretches that can use another bin, the one whose bins are fullest on average comes first.
// The later of two equals wins, which leaves the fuller bins at the front.
fn is_needier(first: Stretch, second: Stretch) -> Bool {
  (first.bins < first.runs.size, first.total * second.bins, first.runs[0][0])
    > (second.bins < second.runs.size, second.total * first.bins, second.runs[0][0])
}

// Each bin ends as near to an equal share of what's left as it can, while it and the later bins
// keep to the `limit`.
fn Stretch.even_starts(self, limit: Int) -> List<F64> {
  claim result.size == @bins

  needed = bins_needed(@runs, limit)
  var starts = List<F64>(), next = 0, left = @total
  for bins_left in reverse 1..=@bins {
    starts.push(@runs[next][0])
    share = left.ceil_div(bins_left)
    var filled = @runs[next].size
    next += 1

    // Every later bin has to be left a run.
    while @runs.size - next >= bins_left {
      with_next = filled + @runs[next].size
      is_nearer = with_next <= limit and with_next - share <= share - filled
      is_room_later = needed[next] < bins_left
      if is_room_later and not is_nearer { break }
      filled = with_next
      next += 1
    }

    left -= filled
  }

  starts
}
