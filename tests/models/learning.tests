// Works out a layout's columns from the training records alone, slowly.
import vectorize { Column, Field, Interval, Kind, Meaning, Range, Record, Scale, Scaling, Value }
import ./bins { plain_bins }

// A standard scale's plain sums round, so it comes with how far off it may be.
pub data Expected { column: Column, slack: F64 = 0.0 }

pub fn expected_columns(fields: [Field], records: [Record], outer: [Text]) -> List<Expected> {
  var all = List<Expected>()
  for field in fields {
    path = outer + [field.name]
    values = records.filter_map(record => record.values.get(field.name))
    slack = if field.kind is :number(:standard, _, _) { 1e-14 * largest_in(values) } else { 0.0 }
    for meaning in meanings(field.kind, values) {
      all.push(Expected { column: Column { path, meaning }, slack })
    }

    if field.kind is :variant(cases) {
      for case in cases {
        all.append(expected_columns(case.fields, records_of(case.name, values), path + [case.name]))
      }
    }

    if field.is_optional {
      all.push(Expected { column: Column { path, meaning: :missing } })
    }
  }

  all
}

fn meanings(kind: Kind, values: [Value]) -> List<Meaning> {
  match kind {
    :flag => [:flag]
    :number(scaling, _, is_clipped) => {
      sorted = numbers_in(values)
      var scale = plain_scale(scaling, sorted)
      if is_clipped and not sorted.is_empty() {
        scale.range = Range { low: sorted[0], high: sorted[sorted.size - 1] }
      }

      [:scaled(scale)]
    }
    :binned(count) => {
      [Meaning.zero] + plain_intervals(count, numbers_in(values)).map(bin => Meaning.bin(bin))
    }
    :category(least) => {
      (common, rare) = split_names(values, least)
      pool: List<Meaning> = if rare.is_empty() { [] } else { [:rare(Frozen.of(rare))] }
      common.map(name => Meaning.category(name)) + pool + [Meaning.unseen]
    }
    :set(least) => {
      (common, rare) = split_names(values, least)
      pool: List<Meaning> = if rare.is_empty() { [] } else { [:rare_count(Frozen.of(rare))] }
      common.map(name => Meaning.member(name)) + pool + [Meaning.unseen_count]
    }
    :variant(cases) => cases.map(case => Meaning.case(case.name)) + [Meaning.unseen]
  }
}

// Returns the numbers from the smallest to the largest.
fn numbers_in(values: [Value]) -> List<F64> {
  values.filter_map(value => if value is :number(number) { number } else { none }).sorted_by(x => x)
}

fn largest_in(values: [Value]) -> F64 {
  numbers_in(values).map(number => number.abs()).sorted_by(size => size).last() else 0.0
}

fn records_of(case: Str, values: [Value]) -> List<Record> {
  values.filter_map(value => if value is :case(name, own) and name == case { own } else { none })
}

fn split_names(values: [Value], least: Int) -> (List<Text>, Set<Text>) {
  var uses = List<Text>()
  for value in values {
    if value is :category(name) { uses.push(name) }
    if value is :set(members) { uses.append(members.keys()) }
  }

  names = Set.of(uses).keys().sorted()
  common = names.filter(name => uses.count(each => each == name) >= least)
  (common, Set.of(names.filter(name => not common.has(name))))
}

fn plain_scale(scaling: Scaling, sorted: [F64]) -> Scale {
  if scaling == :unscaled or sorted.is_empty() { return Scale { center: 0.0, spread: 1.0 } }
  low = sorted[0]
  high = sorted[sorted.size - 1]
  if high - low < 1.0 and high - low <= max(low.abs(), high.abs()) / 1e12 {
    return Scale { center: low, spread: 1.0 }
  }

  if scaling == :min_max { return Scale { center: low, spread: high - low } }

  mean = sorted.sum() / F64(sorted.size)
  variance = sorted.sum(number => (number - mean) * (number - mean)) / F64(sorted.size)
  Scale { center: mean, spread: variance.sqrt() }
}

// Returns the interval below the bins, each bin, and the interval above them.
fn plain_intervals(count: Int, sorted: [F64]) -> List<Interval> {
  nonzero = sorted.filter(number => number != 0.0)
  runs = nonzero.chunks_by(number => number)
  if runs.is_empty() { return [Interval { low: :unbounded, high: :unbounded }] }
  largest = runs[runs.size - 1][0]

  var all: List<Interval> = [Interval { low: :unbounded, high: :open(runs[0][0]) }], start = 0
  for bin in plain_bins(runs.map(run => run.size), count) {
    end = start + bin.size
    all.push(Interval {
      low: :closed(runs[start][0]),
      high: if end < runs.size { :open(runs[end][0]) } else { :closed(largest) },
    })

    start = end
  }

  all + [Interval { low: :open(largest), high: :unbounded }]
}
