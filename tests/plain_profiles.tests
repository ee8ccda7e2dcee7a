// Checks profiles a column at a time: against the records that were averaged, and against a plain
// reading of the rules for vectors that are no average at all.
import random
import vectorize { Column, Layout, Meaning, Profile, Record, Summary }
import ./helpers/draws { draw_fields, draw_layout, draw_record, draw_vector }
import ./helpers/paths { holder, value_at }
import ./helpers/vectors { average, narrowed }
import ./models/scaling { clip }

// Lists each number in a profile with the column that it's about, in the profile's order. A mean's
// column is given as a flag's, since a profile doesn't carry the scale.
fn entries(profile: Profile, above: [Text]) -> List<(Column, F64)> {
  var all = List<(Column, F64)>()
  for name, field in profile.fields {
    path = above + [name]
    all.append(
      own_entries(field.present).map(((meaning, number)) => (Column { path, meaning }, number))
    )
    if field.present is :variant(variant) {
      for case, summary in variant.cases {
        if summary.profile is some(inside) { all.append(entries(inside, path + [case])) }
      }
    }

    all.push((Column { path, meaning: :missing }, field.missing))
  }

  all
}

fn own_entries(summary: Summary) -> List<(Meaning, F64)> {
  match summary {
    :nothing_to_read => []
    :flag(number) | :mean(number) => [(:flag, number)]
    :shares(shares) => shares.map(each => (each.meaning, each.share))
    :set(set) => set.members.map((name, share) => (Meaning.member(name), share))
      + [(Meaning.rare_count(set.pool), set.rare_count), (Meaning.unseen_count, set.unseen_count)]
    :variant(variant) => variant.cases.map((name, case) => (Meaning.case(name), case.share))
      + [(Meaning.unseen, variant.unseen)]
  }
}

// Returns what the profile says of each column, or none where it has nothing to read. It has to say
// so in the columns' order, and only give 0 for what has no column.
pub fn readings(layout: Layout, vector: [F64]) -> List<F64?> {
  columns = layout.columns().map(column => {
    if column.meaning is :scaled(_) { Column { ..column, meaning: :flag } } else { column }
  })

  var found = List<F64?>()
  for (column, number) in entries(layout.profile(vector), []) {
    if columns.find(column) is some(at) {
      expect at >= found.size
      found.grow_to(at, none)
      found.push(number)
    } else {
      expect number == 0.0 and column.meaning is :missing | :rare_count(_)
    }
  }

  found.grow_to(columns.size, none)
  found
}

// A mean's error grows with its scale, as well as with the numbers that it's the mean of.
fn expect_near(found: F64?, expected: F64?, meaning: Meaning, size: F64) {
  expect (found is none) == (expected is none)
  (some(actual), some(wanted)) = (found, expected) else return
  reach = if meaning is :scaled(scale) { scale.center.abs() + scale.spread } else { 1.0 }
  expect actual.is_near(wanted, 1e-12 * (reach + size))
}

// A missing share is of the records that could have the field, and the rest are of those that do.
fn counts_toward(record: Record, column: Column) -> Bool {
  if column.meaning is :missing {
    holder(record, column.path) is not none
  } else {
    value_at(record, column.path) is not none
  }
}

test "the profile of an average gives the shares and means of just the records that have a field" (
  seed: u64,
) {
  var rng = random.new(seed)
  fields = draw_fields(edit rng, 3)
  layout = draw_layout(edit rng, fields)
  records = List.filled_by(1 + rng.below(30), _ => draw_record(edit rng, fields, true))
  found = readings(layout, average(records.map(record => layout.encode(record))))
  for at, column in layout.columns() {
    counted = records.filter(record => counts_toward(record, column))
    numbers = counted.map(record => match (column.meaning, value_at(record, column.path)) {
      (:scaled(scale), some(:number(number))) => clip(scale, number)
      else => layout.encode(record)[at]
    })

    mean: F64? = if numbers.is_empty() { none } else { numbers.sum() / F64(numbers.size) }
    expect_near(found[at], mean, column.meaning, numbers.sum(number => number.abs()))
  }
}

test "a 32-bit average has something to read in just the fields that some record has" (seed: u64) {
  var rng = random.new(seed)
  fields = draw_fields(edit rng, 3)
  layout = draw_layout(edit rng, fields)
  for _ in 0..10 {
    // Each record stands for up to 100,000 alike, so that some are rare, but above the cutoff.
    records = List.filled_by(1 + rng.below(6), _ => draw_record(edit rng, fields, true))
    copies =
      records.map(record => (layout.encode(record), F64(1 + rng.below(10.pow(rng.below(6))))))
    total = copies.sum(((_, count)) => count)
    center = narrowed(List.filled_by(layout.width(), at => {
      copies.sum(((vector, count)) => vector[at] * count) / total
    }))

    // A number that 32 bits can't hold is stored as the largest that they can.
    most = F64(F32.max_value())
    found = readings(layout, center.map(cell => cell.clamp(-most, most)))
    for at, column in layout.columns() {
      expect (found[at] is not none) == records.any(record => counts_toward(record, column))
    }
  }
}

pub fn is_alternative(meaning: Meaning) -> Bool {
  meaning is :zero | :bin(_) | :category(_) | :case(_) | :rare(_) | :unseen
}

// Returns the positions of the alternatives of the field at this path.
pub fn alternatives(columns: [Column], path: [Text]) -> List<Int> {
  List
    .filled_by(columns.size, at => at)
    .filter(at => columns[at].path == path and is_alternative(columns[at].meaning))
}

data Plain { columns: List<Column>, vector: List<F64> }

// Returns the share of all the records that have the case which this field is in, unless that's too
// small.
fn Plain.in_case(self, path: [Text]) -> F64? {
  if path.size == 1 { return 1.0 }
  variant = path[..path.size - 2]
  case = @columns.find(Column { path: variant, meaning: :case(path[path.size - 2]) })
    else panic("no such case")
  share = (try @with_field(variant)) * (try @reading(case))
  if share < 1e-6 { none } else { share }
}

// Returns the share of all the records that have this field, unless that's too small.
fn Plain.with_field(self, path: [Text]) -> F64? {
  missing = @columns.find(Column { path, meaning: :missing }) else return @in_case(path)
  share = (try @in_case(path)) * (1.0 - try @reading(missing))
  if share < 1e-6 { none } else { share }
}

fn Plain.reading(self, at: Int) -> F64? {
  Column { path, meaning } = @columns[at]
  if meaning is :missing { return (@vector[at] / (try @in_case(path))).clamp(0.0, 1.0) }

  cell = @vector[at] / (try @with_field(path))
  match meaning {
    :flag | :member(_) => cell.clamp(0.0, 1.0)
    :scaled(scale) => cell * scale.spread + scale.center
    :rare_count(pool) => cell.clamp(0.0, F64(pool.value.size))
    :unseen_count => max(cell, 0.0)
    else => {
      rivals = alternatives(@columns, path)
      total = rivals.sum(rival => max(@vector[rival], 0.0))
      if total > 0.0 { return max(@vector[at], 0.0) / total }
      largest = rivals.first_where(one => rivals.all(other => @vector[one] >= @vector[other]))
      if largest == at { 1.0 } else { 0.0 }
    }
  }
}

test "any vector's profile follows a plain reading of the rules" (seed: u64) {
  var rng = random.new(seed)
  layout = draw_layout(edit rng, draw_fields(edit rng, 2))
  plain = Plain { columns: layout.columns(), vector: draw_vector(edit rng, layout.width()) }
  for at, found in readings(layout, plain.vector) {
    expected = plain.reading(at)
    expect_near(found, expected, plain.columns[at].meaning, (expected else 0.0).abs())
  }
}
