// Chooses a codec for each field, from the values that the training records have for it.
import ./bins { Bins }
import ./codecs { Codec, Group, Slot }
import ./errors { Error }
import ./fields { Case, Field, Kind }
import ./numbers { Number, Places }
import ./records { Record, Value }
import ./scales { Scale }
import ./variants { Branch }
import ./vocabulary { Vocabulary }

// `index` says which training record this came from, for the sake of errors.
data Row { index: Int, record: read Record }
data Sample { index: Int, value: read Value }

pub fn learn(fields: [Field], records: [Record]) -> Group {
  var rows = List<Row>()
  for index, record in records { rows.push(Row { index, record }) }
  learn_group(fields, rows)
}

fn learn_group(fields: [Field], rows: [Row]) -> Group {
  refuse_duplicates(fields.map(field => field.name))
  group =
    Group.of(fields.map(field => learn_slot(field, rows) catch e { fail e.under(field.name) }))
  for row in rows {
    group.refuse_unknown_fields(row.record) catch e { fail e.in_record(row.index) }
  }

  group
}

fn refuse_duplicates(names: [Text]) {
  var seen = Set<Text>()
  for name in names {
    if not seen.add(name) { fail Error { reason: :duplicate_name, path: [name] } }
  }
}

fn learn_slot(field: Field, rows: [Row]) -> Slot {
  var samples = List<Sample>()
  for row in rows {
    if row.record.values.get(field.name) is some(value) {
      samples.push(Sample { index: row.index, value })
    } else if not field.is_optional {
      fail Error { reason: :missing, record: row.index }
    }
  }

  Slot { name: field.name, is_optional: field.is_optional, codec: learn_codec(field.kind, samples) }
}

fn learn_codec(kind: Kind, samples: [Sample]) -> Codec {
  claim if succeeds and kind is :category(min_count) {
    result is :category(names)
      and every name: Text { is_placed(names, name, samples_of(samples, name), min_count) }
  }

  claim if succeeds and kind is :set(min_count) {
    result is :set(names)
      and every name: Text { is_placed(names, name, sets_with(samples, name), min_count) }
  }

  match kind {
    :flag => {
      each_value(samples, value => { _ = value.as_flag() })
      :flag
    }
    :number(scaling, places) => {
      :number(Number { scale: Scale.learn(scaling, numbers_in(samples, places)), places })
    }
    :binned(count) => :binned(Bins.learn(count, numbers_in(samples, none)))
    :category(min_count) => :category(Vocabulary.learn(count_categories(samples), min_count))
    :set(min_count) => :set(Vocabulary.learn(count_members(samples), min_count))
    :variant(cases) => :variant(learn_branches(cases, samples))
  }
}

fn learn_branches(cases: [Case], samples: [Sample]) -> List<Branch> {
  refuse_duplicates(cases.map(case => case.name))
  var rows = Map.of(cases, case => (case.name, List<Row>()))
  for sample in samples {
    (name, record) = sample.value.as_case() catch e { fail e.in_record(sample.index) }

    // Encoding would call this case unseen, which it wouldn't be.
    edit own_rows = rows.get(name)
      else fail Error { reason: :unknown_case, path: [name], record: sample.index }
    own_rows.push(Row { index: sample.index, record })
  }

  cases.map(case => Branch {
    name: case.name,
    group: learn_group(case.fields, rows[case.name]) catch e { fail e.under(case.name) },
  })
}

fn numbers_in(samples: [Sample], places: Places?) -> List<F64> {
  var found = List<F64>()
  each_value(samples, value => found.push(numbers.checked(value, places)))
  found
}

fn count_categories(samples: [Sample]) -> Map<Text, Int> {
  claim if succeeds {
    every name: Text { is_tally(result.get(name), samples_of(samples, name)) }
  }

  var counts = Map<Text, Int>()
  each_value(samples, value => counts.increment(value.as_category()))
  counts
}

fn count_members(samples: [Sample]) -> Map<Text, Int> {
  claim if succeeds {
    every name: Text { is_tally(result.get(name), sets_with(samples, name)) }
  }

  var counts = Map<Text, Int>()
  for at, sample in samples {
    members = sample.value.as_set() catch e { fail e.in_record(sample.index) }
    for member in members {
      invariant every name: Text {
        is_tally(
          counts.get(name),
          sets_with(samples[..at], name)
            + if members.has(name) and not _rest.has(name) { 1 } else { 0 },
        )
      }

      counts.increment(member)
    }
  }

  counts
}

// If `visit` refuses a value, the error says which training record that was in.
fn each_value(samples: [Sample], visit: fn(Value) fails Error) {
  for sample in samples {
    visit(sample.value) catch e { fail e.in_record(sample.index) }
  }
}

spec fn samples_of(samples: [Sample], category: Str) -> Int {
  samples.count(sample => sample.value is :category(name) and name == category)
}

spec fn sets_with(samples: [Sample], member: Str) -> Int {
  samples.count(sample => sample.value is :set(members) and members.has(member))
}

spec fn is_placed(names: Vocabulary, name: Str, count: Int, min_count: Int) -> Bool {
  names.rare.value.has(name) == (0 < count < min_count)
    and names.common.has(name) == (count >= min_count)
}

// A name that nothing had gets no entry, or else it would be pooled with a count of 0.
spec fn is_tally(entry: Int?, count: Int) -> Bool {
  if entry is some(tally) { tally == count and count > 0 } else { count == 0 }
}
