// Chooses a codec for each field, from the values that the training records have for it.
import ./bins { Bins }
import ./codecs { Codec, Group, Slot }
import ./errors { Error }
import ./fields { Case, Field, Kind }
import ./numbers { Number }
import ./places { Places }
import ./records { Record, Value }
import ./scales { Range, Scale }
import ./variants { Branch }
import ./vocabulary { Vocabulary }
import ./specs/layouts

// `index` says which training record this came from, for the sake of errors.
data Row { index: Int, record: read Record }
data Sample { index: Int, value: read Value }

pub fn learn(fields: [Field], records: [Record]) -> Group {
  claim if succeeds { layouts.is_group_for(result, fields, records) }

  var rows = List<Row>()
  for index, record in records { rows.push(Row { index, record }) }
  learn_group(fields, rows)
}

fn learn_group(fields: [Field], rows: [Row]) -> Group {
  claim if succeeds { layouts.is_group_for(result, fields, records_in(rows)) }

  refuse_duplicates(fields.map(field => field.name))
  group =
    Group.of(fields.map(field => learn_slot(field, rows) catch e { fail e.under(field.name) }))
  for row in rows {
    group.refuse_unknown_fields(row.record) catch e { fail e.in_record(row.index) }
  }

  group
}

fn refuse_duplicates(names: [Text]) {
  var seen = Set<Text>()
  for name in names {
    if not seen.add(name) { fail Error { reason: :duplicate_name, path: [name] } }
  }
}

fn learn_slot(field: Field, rows: [Row]) -> Slot {
  claim if succeeds { layouts.is_slot_for(result, field, records_in(rows)) }

  var samples = List<Sample>()
  for at, row in rows {
    invariant identical(values_in(samples), layouts.values_of(records_in(rows)[..at], field.name))

    if row.record.values.get(field.name) is some(value) {
      samples.push(Sample { index: row.index, value })
    } else if not field.is_optional {
      fail Error { reason: :missing, record: row.index }
    }
  }

  Slot { name: field.name, is_optional: field.is_optional, codec: learn_codec(field.kind, samples) }
}

fn learn_codec(kind: Kind, samples: [Sample]) -> Codec {
  claim if succeeds { layouts.is_codec_for(result, kind, values_in(samples)) }

  match kind {
    :flag => {
      each_value(samples, value => { _ = value.as_flag() })
      :flag
    }
    :number(scaling, places, is_clipped) => {
      found = numbers_in(samples, places)
      range = if is_clipped { Range.spanning(found) } else { none }
      :number(Number { scale: Scale { ..Scale.learn(scaling, found), range }, places })
    }
    :binned(count) => :binned(Bins.learn(count, numbers_in(samples, none)))
    :category(min_count) => :category(Vocabulary.learn(count_categories(samples), min_count))
    :set(min_count) => :set(Vocabulary.learn(count_members(samples), min_count))
    :variant(cases) => :variant(learn_branches(cases, samples))
  }
}

fn learn_branches(cases: [Case], samples: [Sample]) -> List<Branch> {
  claim if succeeds { layouts.are_branches_for(result, cases, values_in(samples)) }

  refuse_duplicates(cases.map(case => case.name))
  var rows = Map.of(cases, case => (case.name, List<Row>()))
  for at, sample in samples {
    invariant every case in cases {
      rows.get(case.name) is some(found)
        and identical(records_in(found), layouts.records_of(values_in(samples)[..at], case.name))
    }

    (name, record) = sample.value.as_case() catch e { fail e.in_record(sample.index) }

    // Encoding would call this case unseen, which it wouldn't be.
    edit own_rows = rows.get(name)
      else fail Error { reason: :unknown_case, path: [name], record: sample.index }
    own_rows.push(Row { index: sample.index, record })
  }

  prove every case in cases {
    identical(records_in(rows[case.name]), layouts.records_of(values_in(samples), case.name))
  }

  var branches = List<Branch>()
  for at, case in cases {
    invariant layouts.are_branches_for(branches, cases[..at], values_in(samples))

    group = learn_group(case.fields, rows[case.name]) catch e { fail e.under(case.name) }
    prove layouts.is_group_for(
      group,
      case.fields,
      layouts.records_of(values_in(samples), case.name),
    )
    branches.push(Branch { name: case.name, group })
  }

  branches
}

fn numbers_in(samples: [Sample], places: Places?) -> List<F64> {
  claim if succeeds {
    every number in layouts.numbers_of(values_in(samples)) { result.has(number) }
  }

  claim if succeeds {
    every number in result {
      number.is_finite() and layouts.numbers_of(values_in(samples)).has(number)
    }
  }

  var found = List<F64>()
  each_value(samples, value => found.push(numbers.checked(value, places)))
  found
}

fn count_categories(samples: [Sample]) -> Map<Text, Int> {
  claim if succeeds {
    every name: Text {
      is_tally(result.get(name), layouts.categories_named(values_in(samples), name))
    }
  }

  var counts = Map<Text, Int>()
  each_value(samples, value => counts.increment(value.as_category()))
  counts
}

fn count_members(samples: [Sample]) -> Map<Text, Int> {
  claim if succeeds {
    every name: Text {
      is_tally(result.get(name), layouts.sets_with(values_in(samples), name))
    }
  }

  var counts = Map<Text, Int>()
  for at, sample in samples {
    members = sample.value.as_set() catch e { fail e.in_record(sample.index) }
    for member in members {
      invariant every name: Text {
        is_tally(
          counts.get(name),
          layouts.sets_with(values_in(samples[..at]), name)
            + if members.has(name) and not _rest.has(name) { 1 } else { 0 },
        )
      }

      counts.increment(member)
    }
  }

  counts
}

// If `visit` refuses a value, the error says which training record that was in.
fn each_value(samples: [Sample], visit: fn(Value) fails Error) {
  for sample in samples {
    visit(sample.value) catch e { fail e.in_record(sample.index) }
  }
}

spec fn records_in(rows: [Row]) -> [Record] { rows.map(row => row.record) }

spec fn values_in(samples: [Sample]) -> [Value] { samples.map(sample => sample.value) }

// A name that nothing had gets no entry, or else it would be pooled with a count of 0.
spec fn is_tally(entry: Int?, count: Int) -> Bool {
  if entry is some(tally) { tally == count and count > 0 } else { count == 0 }
}
