// Works out a record that a snapped vector stands for, and what a record's own vector snaps to.
import vectorize { Decoded, DecodedRecord, Field, Kind, Layout, Record, Value }
import ../helpers/paths { value_at }
import ./scaling { clip, plain_cell }

// No drawn field, case or training record has a name that starts with this.
const stranger = "stranger"

// Returns one of the records that a decoded one could have come from.
pub fn example_record(decoded: DecodedRecord, fields: [Field]) -> Record {
  var record = Record.new()
  for field in fields {
    if example_value(decoded.values[field.name], field.kind) is some(value) {
      record.values[field.name] = value
    }
  }

  record
}

fn example_value(decoded: Decoded, kind: Kind) -> Value? {
  match decoded {
    :missing => none
    :exact(value) => value
    :unseen => if kind is :variant(_) { :case(stranger, Record.new()) } else { :category(stranger) }
    :one_of(pool) => :category(pool.keys()[0])
    :partial_set(set) => {
      unseen = List.filled_by(set.unseen_count, index => "{stranger} {index}")
      :set(Set.of(set.known.keys() + set.candidates.keys()[..set.rare_count] + unseen))
    }
    :within(interval) => {
      low = match interval.low {
        :unbounded => -F64.max_value()
        :open(end) | :closed(end) => end
      }

      nearby = if kind is :number(_, some(places), _) {
        [low, low + 10.0.powi(-places)].map(number => number.round_to(places))
      } else {
        [low, low.nextafter(F64.infinity())]
      }

      :number(
        nearby.first_where(number => number != 0.0 and interval.has(number))
          else panic("no number has this cell")
      )
    }
    :case(name, inside) => {
      :variant(cases) = kind else panic("not a variant")
      case = cases.first_where(each => each.name == name) else panic("no such case")
      :case(name, example_record(inside, case.fields))
    }
  }
}

// Returns the record's vector, with the cell of each clipped number worked out from its end.
pub fn as_clipped(layout: Layout, record: Record) -> List<F64> {
  var vector = layout.encode(record)
  for at, column in layout.columns() {
    if column.meaning is :scaled(scale) and value_at(record, column.path) is some(:number(number)) {
      vector[at] = plain_cell(scale, clip(scale, number + 0.0))  // The sum makes -0.0 zero.
    }
  }

  vector
}
