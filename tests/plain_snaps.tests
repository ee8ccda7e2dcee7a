// Checks snapped vectors against their profiles, and against records that encode as them.
import random
import vectorize {
  Column, Decoded, DecodedRecord, Error, Field, Kind, Layout, Record, Scaling, Value,
}
import ./helpers/draws { draw_fields, draw_layout, draw_record, draw_vector }
import ./helpers/paths { holder, places_at, value_at }
import ./helpers/vectors { average, narrowed }
import ./models/scaling { clip, plain_cell }
import ./plain_profiles { alternatives, readings }

// No drawn field, case or training record has a name that starts with this.
const stranger = "stranger"

// Returns one of the records that a decoded one could have come from.
fn example_record(decoded: DecodedRecord, fields: [Field]) -> Record {
  var record = Record.new()
  for field in fields {
    if example_value(decoded.values[field.name], field.kind) is some(value) {
      record.values[field.name] = value
    }
  }

  record
}

fn example_value(decoded: Decoded, kind: Kind) -> Value? {
  match decoded {
    :missing => none
    :exact(value) => value
    :unseen => if kind is :variant(_) { :case(stranger, Record.new()) } else { :category(stranger) }
    :one_of(pool) => :category(pool.keys()[0])
    :partial_set(set) => {
      unseen = List.filled_by(set.unseen_count, index => "{stranger} {index}")
      :set(Set.of(set.known.keys() + set.candidates.keys()[..set.rare_count] + unseen))
    }
    :within(interval) => {
      low = match interval.low {
        :unbounded => -F64.max_value()
        :open(end) | :closed(end) => end
      }

      nearby = if kind is :number(_, some(places), _) {
        [low, low + 10.0.powi(-places)].map(number => number.round_to(places))
      } else {
        [low, low.nextafter(F64.infinity())]
      }

      :number(
        nearby.first_where(number => number != 0.0 and interval.has(number))
          else panic("no number has this cell")
      )
    }
    :case(name, inside) => {
      :variant(cases) = kind else panic("not a variant")
      case = cases.first_where(each => each.name == name) else panic("no such case")
      :case(name, example_record(inside, case.fields))
    }
  }
}

test "a snapped vector is some record's, and that record follows the profile" (seed: u64) {
  var rng = random.new(seed)
  fields = draw_fields(edit rng, 2)
  layout = draw_layout(edit rng, fields)
  vector = draw_vector(edit rng, layout.width())

  snapped = layout.snap(vector)
  columns = layout.columns()

  // An unseen count can be too large to make up names for, so the record gets a hundred at most.
  var typical = copy snapped
  for at, column in columns {
    if column.meaning is :unseen_count { typical[at] = min(snapped[at], 100.0) }
  }

  record = example_record(layout.decode(typical), fields)
  expect layout.encode(record) == typical

  found = readings(layout, vector)
  for at, Column { path, meaning } in columns {
    value = value_at(record, path)
    if holder(record, path) is none or (value is none and meaning is not :missing) { continue }
    reading = found[at] else panic("the profile has nothing to read here")
    match meaning {
      :missing | :flag | :member(_) => expect (snapped[at] == 1.0) == (reading > 0.5)
      :rare_count(_) | :unseen_count => expect -0.5 <= snapped[at] - reading < 0.5
      :scaled(scale) => {
        some(:number(number)) = value else panic("not a number")
        half_unit = if places_at(fields, path) is some(places) {
          10.0.powi(-places) / 2.0
        } else {
          0.0
        }

        expect snapped[at] == plain_cell(scale, clip(scale, number))
        expect clip(scale, number).is_near(
          clip(scale, reading),
          half_unit + 1e-14 * (scale.center.abs() + reading.abs()) + 1e-300,
        )
      }
      else => {
        rivals = alternatives(columns, path)
        winner = rivals.first_where(
          one => rivals.all(other => (found[one] else 0.0) >= (found[other] else 0.0))
        )
        expect (snapped[at] == 1.0) == (winner == at)
      }
    }
  }
}

// Returns the record's vector, with the cell of each clipped number worked out from its end.
fn as_clipped(layout: Layout, record: Record) -> List<F64> {
  var vector = layout.encode(record)
  for at, column in layout.columns() {
    if column.meaning is :scaled(scale) and value_at(record, column.path) is some(:number(number)) {
      vector[at] = plain_cell(scale, clip(scale, number + 0.0))  // The sum makes -0.0 zero.
    }
  }

  vector
}

test "any record's own vector snaps to itself, but for a step outside a clipped range" (seed: u64) {
  var rng = random.new(seed)
  fields = draw_fields(edit rng, 3)
  layout = draw_layout(edit rng, fields)
  for _ in 0..8 {
    record = draw_record(edit rng, fields, true)
    expect layout.snap(layout.encode(record)).map(cell => cell.bits())
      == as_clipped(layout, record).map(cell => cell.bits())
  }
}

test "a cluster of one clipped number snaps to that number, even from 32-bit floats" (seed: u64) {
  var rng = random.new(seed)
  places = rng.below(3)
  start = [0, -30, rng.below(200) - 100][rng.below(3)]
  units = [start, start + 30] + List.filled_by(rng.below(4), _ => start + rng.below(30))
  records = units.map(count => Record.new().number("x", F64.from_decimal(count, -places)))
  field = Field.number("x", Scaling.all[rng.below(3)], places, clipped: true).optional()
  layout = Layout.learn([field], records)
  for record in records {
    own = layout.encode(record)
    count = 1 + rng.below(30)
    missing = List.filled(rng.below(count), layout.encode(Record.new()))
    center = average(List.filled(count, own) + missing)
    expect layout.snap(center) == own and layout.snap(narrowed(center)) == own
  }
}

fn can_overflow(column: Column) -> Bool { column.meaning is :scaled(_) | :unseen_count }

test "wild cells are read, unless a mean or an unseen count is too large" (seed: u64) {
  var rng = random.new(seed)
  layout = draw_layout(edit rng, draw_fields(edit rng, 2))
  columns = layout.columns()
  wild = [F64.max_value(), -F64.max_value(), 1e300, 1e18, 0.25, 0.0, 5e-324, -5e-324]
  var vector = List.filled_by(columns.size, _ => wild[rng.below(wild.size)])

  // Each refusal has to be cured by zeroing the mean or the count of the field that it names.
  loop {
    {
      snapped = layout.snap(vector)
      expect layout.decode(snapped) succeeds and layout.snap(snapped) == snapped
      found = readings(layout, vector)
      expect found.all(reading => (reading else 0.0).is_finite())
      return
    } catch Error { reason: :too_large, path, .. } {
      at = columns.find_where(column => column.path == path and can_overflow(column))
        else panic("nothing there is too large")
      expect vector[at].abs() >= 1e18
      vector[at] = 0.0
    }
  }
}
