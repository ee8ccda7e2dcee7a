// What was learned about each field, and how the fields' columns are put side by side.
import ./averages { Weight, earliest_largest, shares_of }
import ./bins { Bins }
import ./categories
import ./columns { Column, Meaning }
import ./decoded { Decoded, DecodedRecord }
import ./errors { Error }
import ./indicators { is_blank, is_on, require_zeros }
import ./numbers { Number }
import ./profiles { FieldProfile, Profile, Share, Summary }
import ./records { Record, Value }
import ./sets
import ./variants { Branches }
import ./vocabulary { Vocabulary }
import ./specs/holding
import ./specs/soundness
import ./specs/truth
import ./specs/vectors

// The fields of a record, in the order of their columns.
pub data Group { slots: List<Slot>, width: Size }
  where width == slots.sum(slot => slot.width()), "must be as wide as its fields",
    Set.of(slots.map(slot => slot.name)).size == slots.size, "can't have a field twice"

// An optional field has one more column after its codec's, which is 1 when the field is missing.
pub data Slot { name: Text, is_optional: Bool, codec: Codec }

pub type Codec =
  | flag
  | number(Number)
  | binned(Bins)
  | category(Vocabulary)
  | set(Vocabulary)
  | variant(Branches)

pub fn Group.of(take slots: List<Slot>) -> Group {
  width = Size(slots.sum(slot => slot.width()))
  Group { slots, width }
}

// An i128 can't overflow here, which lets a proof add widths up.
pub fn Slot.width(self) -> i128 {
  @codec.width() + if @is_optional { 1 } else { 0 }
}

pub fn Codec.width(self) -> i128 {
  match self {
    :flag | :number(_) => 1
    :binned(bins) => bins.width()
    :category(names) | :set(names) => vocabulary.width(names)
    :variant(branches) => variants.width(branches)
  }
}

pub fn Group.columns(self, path: [Text]) -> List<Column> {
  claim result.size == @width

  var all = List<Column>()
  for at, slot in @slots {
    invariant all.size == @slots[..at].sum(earlier => earlier.width())

    all.append(slot.columns(path + [slot.name]))
  }

  all
}

fn Slot.columns(self, path: [Text]) -> List<Column> {
  claim result.size == @width()

  var all = @codec.columns(path)
  if @is_optional { all.push(Column { path, meaning: :missing }) }
  all
}

fn Codec.columns(self, path: [Text]) -> List<Column> {
  claim result.size == @width()

  meanings: List<Meaning> = match self {
    :flag => [:flag]
    :number(number) => [:scaled(number.scale)]
    :binned(bins) => bins.meanings()
    :category(names) => categories.meanings(names)
    :set(names) => sets.meanings(names)
    :variant(branches) => return variants.columns_of(branches, path)
  }

  meanings.map(meaning => Column { path, meaning })
}

// Each `encode` is lent just its own columns, as zeros, so it can't move or touch another field's.
pub fn Group.encode(self, record: Record, edit cells: [F64]) {
  require cells.size == @width

  claim succeeds == vectors.fits(self, record)
  claim if succeeds and is_blank(old cells) { vectors.is_encoded(self, record, cells) }

  @refuse_unknown_fields(record)
  var start = 0
  for at, slot in @slots {
    invariant start == vectors.slot_start(self, at)
    invariant every done in @slots[..at] { vectors.fits_slot(done, record.values.get(done.name)) }
    invariant if is_blank(old cells) {
      is_blank(cells[start..]) and every done in 0..at {
        vectors.is_encoded_slot(
          @slots[done],
          record.values.get(@slots[done].name),
          vectors.slot_cells(self, done, cells),
        )
      }
    }

    end = start + Int(slot.width())
    spec before = cells
    prove end == vectors.slot_start(self, at + 1)
    slot.encode(record.values.get(slot.name), edit cells[start..end]) catch e {
      fail e.under(slot.name)
    }

    prove every done in 0..at {
      identical(vectors.slot_cells(self, done, cells), vectors.slot_cells(self, done, before))
    } by {
      vectors.slots_follow(self, done + 1, at)
    }

    prove identical(vectors.slot_cells(self, at, cells), cells[start..end])
    start = end
  }
}

// Otherwise an optional field whose name is misspelled would pass for a missing one.
pub fn Group.refuse_unknown_fields(self, record: Record) {
  claim succeeds == vectors.has_only_known_fields(self, record)

  prove @slots.all_distinct(slot => slot.name)
  proof pigeonhole(
    @slots.filter(slot => record.values.has(slot.name)),
    slot => slot.name,
    record.values.keys(),
  )
  if @slots.count(slot => record.values.has(slot.name)) == record.values.size { return }

  known = Set.of(@slots.map(slot => slot.name))
  for name, _ in record.values {
    if not known.has(name) { fail Error { reason: :unknown_field, path: [name] } }
  }
}

fn Slot.encode(self, value: read Value?, edit cells: [F64]) {
  require cells.size == @width()

  claim succeeds == vectors.fits_slot(self, value)
  claim if succeeds and is_blank(old cells) { vectors.is_encoded_slot(self, value, cells) }

  if value is some(present) {
    @codec.encode(present, edit cells[..Int(@codec.width())])
  } else if @is_optional {
    cells[cells.size - 1] = 1.0
  } else {
    fail Error { reason: :missing }
  }
}

fn Codec.encode(self, value: Value, edit cells: [F64]) {
  require cells.size == @width()

  claim succeeds == vectors.fits_codec(self, value)
  claim if succeeds and is_blank(old cells) { vectors.is_encoded_codec(self, value, cells) }

  match self {
    :flag => cells[0] = if value.as_flag() { 1.0 } else { 0.0 }
    :number(number) => cells[0] = number.encode(value)
    :binned(bins) => cells[bins.position_of(value.as_number())] = 1.0
    :category(names) => cells[vocabulary.position_of(names, value.as_category())] = 1.0
    :set(names) => sets.encode(names, value.as_set(), edit cells)
    :variant(branches) => {
      (case, fields) = value.as_case()
      variants.encode(branches, case, fields, edit cells)
    }
  }
}

pub fn Group.decode(self, cells: [F64]) -> DecodedRecord {
  require cells.size == @width

  claim every record: Record {
    if vectors.is_encoded(self, record, cells) { succeeds and truth.tells(self, result, record) }
  }

  claim if soundness.is_sound(self, cells) { succeeds }

  prove @slots.all_distinct(slot => slot.name)
  var values = Map<Text, Decoded>(), start = 0
  for at, slot in @slots {
    invariant start == vectors.slot_start(self, at) and values.size == at
    invariant every later in at..@slots.size { not values.has(@slots[later].name) }
    invariant every record: Record {
      if vectors.is_encoded(self, record, cells) {
        every done in 0..at {
          values.get(@slots[done].name) is some(entry)
            and truth.tells_field(@slots[done].codec, entry, record.values.get(@slots[done].name))
        }
      }
    }

    end = start + Int(slot.width())
    prove end == vectors.slot_start(self, at + 1)
    prove identical(vectors.slot_cells(self, at, cells), cells[start..end])
    prove every record: Record {
      if vectors.is_encoded(self, record, cells) {
        vectors.is_encoded_slot(slot, record.values.get(slot.name), cells[start..end])
      }
    }

    values[slot.name] = slot.decode(cells[start..end]) catch e { fail e.under(slot.name) }
    start = end
  }

  DecodedRecord { values }
}

fn Slot.decode(self, cells: [F64]) -> Decoded {
  require cells.size == @width()

  claim every value: Value? {
    if vectors.is_encoded_slot(self, value, cells) {
      succeeds and truth.tells_field(@codec, result, value)
    }
  }

  claim if soundness.is_sound_slot(self, cells) { succeeds }

  value_cells = cells[..Int(@codec.width())]
  if @is_optional and is_on(cells[cells.size - 1]) {
    require_zeros(value_cells)
    return :missing
  }

  @codec.decode(value_cells)
}

fn Codec.decode(self, cells: [F64]) -> Decoded {
  require cells.size == @width()

  claim every value: Value {
    if vectors.is_encoded_codec(self, value, cells) {
      succeeds and truth.tells_value(self, result, value)
    }
  }

  claim if soundness.is_sound_codec(self, cells) { succeeds }

  match self {
    :flag => :exact(:flag(is_on(cells[0])))
    :number(number) => number.decode(cells[0])
    :binned(bins) => bins.decode(cells)
    :category(names) => categories.decode(names, cells)
    :set(names) => sets.decode(names, cells)
    :variant(branches) => variants.decode(branches, cells)
  }
}

// The cells are finite, and were averaged over the records that `weight` stands for.
pub fn Group.profile(self, cells: [F64], weight: Weight) -> Profile {
  require cells.size == @width

  var fields = Map<Text, FieldProfile>(), start = 0
  for slot in @slots {
    end = start + Int(slot.width())
    fields[slot.name] = slot.profile(cells[start..end], weight) catch e { fail e.under(slot.name) }
    start = end
  }

  Profile { fields }
}

fn Slot.profile(self, cells: [F64], weight: Weight) -> FieldProfile {
  require cells.size == @width()

  missing = @missing_share(cells, weight)
  own = weight.times(1.0 - missing)
  if not own.is_readable() { return FieldProfile { missing, present: :nothing_to_read } }
  present = @codec.profile(cells[..Int(@codec.width())], own)
  FieldProfile { missing, present }
}

fn Slot.missing_share(self, cells: [F64], weight: Weight) -> F64 {
  require cells.size == @width()

  if @is_optional { weight.share(cells[cells.size - 1]) } else { 0.0 }
}

fn Codec.profile(self, cells: [F64], weight: Weight) -> Summary {
  require cells.size == @width()

  match self {
    :flag => :flag(weight.share(cells[0]))
    :number(number) => :mean(number.scale.mean(cells[0], weight))
    :binned(bins) => :shares(shares_with(bins.meanings(), cells))
    :category(names) => :shares(shares_with(categories.meanings(names), cells))
    :set(names) => :set(sets.profile(names, cells, weight))
    :variant(branches) => :variant(variants.profile(branches, cells, weight))
  }
}

fn shares_with(meanings: [Meaning], cells: [F64]) -> List<Share> {
  shares = shares_of(cells)
  List.filled_by(shares.size, at => Share { meaning: meanings[at], share: shares[at] })
}

// Each `snap` reads cells as `profile` does, and writes to columns that are zeros, as `encode`
// does. It doesn't go through a Profile, which could be refused for a field that the typical record
// lacks.
pub fn Group.snap(self, cells: [F64], weight: Weight, edit snapped: [F64]) {
  require cells.size == @width, snapped.size == @width

  claim if succeeds and is_blank(old snapped) {
    soundness.is_sound(self, snapped) and holding.is_held(self, snapped, snapped)
  }

  claim if weight.is_whole() and is_blank(old snapped) and soundness.is_sound(self, cells) {
    succeeds and holding.is_held(self, cells, snapped)
  }

  var start = 0
  for at, slot in @slots {
    invariant start == vectors.slot_start(self, at)
    invariant if weight.is_whole() and is_blank(old snapped) and soundness.is_sound(self, cells) {
      every done in 0..at {
        holding.is_held_slot(
          @slots[done],
          vectors.slot_cells(self, done, cells),
          vectors.slot_cells(self, done, snapped),
        )
      }
    }

    invariant if is_blank(old snapped) {
      is_blank(snapped[start..]) and every done in 0..at {
        own = vectors.slot_cells(self, done, snapped)
        soundness.is_sound_slot(@slots[done], own) and holding.is_held_slot(@slots[done], own, own)
      }
    }

    end = start + Int(slot.width())
    spec before = snapped
    prove end == vectors.slot_start(self, at + 1)
    slot.snap(cells[start..end], weight, edit snapped[start..end]) catch e {
      fail e.under(slot.name)
    }

    prove every done in 0..at {
      identical(vectors.slot_cells(self, done, snapped), vectors.slot_cells(self, done, before))
    } by {
      vectors.slots_follow(self, done + 1, at)
    }

    start = end
  }
}

fn Slot.snap(self, cells: [F64], weight: Weight, edit snapped: [F64]) {
  require cells.size == @width(), snapped.size == @width()

  claim if succeeds and is_blank(old snapped) {
    soundness.is_sound_slot(self, snapped) and holding.is_held_slot(self, snapped, snapped)
  }

  claim if weight.is_whole() and is_blank(old snapped) and soundness.is_sound_slot(self, cells) {
    succeeds and holding.is_held_slot(self, cells, snapped)
  }

  missing = @missing_share(cells, weight)
  end = Int(@codec.width())
  if missing > 0.5 {
    snapped[end] = 1.0
  } else {
    @codec.snap(cells[..end], weight.times(1.0 - missing), edit snapped[..end])
  }
}

fn Codec.snap(self, cells: [F64], weight: Weight, edit snapped: [F64]) {
  require cells.size == @width(), snapped.size == @width()

  claim if succeeds and is_blank(old snapped) {
    soundness.is_sound_codec(self, snapped) and holding.is_held_codec(self, snapped, snapped)
  }

  claim if weight.is_whole() and is_blank(old snapped) and soundness.is_sound_codec(self, cells) {
    succeeds and holding.is_held_codec(self, cells, snapped)
  }

  match self {
    :flag => snapped[0] = weight.majority(cells[0])
    :number(number) => snapped[0] = number.snap(cells[0], weight)
    :binned(bins) => snapped[bins.winner(cells)] = 1.0
    :category(_) => snapped[earliest_largest(shares_of(cells))] = 1.0
    :set(names) => sets.snap(names, cells, weight, edit snapped)
    :variant(branches) => variants.snap(branches, cells, weight, edit snapped)
  }
}
