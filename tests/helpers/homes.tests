// Small layouts that several files of tests share, and vectors that a model might give.
import vectorize { Case, Field, Layout, Record }
import ./one_field { learn_numbers }

pub fn home(area: F64?, lift: Bool, town: Str, tags: [Text]) -> Record {
  Record.new()
    .number("area", area)
    .flag("lift", lift)
    .category("town", town)
    .set("tags", tags)
    .variant("heat", "stove")
}

pub fn with_gas(record: Record, kw: F64) -> Record {
  record.variant("heat", "gas", Record.new().number("kw", kw).flag("smart", true))
}

pub fn homes() -> List<Record> {
  [
    with_gas(home(40.0, true, "Ayr", ["park", "pool"]), 10.0),
    with_gas(home(120.0, false, "Ayr", ["park"]), 30.0),
    home(none, false, "Ely", ["gym"]),
    home(110.0, true, "Rye", ["park"]),
  ]
}

// Its columns are area, area:missing, lift, town=Ayr, town:rare, town:unseen, tags has park,
// tags:rare_count, tags:unseen_count, heat=gas, heat=stove, heat:unseen, heat.gas.kw and
// heat.gas.smart.
pub fn home_layout() -> Layout {
  gas = Case { name: "gas", fields: [Field.number("kw", :min_max, places: 0), Field.flag("smart")] }
  fields = [
    Field.number("area", :min_max, places: 1).optional(),
    Field.flag("lift"),
    Field.category("town", min_count: 2),
    Field.set("tags", min_count: 2),
    Field.variant("heat", [gas, Case { name: "stove" }]),
  ]

  Layout.learn(fields, homes())
}

pub const average_home: List<F64> = [
  0.46875, 0.25, 0.5, 0.5, 0.5, 0.0, 0.75, 0.5, 0.0, 0.5, 0.5, 0.0, 0.25, 0.5,
]

pub const noisy_home: List<F64> = [
  0.3, -0.2, 1.3, -0.1, 0.6, 0.2, 0.4, 2.7, -0.3, 0.1, 0.9, 0.0, 0.05, 0.1,
]

// Returns the noisy home with the cells of some columns replaced.
pub fn noisy_with(changes: [(Str, F64)]) -> List<F64> {
  var vector = copy noisy_home
  for (name, cell) in changes {
    vector[home_layout().names().find(name) else panic("no such column")] = cell
  }

  vector
}

// Its columns are area and area:missing, and its range is from 40 to 120.
pub fn area_layout(clipped: Bool = true) -> Layout {
  field = Field.number("area", :min_max, 1, clipped).optional()
  Layout.learn(
    [field],
    [some(40.0), some(120.0), some(110.0), none].map(area => Record.new().number("area", area)),
  )
}

// Its columns are zero, below, [1,5), [5,8), [8,10], above and missing.
pub fn age_layout() -> Layout {
  learn_numbers(Field.binned("age", 3).optional(), List.filled_by(10, index => F64(index + 1)))
}
