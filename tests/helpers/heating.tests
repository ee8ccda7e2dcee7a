// Records whose only field is a variant, and a small layout for them.
import vectorize { Case, Field, Layout, Record, Scaling }

pub fn heat(case: Str?, fields: Record = Record.new()) -> Record {
  Record.new().variant("heat", case, fields)
}

pub fn gas(kw: F64?) -> Record { heat("gas", Record.new().number("kw", kw)) }

// Its columns are heat=gas, heat:unseen, heat.gas.kw, heat.gas.kw:missing and heat:missing.
pub fn boiler_layout(scaling: Scaling = :unscaled) -> Layout {
  case = Case { name: "gas", fields: [Field.number("kw", scaling, places: 0).optional()] }
  Layout.learn([Field.variant("heat", [case]).optional()], [gas(10.0), gas(30.0)])
}
