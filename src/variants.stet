// A variant's columns: one for each case, one for unseen cases, and then each case's own fields.
// The fields of the cases that a value isn't are all zeros.
import ./codecs { Group }
import ./columns { Column }
import ./decoded { Decoded }
import ./indicators { hot_position, require_zeros }
import ./records { Record }

pub data Branch { name: Text, group: Group }

pub type Branches = List<Branch>
  where Set.of(it.map(branch => branch.name)).size == it.size, "can't have a case twice"

pub fn width(branches: [Branch]) -> i128 {
  branches.size + 1 + branches.sum(branch => i128(branch.group.width))
}

pub fn columns_of(branches: [Branch], path: [Text]) -> List<Column> {
  claim result.size == width(branches)

  branches.map(branch => Column { path, meaning: :case(branch.name) })
    + [Column { path, meaning: :unseen }]
    + branches.flat_map(branch => branch.group.columns(path + [branch.name]))
}

pub fn encode(branches: [Branch], case: Str, fields: Record, edit cells: [F64]) {
  chosen = branches.find_where(branch => branch.name == case) else branches.size
  cells[chosen] = 1.0
  if branches.get(chosen) is some(branch) {
    start = branches.size + 1 + branches[..chosen].sum(earlier => earlier.group.width)
    branch.group.encode(fields, edit cells[start..start + branch.group.width]) catch e {
      fail e.under(branch.name)
    }
  }
}

pub fn decode(branches: [Branch], cells: [F64]) -> Decoded {
  require cells.size == width(branches)

  chosen = hot_position(cells[..branches.size + 1])
  var decoded = Decoded.unseen, start = branches.size + 1
  for index, branch in branches {
    own_cells = cells[start..start + branch.group.width]
    if index == chosen {
      decoded =
        :case(branch.name, branch.group.decode(own_cells) catch e { fail e.under(branch.name) })
    } else {
      require_zeros(own_cells)
    }

    start += branch.group.width
  }

  decoded
}
