// Makes polls for the tests of comparing, by giving replies to real walks.

import ../racktables { Walk }
import ../src/ber
import ../src/helpers { Response, binding, end_of_view_at }
import ../src/layout { Layout }
import ../src/value { Value }
import ./walks { exchange, start_walk }

pub fn value_at(name: List<u32>, value: Value) -> List<u8> {
  binding(name, match value {
    :integer(number) => ber.element(0x02, u64.wrap(number).be_bytes())
    :octets(bytes) => ber.element(0x04, bytes)
    :counter32(number) => ber.element(0x41, number.be_bytes())
    :gauge32(number) => ber.element(0x42, number.be_bytes())
    :counter64(number) => ber.element(0x46, number.be_bytes())
    else => panic("no test sends this type")
  })
}

// A row on a device, with a value or a gap for each column.
pub data Line { index: List<u32>, values: List<Value?> }

// Walks to the end of a table that has these rows, which are in order. Each reply is cut short
// after its first value, so the columns are read one after another.
pub fn walk_all(layout: Layout, lines: [Line]) -> Walk {
  var walk = start_walk(layout), bindings = List<List<u8>>()
  for at, column in layout.columns {
    for line in lines {
      if line.values[at] is some(value) { bindings.push(value_at(column + line.index, value)) }
    }

    bindings.push(end_of_view_at(column))
  }

  for id, one in bindings {
    exchange(edit walk, Response { id: i32(id), bindings: [one] })
  }

  expect walk.table().is_complete
  walk
}
