// Compares generated polls, and checks each cell against a model that follows README.md's list of
// reasons and knows nothing of walks.

import ../racktables { Walk, compare_polls }
import ../src/change { Change }
import ../src/comparison { ComparedCell, ComparedRow, Role }
import ../src/helpers { Response, end_of_view_at }
import ../src/layout { Layout }
import ../src/scan { Cell }
import ../src/timing { Timing }
import ../src/value { Value }
import ./polls { value_at }
import ./walks { exchange, start_walk }

const three_columns = Layout { key: [:number], columns: [[1, 3, 0], [1, 3, 1], [1, 3, 2]] }
const row_numbers: [u32; 3] = [9, 10, 4294967295]

// With so few values, two markers are often the same, and two counters often have the same width.
type Sample = gap | zero | fifty | nearly_wrapped | wide_zero | wide_fifty | gauge

table value_of(sample: Sample) -> Value? {
  :gap            => none
  :zero           => :counter32(0)
  :fifty          => :counter32(50)
  :nearly_wrapped => :counter32(4294967290)
  :wide_zero      => :counter64(0)
  :wide_fifty     => :counter64(50)
  :gauge          => :gauge32(50)
}

// Over a span of 10 seconds, 50 just fits the first, and 2^32 + 4 just fits the last.
type Use = slow | brisk | fast | marker | plain

table role_of(use: Use) -> Role {
  :slow   => :counter(5)
  :brisk  => :counter(1000)
  :fast   => :counter(429_496_730)
  :marker => :marker
  :plain  => :plain
}

// A device's samples by column and row. Its one reply goes round the columns four times, to reach
// the end of each, but loses its last few bindings.
data Device { samples: [[Sample; 3]; 3], lost: Lost }

type Lost = Int where 0 <= it <= 12

fn up_to(count: Size) -> List<Int> { List.filled_by(count, at => at) }

// The rows that the reply gives in a column, with 3 for the column's end.
fn Device.given(self, column: Size) -> List<Int> {
  all = up_to(3).filter(row => @samples[column][row] is not :gap) + [3, 3, 3, 3]
  up_to(4).filter(round => 3 * round + column < 12 - @lost).map(round => all[round])
}

fn Device.walk(self) -> Walk {
  bindings = up_to(12 - @lost).map(at => {
    (column, row) = (at % 3, @given(at % 3)[at / 3])
    if row == 3 { return end_of_view_at(three_columns.columns[column]) }
    value = value_of(@samples[column][row]) else panic("a gap was given")
    value_at(three_columns.columns[column] + [row_numbers[row]], value)
  })

  var walk = start_walk(three_columns)
  if not bindings.is_empty() { exchange(edit walk, Response { id: 1, bindings }) }
  walk
}

fn Device.cell(self, column: Size, row: Size) -> Cell {
  if @given(column).all(given => given < row) { return :unread }
  if value_of(@samples[column][row]) is some(value) { :present(value) } else { :missing }
}

fn Device.is_complete(self) -> Bool { up_to(3).all(column => @given(column).has(3)) }

fn expected_change(pair: (Cell, Cell), markers: [(Cell, Cell)], allowance: Int) -> Change {
  if ([pair] + markers).any(((before, after)) => before is :unread or after is :unread) {
    return :unread
  }

  if pair.0 is :missing or pair.1 is :missing { return :missing }
  if markers.any(((before, after)) => before != after) { return :replaced }

  (difference, is_narrow) = match pair {
    (:present(:counter32(before)), :present(:counter32(after))) => (Int(after) - before, true)
    (:present(:counter64(before)), :present(:counter64(after))) => (Int(after) - Int(before), false)
    else => return :not_a_counter
  }

  increase = if is_narrow and difference < 0 { difference + 4294967296 } else { difference }
  if increase < 0 or increase > allowance { return :reset }
  if is_narrow and increase + 4294967296 <= allowance { return :ambiguous }
  :increase(u64(increase))
}

test "each cell is what the model gives, however far the walks got" (
  earlier: Device,
  later: Device,
  uses: [Use; 3],
) {
  uptime: u32 = each(1000, 999)
  roles = uses.map(use => role_of(use))

  var rows = List<ComparedRow>()
  for row, number in row_numbers {
    pairs = up_to(3).map(column => (earlier.cell(column, row), later.cell(column, row)))
    if not pairs.any(pair => pair.1 is :present(_)) { continue }

    markers = up_to(3).filter(at => roles[at] is :marker).map(at => pairs[at])
    cells: List<ComparedCell> = up_to(3).map(at => {
      :counter(ceiling) = roles[at] else return ComparedCell.later(pairs[at].1)
      if uptime < 1000 { return ComparedCell.change(:restarted) }
      ComparedCell.change(expected_change(pairs[at], markers, Int(ceiling) * 10))
    })

    rows.push(ComparedRow { index: [number], key: [:number(number)], cells })
  }

  compared = compare_polls(
    earlier.walk(),
    Timing { began_ms: -4000, ended_ms: 0, uptime: 0 },
    later.walk(),
    Timing { began_ms: 1, ended_ms: 6000, uptime },
    roles,
  )

  expect compared.rows == rows and compared.interval_ms == 4001
  expect compared.is_complete == (earlier.is_complete() and later.is_complete())
}
