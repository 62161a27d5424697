// Compares two polls of a table of names and bytes.

import ../racktables { Walk, compare_polls }
import ../src/change { Change, format_change }
import ../src/comparison { CompareError, Comparison, Role }
import ../src/helpers { Response }
import ../src/layout { Layout }
import ../src/timing { Timing }
import ../src/value { Value }
import ./polls { Line, value_at, walk_all }
import ./walks { exchange, start_walk }

const ports = Layout { key: [:number], columns: [[1, 3, 1], [1, 3, 2]] }
const largest = u64.max_value()

// Everything in a comparison but the two walks.
data Setup {
  earlier: Timing = Timing { began_ms: 0, ended_ms: 500, uptime: 100_000 },
  later: Timing = Timing { began_ms: 10_000, ended_ms: 10_500, uptime: 101_000 },
  roles: List<Role> = [:marker, :counter(1_000_000)],
}

fn compare(earlier: Walk, later: Walk, setup: Setup = Setup {}) -> Comparison {
  compare_polls(earlier, setup.earlier, later, setup.later, setup.roles)
}

fn named(name: Str) -> Value { :octets(name.bytes) }

fn eth(index: [u32], bytes: Value) -> Line { Line { index, values: [named("eth"), bytes] } }

// A complete walk of rows that each have a number and a 32-bit counter.
fn poll(rows: [[u32; 2]]) -> Walk {
  walk_all(ports, rows.map(row => eth([row[0]], :counter32(row[1]))))
}

fn changes(compared: Comparison) -> List<Change> {
  compared.rows.map(row => if row.cells[1] is :change(change) {
    change
  } else {
    panic("no change")
  })
}

fn texts(compared: Comparison) -> List<Text> {
  changes(compared).map(change => format_change(change, compared.interval_ms) else panic("no text"))
}

test "the later poll's rows are paired by key, and comparing changes neither poll" {
  earlier = poll([[1, 100], [2, 500], [9, 7], [10, 4294967290]])
  later = poll([[1, 1100], [3, 40], [9, 7], [10, 5]])
  compared = compare(earlier, later)
  expect compared.is_complete and compared.interval_ms == 10_000
  expect compared.rows.map(row => row.key)
    == [[:number(1)], [:number(3)], [:number(9)], [:number(10)]]
  expect changes(compared) == [:increase(1000), :missing, :increase(0), :increase(11)]
  expect texts(compared) == ["100.000", "missing", "0.000", "1.100"]
  expect compare(earlier, later) == compared
}

test "a 64-bit counter keeps every digit" {
  setup = Setup { roles: [:marker, :counter(largest)] }
  earlier = walk_all(ports, [eth([1], :counter64(9007199254740992)), eth([2], :counter64(5))])
  later = walk_all(ports, [eth([1], :counter64(9007199254740993)), eth([2], :counter64(4))])
  expect changes(compare(earlier, later, setup)) == [:increase(1), :reset]
  expect texts(compare(earlier, later, setup)) == ["0.100", "reset"]

  brief = Setup {
    ..setup,
    earlier: Timing { ..setup.earlier, ended_ms: 0 },
    later: Timing { ..setup.later, began_ms: 7, ended_ms: 1000 },
  }

  empty = walk_all(ports, [eth([1], :counter64(0))])
  compared = compare(empty, walk_all(ports, [eth([1], :counter64(largest))]), brief)
  expect changes(compared) == [:increase(largest)]
  expect texts(compared) == ["2635249153387078802142.857"]
}

test "an increase has to fit the allowance, and one more wrap must not" {
  earlier = poll([[1, 0], [2, 0], [3, 3_000_000_000]])
  compared = compare(earlier, poll([[1, 10_500_000], [2, 10_500_001], [3, 1000]]))
  expect changes(compared) == [:increase(10_500_000), :reset, :reset]
  expect texts(compared)[0] == "1050000.000"

  fast = compare(earlier, poll([[1, 6], [2, 7]]), Setup { roles: [:marker, :counter(409_044_505)] })
  expect changes(fast) == [:ambiguous, :increase(7)]
  expect texts(fast) == ["ambiguous", "0.700"]
}

test "a restart comes before any other reason, and leaves the names" {
  (before, after, expected): (u32, u32, List<Text>) = each(
    (100_000, 99_999, ["restarted", "restarted"]),
    (10, 1049, ["restarted", "restarted"]),
    (10, 1050, ["5.000", "missing"]),
  )

  usual = Setup {}
  compared = compare(poll([[1, 0]]), poll([[1, 50], [2, 50]]), Setup {
    earlier: Timing { ..usual.earlier, uptime: before },
    later: Timing { ..usual.later, uptime: after },
  })

  expect texts(compared) == expected
  for row in compared.rows { expect row.cells[0] == :later(:present(named("eth"))) }
}

test "a marker that differs, or a value that isn't the same counter, gives no increase" {
  earlier = walk_all(ports, [
    Line { index: [1], values: [named("nas"), :counter32(0)] },
    Line { index: [2], values: [none, :counter32(0)] },
    Line { index: [3], values: [none, :counter32(0)] },
    eth([4], :counter32(0)),
    eth([5], :gauge32(0)),
  ])

  later = walk_all(ports, [
    Line { index: [1], values: [named("tv"), :counter32(50)] },
    Line { index: [2], values: [none, :counter32(50)] },
    Line { index: [3], values: [named("cam"), :counter32(50)] },
    eth([4], :counter64(50)),
    eth([5], :gauge32(50)),
  ])

  marked = compare(earlier, later)
  expect changes(marked) == [:replaced, :increase(50), :replaced, :not_a_counter, :not_a_counter]
  expect marked.rows[0].cells[0] == :later(:present(named("tv")))

  plain = compare(earlier, later, Setup { roles: [:plain, :counter(1_000_000)] })
  expect changes(plain)[..3] == [:increase(50), :increase(50), :increase(50)]
  expect plain.rows.map(row => row.cells[0]) == marked.rows.map(row => row.cells[0])
}

test "a row that the earlier walk lacks is missing if it was passed, and otherwise unread" {
  (rows, expected): (List<[u32; 2]>, List<Change>) = each(
    ([[1, 1], [3, 3]], [:increase(50), :missing, :increase(50), :unread]),
    ([[1, 2]], [:missing, :unread, :unread, :unread]),
  )

  bindings = rows.flat_map(row => [
    value_at([1, 3, 1, row[0]], named("eth")),
    value_at([1, 3, 2, row[1]], :counter32(0)),
  ])

  var earlier = start_walk(ports)
  exchange(edit earlier, Response { id: 1, bindings })

  compared = compare(earlier, poll([[1, 50], [2, 50], [3, 50], [4, 50]]))
  expect changes(compared) == expected and not compared.is_complete
}

test "rows pair only when their whole keys match" {
  layout = Layout { ..ports, key: [:number, :string] }
  earlier = walk_all(layout, [eth([1, 1, 'a'], :counter32(0)), eth([2, 1, 'b'], :counter32(0))])
  indexes: List<List<u32>> = [[1, 2, 'a', 'b'], [2, 1, 'a'], [2, 1, 'b']]
  compared = compare(earlier, walk_all(layout, indexes.map(index => eth(index, :counter32(50)))))
  expect changes(compared) == [:missing, :missing, :increase(50)]
  expect compared.rows[2].key == [:number(2), :string("b".bytes)]
}

test "polls that can't be compared are refused, each with its own error" {
  layout = Layout { ..ports, key: [:number, :string] }
  walk = walk_all(layout, [eth([2, 1, 'b'], :counter32(0))])
  for other in [
    Layout { ..layout, columns: layout.columns.reversed() },
    Layout { ..layout, columns: layout.columns[..1] },
    Layout { ..layout, key: [:number, :implied_string] },
    ports,
  ] {
    expect compare(walk, walk_all(other, [])) fails :different_layouts
  }

  expect compare(walk, walk, Setup { roles: [:marker] }) fails :wrong_role_count
  expect compare(walk, walk, Setup { roles: [:marker, :plain, :plain] }) fails :wrong_role_count
  expect compare(walk, walk, Setup { roles: [:marker, :counter(0)] }) fails :zero_ceiling(1)

  early = Timing { ..Setup {}.later, began_ms: 500 }
  expect compare(walk, walk, Setup { later: early }) fails :times_out_of_order
}

test "polls that are wrong in several ways are refused for the first" {
  walk = poll([])
  bad = Setup { later: Setup {}.earlier, roles: [:counter(0)] }
  expect compare(walk, walk_all(Layout { ..ports, key: [:mac] }, []), bad) fails :different_layouts
  expect compare(walk, walk, bad) fails :wrong_role_count
  expect compare(walk, walk, Setup { ..bad, roles: [:counter(0), :plain] }) fails :zero_ceiling(0)
}

fn message(error: CompareError) -> Text { error.message() }

test message {
  :different_layouts  => "the polls have different key fields or columns"
  :wrong_role_count   => "there has to be exactly one role for each column"
  :zero_ceiling(1)    => "column 1 has a ceiling of 0"
  :times_out_of_order => "each poll has to begin by its end, and the later after the earlier's end"
}
