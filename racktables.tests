import ./src/failure { Offender }
import ./src/helpers { Response, end_of_view_at, number_at, present }
import ./src/key { KeyField }
import ./src/oid { Oid }
import ./src/scan { Cell }
import ./tests/walks { exchange, start_walk }

// A layout whose key is one number. The cell in row 9 of its column 2 is 1.3.2.9.
fn numbered(columns: [u32]) -> Layout {
  Layout { key: [:number], columns: columns.map(column => [1, 3, column]) }
}

fn sends(id: i32, operation: Operation, oids: [Oid], version: Version = :v2c) -> Step {
  :send(request.encode_request(Request { version, community: "public".bytes, id, operation, oids }))
}

fn bulk(max_repetitions: i32) -> Operation { :get_bulk(Bulk { non_repeaters: 0, max_repetitions }) }

fn Walk.cells(self) -> List<List<Cell>> { @table().rows.map(row => row.cells) }

fn one_at(column: u32, row: u32) -> List<u8> { number_at([1, 3, column, row], 1) }

fn ones_at(cells: [[u32; 2]]) -> List<List<u8>> { cells.map(cell => one_at(cell[0], cell[1])) }

fn Walk.indexes(self) -> List<List<u32>> { @table().rows.map(row => row.index) }

// ---- Starting a walk ----

test "a walk that couldn't work isn't started" {
  layout = numbered([1, 2])
  expect start_walk(layout, each(0, -1)) fails :bad_batch_size
  expect start_walk(Layout { ..layout, key: [] }, 1) fails :no_key
  expect start_walk(Layout { ..layout, columns: [] }, 1) fails :no_columns
  expect start_walk(Layout { ..layout, columns: [[1, 3], [1]] }, 1) fails :bad_column(1)
  expect start_walk(Layout { ..layout, key: [:number, :implied_string] }, 1) succeeds
  expect start_walk(
    Layout { ..layout, key: [each(:implied_string, :implied_oid), :number] },
    1,
  ) fails :implied_not_last(0)
}

fn setup_message(key: List<KeyField>, columns: List<Oid>) -> Text {
  _ = start_walk(Layout { key, columns }, 0) catch error { return error.message() }
  panic("the walk was started")
}

test "a walk that's wrong in several ways is refused for the first" {
  misplaced: List<KeyField> = [:implied_string, :number]
  expect setup_message([], []) == "the layout has no key fields"
  expect setup_message(misplaced, []) == "the layout has no columns"
  expect setup_message(misplaced, [[1, 3], [1, 40]]) == "key field 0 is implied, but isn't the last"
  expect setup_message([:number], [[1, 3], [1, 40]]) == "column 1 isn't a valid identifier"
  expect setup_message([:number], [[1, 3]]) == "the batch size has to be at least 1"
}

// ---- Reading values ----

test "each column resumes where its own values stopped" {
  var walk = start_walk(numbered([1, 2]), 2)
  expect walk.next_request(1) == sends(1, bulk(2), [[1, 3, 1], [1, 3, 2]])

  // The batch is cut short in its second round.
  first = [number_at([1, 3, 1, 9], 1), number_at([1, 3, 2, 10], 2), number_at([1, 3, 1, 10], 3)]
  expect walk.receive(Response { id: 1, bindings: first }.bytes()) == :accepted
  expect walk.next_request(2) == sends(2, bulk(2), [[1, 3, 1, 10], [1, 3, 2, 10]])

  // The first column runs on into the second, whose value mustn't be taken for its own.
  second = [number_at([1, 3, 2, 10], 2), number_at([1, 3, 2, 11], 4)]
  expect walk.receive(Response { id: 2, bindings: second }.bytes()) == :accepted
  expect walk.next_request(3) == sends(3, bulk(2), [[1, 3, 2, 11]])
  expect not walk.table().is_complete

  expect walk.receive(Response { id: 3, bindings: [end_of_view_at([1, 3, 2, 11])] }.bytes())
    == :accepted
  expect walk.next_request(4) == :complete
  expect walk.table().is_complete
  expect walk.cells() == [[present(1), :missing], [present(3), present(2)], [:missing, present(4)]]
}

test "version 1 and a batch of one ask with get-next" {
  layout = numbered([1, 2])
  var old_device = start_walk(layout, 50, :v1), cautious = start_walk(layout, 1)
  expect old_device.next_request(1) == sends(1, :get_next, layout.columns, :v1)
  expect cautious.next_request(1) == sends(1, :get_next, layout.columns)
}

test "a value with the tag of an end of view doesn't cut its column short" {
  var walk = start_walk(numbered([1]), 5)
  exchange(edit walk, Response { id: 1, bindings: [helpers.binding([1, 3, 1, 1], [0x82, 1, 5])] })
  expect walk.next_request(2) == sends(2, bulk(5), [[1, 3, 1, 1]])
  expect walk.cells() is [[:present(:unreadable(_))]]
}

// ---- Order, and the end of a column ----

test "a reply that fails to advance ends the walk for good" {
  var walk = start_walk(numbered([1, 2]), 5)
  exchange(edit walk, Response { id: 1, bindings: [number_at([1, 3, 1, 10], 1)] })

  stuck: Oid = each([1, 3, 1, 10], [1, 3, 1, 9], [1, 2])
  exchange(edit walk, Response {
    id: 2,
    bindings: [number_at(stuck, 2), number_at([1, 3, 2, 10], 3)],
  })

  expect walk.next_request(3) == :failed(:not_advancing(Offender { column: 0, oid: stuck }))

  expect walk.receive(Response { id: 3, bindings: [number_at([1, 3, 1, 11], 4)] }.bytes())
    == :unexpected
  expect walk.cells() == [[present(1), :unread]] and not walk.table().is_complete
}

test "a batch can't go back into a column that has ended" {
  var walk = start_walk(numbered([1, 2]), 5)
  beyond = number_at([1, 3, 5], 1)
  exchange(edit walk, Response { id: 1, bindings: [beyond, beyond, number_at([1, 3, 1, 1], 2)] })
  expect walk.next_request(2) == :failed(:not_advancing(Offender { column: 0, oid: [1, 3, 1, 1] }))
  expect not walk.table().is_complete
}

test "disorder beyond a column that has ended doesn't fail the longer columns" {
  var walk = start_walk(numbered([2, 8]), 4)
  bindings = ones_at([[2, 1], [8, 1], [2, 2], [9, 2], [2, 3], [9, 1], [2, 4], [9, 3]])
  exchange(edit walk, Response { id: 1, bindings })
  expect walk.next_request(2) == sends(2, bulk(4), [[1, 3, 2, 4]])

  exchange(edit walk, Response { id: 2, bindings: ones_at([[2, 5], [3, 1], [3, 2], [3, 3]]) })
  expect walk.next_request(3) == :complete and walk.table().is_complete
  expect walk.indexes() == [[1], [2], [3], [4], [5]]
  expect walk.cells()[0] == [present(1), present(1)]
  for cells in walk.cells()[1..] { expect cells == [present(1), :missing] }
}

test "once a column has ended, what lies beyond it is ignored, and so is an end of view" {
  end = end_of_view_at([1, 3, 2, 1])
  rest: List<List<u8>> = each(
    ones_at([[20, 1], [20, 1], [3, 1]]),
    [end, one_at(3, 1)],
    [one_at(3, 2), end, one_at(3, 1)],
    [one_at(3, 1), helpers.binding([1, 3, 3], [0x81, 0]), end],
  )

  var walk = start_walk(numbered([2]), 4)
  exchange(edit walk, Response { id: 1, bindings: [one_at(2, 1)] + rest })
  expect walk.next_request(2) == :complete and walk.table().is_complete
  expect walk.indexes() == [[1]]
}

test "once a column has ended, an identifier in it or before it still fails to advance" {
  end = end_of_view_at([1, 3, 2, 1])
  ending: List<List<u8>> =
    each([one_at(3, 1)], [end], ones_at([[3, 2], [3, 1]]), [end, one_at(3, 1)])
  oid: Oid =
    each([1, 3, 2, 2], [1, 3, 1, 9], [1, 3, 2, 1], [1, 3, 2, 4294967295], [1, 3, 2], [1, 3])

  var walk = start_walk(numbered([2]), 4)
  exchange(edit walk, Response { id: 1, bindings: [one_at(2, 1)] + ending + [number_at(oid, 1)] })
  expect walk.next_request(2) == :failed(:not_advancing(Offender { column: 0, oid }))
  expect walk.indexes() == [[1]] and not walk.table().is_complete
}

test "what an ended column ignores fills no cell in another" {
  var walk = start_walk(numbered([2, 8]), 4)
  bindings = ones_at([[3, 1], [8, 1], [8, 7], [8, 2], [8, 3]])
  exchange(edit walk, Response { id: 1, bindings })
  expect walk.indexes() == [[1], [2]]
  expect walk.next_request(2) == sends(2, bulk(4), [[1, 3, 8, 2]])
}

// ---- Errors ----

test "a reply with no values, or a get-next's with too few or too many, ends the walk" {
  (batch_size, count): (i32, Size) = each((5, 0), (1, 0), (1, 1), (1, 3))
  var walk = start_walk(numbered([1, 2]), batch_size)
  exchange(edit walk, Response { id: 1, bindings: List.filled(count, number_at([1, 3, 9], 1)) })
  expect walk.next_request(2) == :failed(:wrong_count(count))
}

test "an error names the layout's column, and keeps the values before it in the reply" {
  var walk = start_walk(numbered([0, 1, 2]), 5)
  exchange(edit walk, Response { id: 1, bindings: [end_of_view_at([1, 3, 0])] })

  // The first column has ended, so the request's second column is the layout's third.
  (oid, failure): (Oid, WalkError) = each(
    ([1, 3, 2, 1, 1], :bad_key(Offender { column: 2, oid: [1, 3, 2, 1, 1] })),
    ([1, 3, 2], :not_advancing(Offender { column: 2, oid: [1, 3, 2] })),
  )

  bindings = [number_at([1, 3, 1, 1], 1), number_at(oid, 2), number_at([1, 3, 1, 2], 3)]
  exchange(edit walk, Response { id: 2, bindings })
  expect walk.next_request(3) == :failed(failure)
  expect walk.cells() == [[:missing, present(1), :unread]]
}

test "a refusal ends the walk, and names the layout's column" {
  var walk = start_walk(numbered([1, 2]), 5)
  exchange(edit walk, Response { id: 1, bindings: [number_at([1, 3, 2, 1], 1)] })

  (index, column): (i32, Size?) = each((1, some(1)), (0, none), (2, none), (-1, none))
  exchange(edit walk, Response { id: 2, status: 5, index, bindings: [number_at([1, 3, 2, 1], 1)] })
  expect walk.next_request(3) == :failed(:refused(Refusal { status: 5, column }))
  expect walk.cells() == []
}

test "any other error status ends the walk, and neither ends a column nor fills a cell" {
  (version, batch_size): (Version, i32) = each((:v1, 1), (:v2c, 1), (:v2c, 5))
  status: i32 = each(-2147483648, -2, -1, 3, 4, 5, 6, 13, 16, 18, 19, 256, 257, 258)
  var walk = start_walk(numbered([1, 2]), batch_size, version)
  first = Response {
    version: i32(version.number),
    id: 1,
    bindings: [number_at([1, 3, 1, 1], 1), number_at([1, 3, 2, 2], 2)],
  }

  exchange(edit walk, first)

  // With a status of 0, these values would be accepted.
  later = [number_at([1, 3, 1, 3], 3), number_at([1, 3, 2, 3], 4)]
  exchange(edit walk, Response { ..first, id: 2, status, index: 1, bindings: later })
  expect walk.next_request(3) == :failed(:refused(Refusal { status, column: 0 }))
  expect walk.cells() == [[present(1), :missing], [:unread, present(2)]]
  expect not walk.table().is_complete
}

test "after a get-next in either version, no-such-name ends just the column that it blames" {
  layout = numbered([1, 2])
  version = each(Version.all)
  var walk = start_walk(layout, 1, version)
  echo = layout.columns.map(column => number_at(column, 0))
  exchange(edit walk, Response {
    version: i32(version.number),
    id: 1,
    status: 2,
    index: 2,
    bindings: echo,
  })

  expect walk.next_request(2) == sends(2, :get_next, [[1, 3, 1]], version)
  expect walk.cells() == []
}

test "no-such-name is an error if it blames no column, or answers a batch" {
  (batch_size, index, column): (i32, i32, Size?) = each((1, 0, none), (1, 3, none), (5, 1, some(0)))
  var walk = start_walk(numbered([1, 2]), batch_size)
  exchange(edit walk, Response { id: 1, status: 2, index })
  expect walk.next_request(2) == :failed(:refused(Refusal { status: 2, column }))
}

// ---- Stray packets and ids ----

test "early, foreign, damaged, repeated and late packets change nothing" {
  var walk = start_walk(numbered([1, 2]), 5)
  good = Response { id: 1, bindings: [number_at([1, 3, 1, 1], 7)] }
  expect walk.receive(good.bytes()) == :unexpected

  _ = walk.next_request(1)
  expect walk.receive(Response { ..good, id: 2 }.bytes()) == :unexpected
  expect walk.receive(Response { ..good, version: 0 }.bytes()) == :unexpected
  expect walk.receive(Response { ..good, community: "other" }.bytes()) == :unexpected
  expect walk.receive(good.bytes()[..20]) == :undecodable(:damaged)
  expect walk.cells() == []

  expect walk.receive(good.bytes()) == :accepted
  expect walk.receive(good.bytes()) == :unexpected
  _ = walk.next_request(2)
  expect walk.receive(good.bytes()) == :unexpected
  expect walk.next_request(2) == sends(2, bulk(5), [[1, 3, 1, 1], [1, 3, 2]])
}

test "a repeated reply doesn't end another column when its id is given again" {
  var walk = start_walk(numbered([3, 2]), 1, :v1)
  exchange(edit walk, Response { version: 0, id: 7, bindings: [one_at(3, 1), one_at(2, 1)] })
  ending = Response { version: 0, id: 8, status: 2, index: 1 }
  exchange(edit walk, ending)

  expect walk.next_request(8) == :used_id
  expect walk.receive(ending.bytes()) == :unexpected
  expect walk.next_request(7) == :used_id

  exchange(edit walk, Response { version: 0, id: 9, bindings: [one_at(2, 2)] })
  exchange(edit walk, Response { version: 0, id: 10, bindings: [one_at(3, 1)] })
  expect walk.next_request(7) == :complete
  expect walk.cells() == [[present(1), present(1)], [:missing, present(1)]]
}

test "a reply spends the ids that got no answer too, and a refused id changes nothing" {
  var walk = start_walk(numbered([2]), 1)
  for id in [5, 5, 6] {
    expect walk.next_request(i32(id)) == sends(i32(id), :get_next, [[1, 3, 2]])
  }

  expect walk.receive(Response { id: 5, bindings: [one_at(2, 1)] }.bytes()) == :unexpected
  expect walk.receive(Response { id: 6, bindings: [one_at(2, 1)] }.bytes()) == :accepted
  expect walk.next_request(5) == :used_id
  expect walk.next_request(4) == sends(4, :get_next, [[1, 3, 2, 1]])
  expect walk.next_request(6) == :used_id
  expect walk.receive(Response { id: 4, bindings: [one_at(2, 2)] }.bytes()) == :accepted
  expect walk.indexes() == [[1], [2]]
}

test "a walk that has failed says so, even for a spent id" {
  var walk = start_walk(numbered([2]), 4)
  exchange(edit walk, Response { id: 1 })
  expect walk.next_request(1) == :failed(:wrong_count(0))
}

// ---- "Too big" ----

test "a reply that would be too big shrinks the batch, then the columns, and then fails" {
  layout = numbered([1, 2])
  var walk = start_walk(layout, 5)
  exchange(edit walk, Response { id: 1, status: 1 })
  expect walk.next_request(2) == sends(2, bulk(2), layout.columns)
  exchange(edit walk, Response { id: 2, status: 1 })
  expect walk.next_request(3) == sends(3, :get_next, layout.columns)
  exchange(edit walk, Response { id: 3, status: 1 })
  expect walk.next_request(4) == sends(4, :get_next, [[1, 3, 1]])

  // The column that was left out gets its turn.
  exchange(edit walk, Response { id: 4, bindings: [number_at([1, 3, 2, 1], 1)] })
  expect walk.next_request(5) == sends(5, :get_next, [[1, 3, 2]])
  exchange(edit walk, Response { id: 5, status: 1 })
  expect walk.next_request(6) == :failed(:too_big)
}

test "the columns in a request are halved, and not cut straight to one" {
  layout = numbered([1, 2, 3, 4, 5])
  var walk = start_walk(layout, 1)
  for count in [5, 2, 1] {
    id = i32(count)
    expect walk.next_request(id) == sends(id, :get_next, layout.columns[..count])
    exchange(edit walk, Response { id, status: 1 })
  }

  expect walk.next_request(3) == :failed(:too_big)
}

test "a reply of too-big spends its id" {
  var walk = start_walk(numbered([2]), 4)
  exchange(edit walk, Response { id: 1, status: 1 })
  expect walk.next_request(1) == :used_id
  expect walk.next_request(2) == sends(2, bulk(2), [[1, 3, 2]])
}

test "too-big and asking for less share their steps, but only too-big fails the walk" {
  layout = numbered([1])
  var walk = start_walk(layout, 8)
  exchange(edit walk, Response { id: 1, status: 1 })
  expect walk.next_request(2) == sends(2, bulk(4), layout.columns)
  expect walk.ask_for_less()
  expect walk.next_request(3) == sends(3, bulk(2), layout.columns)
  expect walk.receive(Response { id: 3, status: 1 }.bytes()) == :accepted
  expect walk.next_request(4) == sends(4, :get_next, layout.columns)

  expect not walk.ask_for_less()
  expect walk.next_request(5) == sends(5, :get_next, layout.columns)
  expect walk.receive(Response { id: 5, status: 1 }.bytes()) == :accepted
  expect walk.next_request(6) == :failed(:too_big)
  expect not walk.ask_for_less()
  expect walk.next_request(7) == :failed(:too_big)
}

// ---- Asking for less ----

test "asking for less halves the batch, then the columns, and then changes nothing" {
  layout = numbered([1, 2, 3])
  var walk = start_walk(layout, 20)
  expect walk.next_request(0) == sends(0, bulk(20), layout.columns)

  smaller: List<(Operation, Size)> = [
    (bulk(10), 3),
    (bulk(5), 3),
    (bulk(2), 3),
    (:get_next, 3),
    (:get_next, 1),
  ]
  for at, (operation, count) in smaller {
    id = i32(at + 1)
    expect walk.ask_for_less()
    expect walk.next_request(id) == sends(id, operation, layout.columns[..count])
  }

  expect not walk.ask_for_less()
  expect walk.next_request(6) == sends(6, :get_next, [[1, 3, 1]])
}

test "in version 1, asking for less halves the columns at once" {
  layout = numbered([1, 2, 3, 4, 5])
  var walk = start_walk(layout, 20, :v1)
  expect walk.next_request(1) == sends(1, :get_next, layout.columns, :v1)
  expect walk.ask_for_less()
  expect walk.next_request(2) == sends(2, :get_next, layout.columns[..2], :v1)
  expect walk.ask_for_less()
  expect walk.next_request(3) == sends(3, :get_next, layout.columns[..1], :v1)
  expect not walk.ask_for_less()
}

test "asking for less keeps the table, and the walk goes on from there at the smaller size" {
  var walk = start_walk(numbered([1, 2]), 4)
  bindings = ones_at([[1, 1], [2, 1], [1, 2], [2, 2], [1, 3], [2, 3], [1, 4], [2, 4]])
  exchange(edit walk, Response { id: 1, bindings })
  expect walk.next_request(2) is :send(_)

  full: List<Cell> = [present(1), present(1)]
  before = walk.table()
  expect walk.ask_for_less()
  expect walk.table() == before and not before.is_complete
  expect walk.indexes() == [[1], [2], [3], [4]] and walk.cells() == List.filled(4, full)

  expect walk.next_request(3) == sends(3, bulk(2), [[1, 3, 1, 4], [1, 3, 2, 4]])
  third = Response { id: 3, bindings: ones_at([[1, 5], [2, 6], [1, 6], [2, 7]]) }
  expect walk.receive(third.bytes()) == :accepted

  expect walk.next_request(4) == sends(4, bulk(2), [[1, 3, 1, 6], [1, 3, 2, 7]])
  end = end_of_view_at([1, 3, 2, 7])
  fourth = Response { id: 4, bindings: [one_at(1, 7), end, one_at(2, 1), end] }
  expect walk.receive(fourth.bytes()) == :accepted

  expect walk.table().is_complete and walk.indexes() == [[1], [2], [3], [4], [5], [6], [7]]
  expect walk.cells() == [full, full, full, full, [present(1), :missing], full, full]
}

test "a walk can ask for less before its first request, but not once it's complete" {
  var walk = start_walk(numbered([1]), 20)
  expect walk.ask_for_less()
  expect walk.next_request(1) == sends(1, bulk(10), [[1, 3, 1]])
  bindings = [one_at(1, 1), end_of_view_at([1, 3, 1, 1])]
  expect walk.receive(Response { id: 1, bindings }.bytes()) == :accepted

  expect not walk.ask_for_less()
  expect walk.next_request(2) == :complete
  expect walk.table().is_complete and walk.indexes() == [[1]]
}

test "a walk that has failed can't ask for less, however large its request was" {
  var walk = start_walk(numbered([1, 2]), 20)
  exchange(edit walk, Response { id: 1 })
  expect not walk.ask_for_less()
  expect walk.next_request(2) == :failed(:wrong_count(0))
}

test "asking for less doesn't count the columns that have ended" {
  var walk = start_walk(numbered([1, 2, 3, 4]), 1, :v1)
  exchange(edit walk, Response {
    version: 0,
    id: 1,
    bindings: ones_at([[3, 1], [3, 1], [3, 1], [4, 1]]),
  })

  expect walk.next_request(2) == sends(2, :get_next, [[1, 3, 3, 1], [1, 3, 4, 1]], :v1)
  expect walk.ask_for_less()
  expect walk.next_request(3) == sends(3, :get_next, [[1, 3, 3, 1]], :v1)
  expect not walk.ask_for_less()
}

test "a late reply to the larger request is never taken for the smaller one's" {
  var walk = start_walk(numbered([1, 2]), 1)
  expect walk.next_request(1) is :send(_)
  expect walk.next_request(2) is :send(_)
  expect walk.ask_for_less()

  // As the answer to a request for one column, its two values would fail the walk.
  late = Response { id: 2, bindings: ones_at([[1, 1], [2, 1]]) }.bytes()
  expect walk.receive(late) == :unexpected
  expect walk.next_request(each(1, 2)) == :used_id
  expect walk.next_request(3) == sends(3, :get_next, [[1, 3, 1]])
  expect walk.receive(late) == :unexpected
  expect walk.cells() == []
}

test "when there's nothing smaller, the reply is still awaited and its id can be sent again" {
  var walk = start_walk(numbered([1]), 1)
  first = walk.next_request(1)
  expect not walk.ask_for_less()
  if each(false, true) { expect walk.next_request(1) == first }
  expect walk.receive(Response { id: 1, bindings: [one_at(1, 1)] }.bytes()) == :accepted
  expect walk.indexes() == [[1]]
}
