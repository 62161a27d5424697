import ./helpers { found, present }

fn two_columns() -> Grid { Grid.new([:number, :number], [[1, 3, 1], [1, 3, 2]]) }

test "values share a row only when their complete keys match" {
  var grid = two_columns()
  grid.add(0, found([1, 3, 1, 1, 9], 1))
  grid.add(0, found([1, 3, 1, 2, 10], 2))
  grid.add(1, found([1, 3, 2, 1, 10], 3))
  grid.add(1, found([1, 3, 2, 2, 10], 4))
  grid.add(1, found([1, 3, 2, 10, 1], 5))

  expect grid.rows() == [
    Row { index: [1, 9], key: [:number(1), :number(9)], cells: [present(1), :missing] },
    Row { index: [1, 10], key: [:number(1), :number(10)], cells: [:missing, present(3)] },
    Row { index: [2, 10], key: [:number(2), :number(10)], cells: [present(2), present(4)] },
    Row { index: [10, 1], key: [:number(10), :number(1)], cells: [:unread, present(5)] },
  ]
}

test "what follows a column makes no row" {
  var grid = two_columns()
  grid.add(0, found([1, 3, 2, 1, 1], 1))
  grid.add(1, found([1, 3, 20], 1))
  expect grid.rows() == []
}

test "a repeated identifier is an error, and the first value stays" {
  var grid = two_columns()
  grid.add(1, found([1, 3, 2, 1, 1], 1))
  expect grid.add(1, found([1, 3, 2, 1, 1], 2)) fails :not_advancing(Offender {
    column: 1,
    oid: [1, 3, 2, 1, 1],
  })

  expect grid.rows().map(row => row.cells) == [[:unread, present(1)]]
}

test "an index that doesn't fit the key is an error" {
  var grid = two_columns()
  expect grid.add(0, found([1, 3, 1, 1, 1, 1], 1)) fails :bad_key(Offender {
    column: 0,
    oid: [1, 3, 1, 1, 1, 1],
  })

  expect grid.rows() == []
}
