import ./helpers { found }

const end = Binding { oid: [1, 3], answer: :end_of_view }

fn after(bindings: [Binding]) -> Scan {
  var scan = Scan.new([1, 3, 1])
  for binding in bindings {
    if not scan.is_advanced_by(binding) { panic("the sample doesn't advance") }
    scan.advance(binding)
  }

  scan
}

test "a cell is only missing once the device has passed over it" {
  scan = after([found([1, 3, 1, 2], 20), found([1, 3, 1, 10], 100)])
  expect scan.cell([2]) == :present(:integer(20))
  expect scan.cell([10]) == :present(:integer(100))
  expect scan.cell([9]) == :missing
  expect scan.cell([10, 0]) == :unread
  expect scan.cell([11]) == :unread
  expect not scan.is_finished()
}

test "a column ends where the device leaves it" {
  scan = after([found([1, 3, 1, 2], 20), each(found([1, 3, 10, 5], 1), end)])
  expect scan.is_finished()
  expect scan.cell([5]) == :missing
  expect scan.values.size == 1
}

test "an answer with no value leaves a gap" {
  scan = after([Binding { oid: [1, 3, 1, 2], answer: each(:no_such_object, :no_such_instance) }])
  expect scan.cell([2]) == :missing and not scan.is_finished()
}

test "only a later identifier advances" {
  scan = after([found([1, 3, 1, 10], 1)])
  expect not scan.is_advanced_by(found(each([1, 3, 1, 10], [1, 3, 1, 9], [1, 3, 1], []), 1))
  expect scan.is_advanced_by(found([1, 3, 1, 10, 0], 1))
  expect not after([]).is_advanced_by(found([1, 3, 1], 1))
}

test "nothing but another end advances after the end of the view" {
  expect after([end]).is_advanced_by(end)
  expect not after([end]).is_advanced_by(found([1, 3, 1, 1], 1))
}
