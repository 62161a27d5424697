fn at(began_ms: Int, ended_ms: Int, uptime: u32 = 0) -> Timing {
  Timing { began_ms, ended_ms, uptime }
}

test are_in_order {
  at(0, 0), at(1, 1)       => true
  at(-9, -5), at(-4, 3)    => true
  at(1, 0), at(2, 3)       => false
  at(0, 500), at(500, 600) => false
  at(0, 1), at(3, 2)       => false
  at(2, 3), at(0, 1)       => false
}

test unbroken_span {
  at(0, 500, 100_000), at(10_000, 10_500, 101_000) => 10_500
  at(0, 500, 100_000), at(10_000, 10_500, 100_000) => 10_500
  at(0, 500, 100_000), at(10_000, 10_500, 99_999)  => none
  at(0, 500, 10), at(10_000, 10_500, 1050)         => 10_500
  at(0, 500, 10), at(10_000, 10_500, 1049)         => none
  at(0, 500, 10), at(10_000, 10_501, 1050)         => none
  at(0, 0), at(1, 42_949_672_950, 4294967295)      => 42_949_672_950
  at(0, 0), at(1, 42_949_672_951, 4294967295)      => none
}

test "times can be as far apart as a clock allows" {
  first = at(Int.min_value(), Int.min_value())
  last = at(Int.max_value(), Int.max_value(), 4294967295)
  expect interval(first, last) == u64.max_value()
  expect unbroken_span(first, last) is none
}
