const largest = u64.max_value()

test measure {
  :counter32(100), :counter32(1100), 1_000_000, 10_500           => :increase(1000)
  :counter32(7), :counter32(7), 1_000_000, 10_500                => :increase(0)
  :counter32(4294967290), :counter32(5), 1_000_000, 10_500       => :increase(11)
  :counter32(0), :counter32(10_500_000), 1_000_000, 10_500       => :increase(10_500_000)
  :counter32(0), :counter32(10_500_001), 1_000_000, 10_500       => :reset
  :counter32(3_000_000_000), :counter32(1000), 1_000_000, 10_500 => :reset
  :counter32(0), :counter32(6), 409_044_505, 10_500              => :ambiguous
  :counter32(0), :counter32(7), 409_044_505, 10_500              => :increase(7)
  :counter32(0), :counter32(0), largest, 42_949_672_950          => :ambiguous
  :counter64(5), :counter64(4), largest, 10_500                  => :reset
  :counter64(0), :counter64(largest), largest, 1000              => :increase(largest)
  :counter64(0), :counter64(largest), largest, 999               => :reset
  :counter64(0), :counter64(1), 1, 999                           => :reset
  :counter32(0), :counter64(50), 1_000_000, 10_500               => :not_a_counter
  :counter64(0), :counter32(50), 1_000_000, 10_500               => :not_a_counter
  :gauge32(0), :gauge32(50), 1_000_000, 10_500                   => :not_a_counter
  :null, :null, 1_000_000, 10_500                                => :not_a_counter
}

test format_change {
  :restarted, 1               => "restarted"
  :unread, 1                  => "unread"
  :missing, 1                 => "missing"
  :replaced, 1                => "replaced"
  :not_a_counter, 1           => "not_a_counter"
  :reset, 1                   => "reset"
  :ambiguous, 1               => "ambiguous"
  :increase(0), 10_000        => "0.000"
  :increase(11), 10_000       => "1.100"
  :increase(2), 3000          => "0.666"
  :increase(1), 1_000_000     => "0.001"
  :increase(1), 1_000_001     => "0.000"
  :increase(largest), 7       => "2635249153387078802142.857"
  :increase(largest), 1       => "18446744073709551615000.000"
  :increase(largest), largest => "1000.000"
  :increase(1), 0             => none
}

test "a printed rate is the largest that doesn't overstate the increase" (
  gain: u64,
  interval: u64,
) {
  if interval == 0 { return }
  text = format_change(:increase(gain), interval) else panic("no text")
  expect text.find('.') == text.size - 4

  thousandths = i128.parse(text.replace(".", ""))
  expect thousandths * interval <= i128(gain) * 1_000_000 < (thousandths + 1) * interval
}
