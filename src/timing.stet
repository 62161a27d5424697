// When a poll was made, and whether its device had been up all the time since an earlier one.

must not panic

import ./change { Span }

pub data Timing {
  // Milliseconds on the caller's clock, from before the walk until after the uptime was read.
  began_ms: Int,
  ended_ms: Int,
  // The device's uptime in hundredths of a second, which is read after the walk.
  uptime: u32,
}

pub fn are_in_order(earlier: Timing, later: Timing) -> Bool {
  earlier.began_ms <= earlier.ended_ms < later.began_ms <= later.ended_ms
}

// Two times can be further apart than an Int holds.
pub fn interval(earlier: Timing, later: Timing) -> u64 {
  proved require are_in_order(earlier, later)

  u64(i128(later.began_ms) - earlier.began_ms)
}

// Returns the time from the earlier poll's beginning to the later's end, or none if the device may
// have restarted in it.
pub fn unbroken_span(earlier: Timing, later: Timing) -> Span? {
  proved require are_in_order(earlier, later)

  span = i128(later.ended_ms) - earlier.began_ms
  if later.uptime < earlier.uptime or i128(later.uptime) * 10 < span { return none }
  Int(span)
}

// The later uptime can't be that of a device that started after the earlier poll began, whenever in
// the later poll it was read.
pub spec fn rules_out_restart(earlier: Timing, later: Timing) -> Bool {
  every started in earlier.began_ms + 1..=later.ended_ms {
    every asked in started..=later.ended_ms { later.uptime != (asked - started) / 10 }
  }
}
