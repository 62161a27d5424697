// What a counter did between two polls.

must not panic

import ./value { Value }

// A counter's cell is the first of these that applies.
pub type Change =
  | restarted      // The later uptime is below the earlier, or is shorter than the span.
  | unread         // This cell, or a marker in its row, is unread in either poll.
  | missing        // This cell is missing in either poll.
  | replaced       // A marker in its row differs between the polls.
  | not_a_counter  // The values aren't both 32-bit counters or both 64-bit counters.
  | reset          // A 64-bit counter fell, or the increase exceeds the allowance.
  | ambiguous      // It's 32-bit, and one more wrap would also fit the allowance.
  | increase(u64)

// A span in milliseconds that a 32-bit uptime can cover. Any longer one counts as a restart.
pub type Span = Int where 0 <= it <= 10 * 0xffff_ffff

const wrap = 1 << 32

// Compares two readings of one counter, which can gain at most `ceiling` a second.
pub fn measure(before: Value, after: Value, ceiling: u64, span: Span) -> Change {
  match (before, after) {
    (:counter32(first), :counter32(second)) => {
      gain = u64(second -% first)  // One that fell has wrapped.
      if not fits_allowance(gain, ceiling, span) { return :reset }
      if fits_allowance(gain + wrap, ceiling, span) { :ambiguous } else { :increase(gain) }
    }
    (:counter64(first), :counter64(second)) => {
      if second < first or not fits_allowance(second - first, ceiling, span) { return :reset }
      :increase(second - first)
    }
    else => :not_a_counter
  }
}

// Both sides are in thousandths, so that nothing is rounded.
fn fits_allowance(gain: u64, ceiling: u64, span: Span) -> Bool {
  i128(gain) * 1000 <= i128(ceiling) * span
}

// Writes a reason as its name, and an increase as its rate per second, rounded down to three
// decimals. Returns none for an increase over an interval of 0, which no comparison has.
export fn format_change(change: Change, interval_ms: u64) -> Text? {
  match change {
    :restarted => "restarted"
    :unread => "unread"
    :missing => "missing"
    :replaced => "replaced"
    :not_a_counter => "not_a_counter"
    :reset => "reset"
    :ambiguous => "ambiguous"
    :increase(gain) => {
      if interval_ms == 0 { return none }
      thousandths = i128(gain) * 1_000_000 / i128(interval_ms)
      "{thousandths / 1000}.{Int(thousandths % 1000).zero_pad(3)}"
    }
  }
}
