// What a counter did between two polls.

must not panic

import ./value { Value }

// A counter's cell is the first of these that applies.
pub type Change =
  | restarted      // The later uptime is below the earlier, or is shorter than the span.
  | unread         // This cell, or a marker in its row, is unread in either poll.
  | missing        // This cell is missing in either poll.
  | replaced       // A marker in its row differs between the polls.
  | not_a_counter  // The values aren't both 32-bit counters or both 64-bit counters.
  | reset          // A 64-bit counter fell, or the increase exceeds the allowance.
  | ambiguous      // It's 32-bit, and one more wrap would also fit the allowance.
  | increase(u64)

// A span in milliseconds that a 32-bit uptime can cover. Any longer one counts as a restart.
pub type Span = Int where 0 <= it <= 10 * 0xffff_ffff

const wrap = 1 << 32

// Compares two readings of one counter, which can gain at most `ceiling` a second.
pub fn measure(before: Value, after: Value, ceiling: u64, span: Span) -> Change {
  claim result.is_measure_of(before, after, ceiling, span)
  claim if result is :increase(amount) { is_only_gain(amount, before, after, ceiling, span) }

  match (before, after) {
    (:counter32(first), :counter32(second)) => {
      gain = u64(second -% first)  // One that fell has wrapped.
      if not fits_allowance(gain, ceiling, span) { return :reset }
      if fits_allowance(gain + wrap, ceiling, span) { :ambiguous } else { :increase(gain) }
    }
    (:counter64(first), :counter64(second)) => {
      if second < first or not fits_allowance(second - first, ceiling, span) { return :reset }
      :increase(second - first)
    }
    else => :not_a_counter
  }
}

// Both sides are in thousandths, so that nothing is rounded.
fn fits_allowance(gain: u64, ceiling: u64, span: Span) -> Bool {
  i128(gain) * 1000 <= i128(ceiling) * span
}

// Writes a reason as its name, and an increase as its rate per second, rounded down to three
// decimals. Returns none for an increase over an interval of 0, which no comparison has.
export fn format_change(change: Change, interval_ms: u64) -> Text? {
  match change {
    :restarted => "restarted"
    :unread => "unread"
    :missing => "missing"
    :replaced => "replaced"
    :not_a_counter => "not_a_counter"
    :reset => "reset"
    :ambiguous => "ambiguous"
    :increase(gain) => {
      if interval_ms == 0 { return none }
      thousandths = i128(gain) * 1_000_000 / i128(interval_ms)
      "{thousandths / 1000}.{Int(thousandths % 1000).zero_pad(3)}"
    }
  }
}

// The last four of the rules for a counter's cell, which are about its two values.
pub spec fn Change.is_measure_of(
  self,
  before: Value,
  after: Value,
  ceiling: Int,
  span: Int,
) -> Bool {
  allowance_in_thousandths = ceiling * span

  if before is :counter32(first) and after is :counter32(second) {
    increase = if second < first { second - first + (1 << 32) } else { second - first }
    if 1000 * increase > allowance_in_thousandths { return self is :reset }
    if 1000 * (increase + (1 << 32)) <= allowance_in_thousandths { return self is :ambiguous }
    self is :increase(amount) and amount == increase
  } else if before is :counter64(first) and after is :counter64(second) {
    if second < first or 1000 * (second - first) > allowance_in_thousandths {
      return self is :reset
    }

    self is :increase(amount) and amount == second - first
  } else {
    self is :not_a_counter
  }
}

// A counter could have gained this amount between the two readings, and no other.
pub spec fn is_only_gain(
  amount: Int,
  before: Value,
  after: Value,
  ceiling: Int,
  span: Int,
) -> Bool {
  could_gain(amount, before, after, ceiling, span) and every gain: Int {
    if could_gain(gain, before, after, ceiling, span) { gain == amount }
  }
}

// What a real counter does, if it keeps to its ceiling, isn't cleared and doesn't pass 64 bits.
spec fn could_gain(gain: Int, before: Value, after: Value, ceiling: Int, span: Int) -> Bool {
  0 <= 1000 * gain <= ceiling * span and match (before, after) {
    (:counter32(first), :counter32(second)) => second == (first + gain) % (1 << 32)
    (:counter64(first), :counter64(second)) => second == first + gain
    else => false
  }
}
