"""Checks that the built rackpoll gives no rates across time that its own clock missed."""
import random
import unittest

from devices import Changing, Refusing, Watched, with_changes
from fake_rack import BYTES_IN, UPTIME, Agent
from fake_time import Timed, pause
from output import CLOCKS_DISAGREE, rates_in
from packets import GENERAL_ERROR, counter64, is_get, time_ticks
from running import poll, poll_timed
from switches import DAY, HOUR, ONE_PORT, ONE_PORT_RATES, STEADY_RATE, steady_ports

NO_RATES = (1, "", CLOCKS_DISAGREE)


def up_for(ticks):
    return {**ONE_PORT, UPTIME: time_ticks(ticks)}


def going_from(earlier, later):
    return Changing(Agent(up_for(earlier)), Agent(up_for(later)))


class Jumping(Timed):
    """A steady switch that gives these two uptimes, and whose later poll comes `missed_ms` later than
    rackpoll's clock says. Its four replies take these times."""

    def __init__(self, uptimes, missed_ms=0, delays=(0, 0, 0, 0)):
        self.uptimes, self.missed_ms, self.delays, self.polls = uptimes, missed_ms, iter(delays), 0

    def replies_at(self, ms, packet):
        agent = Agent(steady_ports(1, ms + self.polls * self.missed_ms, self.uptimes[self.polls]))
        self.polls += is_get(packet)
        return [pause(next(self.delays)), *agent.replies(packet)]


class Clocks(unittest.TestCase):
    def test_a_missed_hour_makes_no_spike(self):
        device = with_changes(ONE_PORT, {UPTIME: time_ticks(DAY + HOUR), (*BYTES_IN, 1): counter64(3600 * 10**6)})
        self.assertEqual(poll(device, "traffic 1"), NO_RATES)

    def test_a_missed_hour_hides_no_restart(self):
        self.assertEqual(poll(going_from(6_000, 180_000), "traffic 1"), NO_RATES)

    def test_there_is_then_no_warning_about_timeouts(self):
        later = Watched(up_for(DAY + HOUR), lambda batches: len(batches) == 1)
        self.assertEqual(poll(Changing(Agent(ONE_PORT), later), "traffic 1"), NO_RATES)

    def test_the_clocks_are_compared_even_after_a_walk_that_failed(self):
        device = Changing(Agent(ONE_PORT), Refusing(up_for(DAY + HOUR), GENERAL_ERROR))
        refusal = "the device refused the request, with error status 5\n"
        self.assertEqual(poll(device, "traffic 1"), (1, "", refusal + CLOCKS_DISAGREE))

    def test_a_gain_that_fits_gives_rates_and_a_fall_is_a_restart(self):
        self.assertEqual(poll(going_from(DAY, DAY + 300), "traffic 1"), (0, ONE_PORT_RATES, ""))
        restarted = ONE_PORT_RATES.replace("0.000", "restarted")
        self.assertEqual(poll(going_from(DAY, DAY - 100), "traffic 1"), (0, restarted, ""))

    def test_a_gain_of_exactly_the_margin_fits(self):
        # The span is rounded up to 10.1 seconds, so the most is 10.1 + 1.01 + 2.
        self.assertEqual(poll_timed(Jumping([DAY, DAY + 1311], delays=[0, 0, 0, 99]), "traffic 10")[0], 0)
        self.assertEqual(poll_timed(Jumping([DAY, DAY + 1312], delays=[0, 0, 0, 99]), "traffic 10"), NO_RATES)

    def test_any_two_uptimes_disagree_with_the_clock_just_as_the_rule_says(self):
        for seed in range(200):
            draw = random.Random(seed)
            seconds, delays = draw.choice([1, 10, draw.randint(1, 3600), 3600]), [draw.randrange(1000) for _ in range(4)]
            span_ms = 1000 * seconds + sum(delays) + 1
            most = (span_ms + span_ms // 10 + 2000) // 10
            earlier = draw.choice([0, 6_000, DAY, 2**31 - 1, 2**32 - 1, draw.randrange(2**32)])
            gain = draw.choice([0, span_ms // 10, most, most + 1, 2**32 // 10 + 1, 2**31, -1, draw.randrange(2**32)])
            later = (earlier + gain) % 2**32
            result = poll_timed(Jumping([earlier, later], delays=delays), f"traffic {seconds}")

            with self.subTest(seed=seed):
                if later - earlier > most:
                    self.assertEqual(result, NO_RATES)
                else:
                    self.assertEqual((result[0], result[2]), (0, ""))
                    has_restarted = later < earlier or 10 * later < span_ms
                    self.assertEqual([rate == "restarted" for rate in rates_in(result[1])], [has_restarted] * 2)

    def test_no_missed_time_inflates_a_rate_past_the_margin(self):
        for seed in range(100):
            draw = random.Random(seed)
            seconds, missed_ms = draw.choice([1, 10, 60, 3600]), draw.choice([0, int(2 ** draw.uniform(0, 32))])
            device = Jumping([DAY, DAY + 100 * seconds + missed_ms // 10], missed_ms)
            result = poll_timed(device, f"traffic {seconds}")

            with self.subTest(seed=seed):
                if missed_ms == 0 or result != NO_RATES:
                    rate_in, rate_out = map(float, rates_in(result[1]))
                    # An uptime only counts whole hundredths of a second.
                    self.assertTrue(STEADY_RATE <= rate_in == rate_out <= STEADY_RATE * (1.1 + 2.01 / seconds), rate_in)
