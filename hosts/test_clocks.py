"""Checks that the built rackpoll gives no rates across time that its own clock missed."""
import unittest

from fake_rack import BYTES_IN, UPTIME, Agent, number
from test_asking_for_less import Watched
from test_rackpoll import poll
from test_timeouts import ONE_PORT, USUAL
from test_traffic import DAY, Changing

DISAGREE = (1, "", "the device's clock and mine disagree\n")
HOUR = 60 * 60 * 100


def up_for(ticks):
    return {**ONE_PORT, UPTIME: number(ticks, 0x43)}


def going_from(earlier, later):
    return Changing(Agent(up_for(earlier)), Agent(up_for(later)))


class Clocks(unittest.TestCase):
    def test_a_missed_hour_makes_no_spike(self):
        later = {**up_for(DAY + HOUR), (*BYTES_IN, 1): number(3600 * 10**6, 0x46)}
        self.assertEqual(poll(Changing(Agent(ONE_PORT), Agent(later)), "traffic 1"), DISAGREE)

    def test_a_missed_hour_hides_no_restart(self):
        self.assertEqual(poll(going_from(6_000, 180_000), "traffic 1"), DISAGREE)

    def test_there_is_then_no_warning_about_timeouts(self):
        later = Watched(up_for(DAY + HOUR), lambda batches: len(batches) == 1)
        self.assertEqual(poll(Changing(Agent(ONE_PORT), later), "traffic 1"), DISAGREE)

    def test_a_gain_that_fits_gives_rates_and_a_fall_is_a_restart(self):
        self.assertEqual(poll(going_from(DAY, DAY + 300), "traffic 1"), (0, USUAL, ""))
        self.assertEqual(poll(going_from(DAY, DAY - 100), "traffic 1"), (0, USUAL.replace("0.000", "restarted"), ""))
