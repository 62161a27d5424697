"""Checks that the built rackpoll warns when timeouts may have skewed its rates."""
import unittest

import test_rackpoll
from fake_rack import BYTES_IN, BYTES_OUT, NAME, STATUS, UPTIME, number, octets
from test_asking_for_less import Watched
from test_rackpoll import poll
from test_traffic import DAY, HEADING

WARNING = "timeouts may have skewed the rates: try a longer wait\n"
USUAL = HEADING + '1\t"uplink"\t0.000\t0.000\n'

ONE_PORT = {
    UPTIME: number(DAY, 0x43),
    (*NAME, 1): octets(b"uplink"),
    (*STATUS, 1): number(1),
    (*BYTES_IN, 1): number(5, 0x46),
    (*BYTES_OUT, 1): number(5, 0x46),
}


def ignoring(*packets):
    """Returns a switch that ignores these packets, counting from 1."""
    return Watched(ONE_PORT, lambda batches: len(batches) in packets)


class Timeouts(unittest.TestCase):
    def test_a_lost_try_in_either_walk_or_both_gives_one_warning(self):
        for lost, batches in [([3], [20, "get", 20, 20, "get"]), ([1], [20, 20, "get", 20, "get"]),
                              ([1, 4], [20, 20, "get", 20, 20, "get"])]:
            with self.subTest(lost=lost):
                device = ignoring(*lost)
                self.assertEqual(poll(device, "traffic 1"), (1, USUAL, WARNING))
                self.assertEqual(device.batches, batches)

    def test_a_lost_try_for_an_uptime_or_a_plain_table_gives_none(self):
        device = ignoring(2, 5)
        self.assertEqual(poll(device, "traffic 1"), (0, USUAL, ""))
        self.assertEqual(device.batches, [20, "get", "get", 20, "get", "get"])
        self.assertEqual(poll(ignoring(1), "ports"), (0, test_rackpoll.HEADING + '1\t"uplink"\t1\t5\n', ""))
