"""Runs the built rackpoll against pretend devices whose tables are very long, or never end."""
import unittest

from fake_rack import NEIGHBOR, Agent, octets
from test_hardware import HEADING
from test_rackpoll import poll

TOO_LONG = "the walk is too long\n"


class Counting(Agent):
    requests = 0

    def replies(self, request):
        self.requests += 1
        return super().replies(request)


def neighbors(count):
    return Counting({(*NEIGHBOR, 1, 10, 0, *divmod(row, 256)): octets(b"") for row in range(count)})


def printed(count):
    return HEADING + "".join(f'1\t10.0.{row // 256}.{row % 256}\t""\n' for row in range(count))


class LongWalks(unittest.TestCase):
    def test_a_walk_that_ends_on_its_last_reply_is_complete(self):
        device = neighbors(9_999)
        status, output, errors = poll(device, "neighbors", "v1")
        self.assertEqual((status, errors, device.requests), (0, "", 10_000))
        self.assertTrue(output == printed(9_999))

    def test_a_walk_that_goes_on_is_stopped(self):
        # To a rackpoll that stops, these never end. One that doesn't fails the test, and doesn't hang it.
        device = neighbors(20_000)
        status, output, errors = poll(device, "neighbors", "v1")
        self.assertEqual((status, errors, device.requests), (1, TOO_LONG, 10_000))
        self.assertTrue(output == printed(10_000))
