"""Checks that the built rackpoll warns when timeouts may have skewed its rates."""
import random
import unittest

from devices import Watched
from fake_rack import Agent
from fake_time import SILENCE, Timed, pause
from output import NO_REPLY, SKEW_WARNING, TRAFFIC_HEADING, UPTIME_TIMED_OUT, rates_in
from packets import Request, is_get
from running import poll, poll_timed
from switches import DAY, ONE_PORT, ONE_PORT_RATES, ONE_PORT_TABLE, STEADY_RATE, steady_ports


def ignoring(*packets):
    """Returns a switch that ignores these packets, counting from 1."""
    return Watched(ONE_PORT, lambda batches: len(batches) in packets)


class Lossy(Timed):
    """A steady switch with a list of fates for the tries of each stage: the earlier walk, its uptime,
    the later walk and its uptime. When a list runs out, it answers. It counts each stage's timeouts."""

    def __init__(self, port_count, *fates):
        self.port_count, self.fates = port_count, [iter(stage) for stage in fates]
        self.stage, self.timeouts, self.held = 0, [0, 0, 0, 0], []

    def replies_at(self, ms, packet):
        if is_get(packet) != (self.stage % 2 == 1):
            self.stage += 1

        replies = Agent(steady_ports(self.port_count, ms, DAY + ms // 10)).replies(packet)
        fate = next(self.fates[self.stage], "answered")
        if fate == "answered":
            replies, self.held = self.held + replies, []
            return replies

        self.timeouts[self.stage] += 1
        if fate == "late":
            self.held += replies
        return [pause(1000), Request(packet).reply([], community=b"other")] if fate == "stray" else [SILENCE]


def draw_fates(draw, longest_run):
    """Returns a few runs of timeouts, each followed by an answer. Only one run is longer than 2."""
    runs = [draw.randint(0, longest_run)] + [draw.choice([0, 0, 1, 2]) for _ in range(draw.randint(0, 4))]
    draw.shuffle(runs)
    return [fate for run in runs for fate in [*draw.choices(["lost", "late", "stray"], k=run), "answered"]]


class Timeouts(unittest.TestCase):
    def test_a_lost_try_in_either_walk_or_both_gives_one_warning(self):
        for lost, batches in [([3], [20, "get", 20, 20, "get"]), ([1], [20, 20, "get", 20, "get"]),
                              ([1, 4], [20, 20, "get", 20, 20, "get"])]:
            with self.subTest(lost=lost):
                device = ignoring(*lost)
                self.assertEqual(poll(device, "traffic 1"), (1, ONE_PORT_RATES, SKEW_WARNING))
                self.assertEqual(device.batches, batches)

    def test_a_lost_try_for_an_uptime_or_a_plain_table_gives_none(self):
        device = ignoring(2, 5)
        self.assertEqual(poll(device, "traffic 1"), (0, ONE_PORT_RATES, ""))
        self.assertEqual(device.batches, [20, "get", "get", 20, "get", "get"])
        self.assertEqual(poll(ignoring(1), "ports"), (0, ONE_PORT_TABLE, ""))

    def test_one_timeout_in_each_walk_passes_at_10_seconds_and_not_at_9(self):
        for seconds, expected in (10, (0, "")), (9, (1, SKEW_WARNING)):
            status, _, errors = poll_timed(Lossy(1, ["lost"], [], ["lost"], []), f"traffic {seconds}")
            self.assertEqual((status, errors), expected)

    def test_a_walk_that_fails_still_counts_its_timeouts(self):
        # Over v1, it gives up after three tries and one smaller one.
        for seconds, errors in (40, NO_REPLY), (39, NO_REPLY + SKEW_WARNING):
            device = Lossy(1, [], [], ["lost"] * 4, [])
            self.assertEqual(poll_timed(device, f"traffic {seconds}", "v1"), (1, TRAFFIC_HEADING, errors))

    def test_there_is_no_warning_without_a_table(self):
        status, output, errors = poll_timed(Lossy(1, ["lost"], [], [], ["lost"] * 3), "traffic 1")
        self.assertEqual((status, output, errors), (1, "", UPTIME_TIMED_OUT))

    def test_whatever_times_out_a_rate_is_within_a_tenth_or_has_a_warning(self):
        for seed in range(200):
            draw = random.Random(seed)
            version, port_count = draw.choice(["v1", "v2c"]), draw.choice([1, 3, 25])
            fates = [draw_fates(draw, longest) if draw.random() < 0.7 else [] for longest in (3, 2, 3, 2)]
            seconds = draw.choice([1, 9, 10, 19, 20, 29, 30, 39, 40, draw.randint(1, 100), 3600])
            device = Lossy(port_count, *fates)
            status, output, errors = poll_timed(device, f"traffic {seconds}", version)
            rates = rates_in(output)

            with self.subTest("the harm", seed=seed):
                self.assertEqual(len(rates), 2 * port_count)
                for rate in rates if status == 0 else []:
                    # A long span leaves a 32-bit counter with no rate.
                    if (version, rate) != ("v1", "ambiguous"):
                        self.assertAlmostEqual(float(rate), STEADY_RATE, delta=STEADY_RATE / 10)

            with self.subTest("the rule", seed=seed):
                earlier, _, later, _ = device.timeouts
                self.assertEqual((status, errors), (1, SKEW_WARNING) if 10 * max(earlier, later) > seconds else (0, ""))
