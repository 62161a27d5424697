"""Runs the built rackpoll against pretend devices whose tables are very long, or never end."""
import random
import unittest

from devices import Watched
from fake_rack import CHECK, NEIGHBOR, UPTIME
from fake_time import SILENCE, Timed, pause
from output import NEIGHBORS_HEADING, NO_REPLY, TOO_LONG
from packets import (GENERAL_ERROR, GET, NO_SUCH_INSTANCE, TOO_BIG, V1, V2C, Request, binding, counter32, counter64,
                     number, octets, time_ticks)
from running import poll, poll_timed
from switches import DAY


def neighbors(count):
    return Watched({(*NEIGHBOR, 1, 10, 0, *divmod(row, 256)): octets(b"") for row in range(count)})


def neighbors_table(count):
    return NEIGHBORS_HEADING + "".join(f'1\t10.0.{row // 256}.{row % 256}\t""\n' for row in range(count))


class Endless(Timed):
    """Gives each column a new row for every request, and counts each walk's answers. Now and then it
    loses a try, or sends a stray or a repeated packet, and over v2c it says "too big" a few times.

    From the answer numbered `last` on, it gives an error. By default that's past the limit, so that a
    rackpoll that doesn't stop fails a test, and doesn't hang it."""

    def __init__(self, seed, version, value=counter32(1), last=10_100):
        self.draw, self.version = random.Random(seed), V1 if version == "v1" else V2C
        self.value, self.last = value, last
        self.too_big = self.draw.sample(range(1, 1000), 0 if version == "v1" else 3)
        self.answers, self.columns, self.has_lost = [0], None, False

    def replies_at(self, ms, packet):
        request = Request(packet)
        if request.kind == GET:
            self.answers.append(0)
            return [request.reply([binding(UPTIME, time_ticks(DAY + ms // 10))], version=self.version)]

        self.has_lost = not self.has_lost and self.draw.random() < 0.01
        if self.has_lost:
            return [SILENCE]

        self.answers[-1] += 1
        count = self.answers[-1]
        status = GENERAL_ERROR if count >= self.last else TOO_BIG if count in self.too_big else 0
        self.columns = self.columns or request.names
        before = {NEIGHBOR: (1, 10, 0), CHECK: (2,)}.get(self.columns[0])
        index = (*before, *divmod(count, 256)) if before else (count,)

        bindings = [binding((*column, *index), self.value) for column in self.columns]
        reply = request.reply(bindings, status, version=self.version)
        stray = request.reply([], community=b"other")
        return self.draw.choices([[reply], [stray, reply], [reply, reply]], weights=[98, 1, 1])[0]


class LongWalks(unittest.TestCase):
    def test_a_walk_that_ends_on_its_last_reply_is_complete(self):
        device = neighbors(9_999)
        status, output, errors = poll(device, "neighbors", "v1")
        self.assertEqual((status, errors, len(device.requests)), (0, "", 10_000))
        self.assertTrue(output == neighbors_table(9_999))

    def test_a_walk_that_goes_on_is_stopped(self):
        # To a rackpoll that stops, these never end. One that doesn't fails the test, and doesn't hang it.
        device = neighbors(20_000)
        status, output, errors = poll(device, "neighbors", "v1")
        self.assertEqual((status, errors, len(device.requests)), (1, TOO_LONG, 10_000))
        self.assertTrue(output == neighbors_table(10_000))

    def test_every_endless_table_stops_after_10_000_answers(self):
        for seed, (table, version, value, row_count) in enumerate([
            ("ports", "v2c", octets(b"x"), 9_997), ("power", "v1", number(230), 10_000),
            ("checks", "v2c", octets(b"ok"), 9_997), ("neighbors", "v2c", NO_SUCH_INSTANCE, 0),
        ]):
            with self.subTest(table=table):
                device = Endless(seed, version, value)
                status, output, errors = poll_timed(device, table, version)
                self.assertEqual((status, errors, device.answers), (1, TOO_LONG, [10_000]))
                self.assertEqual(output.count("\n"), 1 + row_count)

    def test_each_walk_of_traffic_has_its_own_count(self):
        device = Endless(0, "v2c", counter64(1))
        status, output, errors = poll_timed(device, "traffic 3600")
        self.assertEqual((status, errors, device.answers), (1, 2 * TOO_LONG, [10_000, 10_000, 0]))
        self.assertEqual(output.count("\t0.000\t0.000\n"), 9_997)

    def test_a_walk_that_fails_on_its_last_reply_is_not_too_long(self):
        device = Endless(0, "v1", last=10_000)
        status, _, errors = poll_timed(device, "neighbors", "v1")
        self.assertEqual((status, errors.count("\n"), TOO_LONG in errors, device.answers), (1, 1, False, [10_000]))

    def test_endless_stray_packets_do_not_keep_it_waiting(self):
        class Babbling(Timed):
            def replies_at(self, ms, packet):
                self.asked_at = ms
                return [pause(300), Request(packet).reply([], community=b"other")] * 4

        device = Babbling()
        self.assertEqual(poll_timed(device, "neighbors", "v1"), (1, NEIGHBORS_HEADING, NO_REPLY))
        self.assertEqual(device.asked_at, 2000)
