"""Runs the built rackpoll's `traffic` against pretend devices, over UDP."""
import os
import time
import unittest

from devices import Changing, Stuck, Watched, with_changes
from fake_rack import BYTES_IN, BYTES_IN_32, BYTES_OUT, BYTES_OUT_32, NAME, UPTIME, Agent
from output import DAMAGED, NO_UPTIME, TRAFFIC_HEADING, UNWRITTEN
from packets import GENERAL_ERROR, V1, Request, binding, counter32, counter64, is_get, number, octets, time_ticks
from running import poll, poll_into
from switches import DAY, ONE_PORT, ONE_PORT_RATES, TWO_PORTS, TWO_PORTS_RATES

RESTARTED = TRAFFIC_HEADING + '1\t"uplink"\trestarted\trestarted\n2\t"nas"\trestarted\trestarted\n'


class Traffic(unittest.TestCase):
    def test_counters_that_stand_still(self):
        self.assertEqual(poll(Agent(TWO_PORTS), "traffic 1"), (0, TWO_PORTS_RATES, ""))
        self.assertEqual(poll(Agent(TWO_PORTS), "traffic 1", "v1"), (0, TWO_PORTS_RATES.replace("missing", "0.000"), ""))

    def test_only_a_wait_of_1_to_3600_seconds_is_taken(self):
        waits = ["0", "3601", "", "-1", "1x", "1.5", "1 1", str(2**32 + 1), str(2**64 + 1), str(1 - 2**64)]
        for table in ["traffic", "ports 1", *(f"traffic {wait}" for wait in waits)]:
            with self.subTest(table=table):
                status, output, errors = poll(Agent(TWO_PORTS), table)
                self.assertEqual((status, output, errors.split(":")[0]), (2, "", "usage"))

        self.assertEqual(poll(Agent({}), "traffic 3600"), (1, "", NO_UPTIME))

    def test_a_rate_is_the_increase_over_the_time_between_the_polls(self):
        # Each version's bytes in gain its ceiling for the 2 seconds, and its bytes out far too much.
        for version, ceiling, changes in [
            ("v2c", 50 * 10**9, {(*BYTES_IN, 1): counter64(5 + 10**11), (*BYTES_OUT, 1): counter64(10**12)}),
            ("v1", 150 * 10**6, {(*BYTES_IN_32, 1): counter32(3 * 10**8 - 5), (*BYTES_OUT_32, 1): counter32(3 * 10**9)}),
        ]:
            began = time.monotonic()
            status, output, errors = poll(with_changes(TWO_PORTS, changes), "traffic 2", version)
            elapsed = time.monotonic() - began
            port, name, rate_in, rate_out = output.splitlines()[1].split("\t")
            self.assertEqual((status, errors, port, name, rate_out), (0, "", "1", '"uplink"', "reset"))
            self.assertTrue(2 * ceiling / elapsed <= float(rate_in) <= ceiling, rate_in)

    def test_a_restart_or_a_new_name_gives_no_rate(self):
        self.assertEqual(poll(with_changes(TWO_PORTS, {UPTIME: time_ticks(DAY - 1)}), "traffic 1"), (0, RESTARTED, ""))
        renamed = TRAFFIC_HEADING + '1\t"uplink"\t0.000\t0.000\n2\t"tv"\treplaced\treplaced\n'
        self.assertEqual(poll(with_changes(TWO_PORTS, {(*NAME, 2): octets(b"tv")}), "traffic 1", "v1"), (0, renamed, ""))

    def test_either_walk_failing_is_an_error(self):
        stuck = Stuck(TWO_PORTS, (*NAME, 1))
        error = "column 0 failed to advance at 1.3.6.1.2.1.2.2.1.2.1\n"
        rows = TRAFFIC_HEADING + '1\t"uplink"\t0.000\t0.000\n'
        self.assertEqual(poll(Changing(Agent(TWO_PORTS), stuck), "traffic 1"), (1, rows, error))
        rows += '2\t"nas"\tunread\tunread\n'
        self.assertEqual(poll(Changing(stuck, Agent(TWO_PORTS)), "traffic 1"), (1, rows, error))

    def test_no_table_is_printed_without_both_uptimes(self):
        without = {name: value for name, value in TWO_PORTS.items() if name != UPTIME}
        for version in "v1", "v2c":
            self.assertEqual(poll(Agent(without), "traffic 1", version), (1, "", NO_UPTIME))
        self.assertEqual(poll(Changing(Agent(TWO_PORTS), Agent(without)), "traffic 1"), (1, "", NO_UPTIME))

        silent = Watched(TWO_PORTS, lambda batches: batches[-1] == "get")
        status, output, errors = poll(silent, "traffic 1")
        self.assertEqual((status, output, errors.split(":")[0]), (1, "", "the uptime couldn't be read"))

    def test_nothing_else_is_taken_for_an_uptime(self):
        ticks = TWO_PORTS[UPTIME]
        good = binding(UPTIME, ticks)
        for bindings, status in [
            ([], 0), ([good, good], 0), ([good], GENERAL_ERROR), ([binding(UPTIME, number(DAY, 0x42))], 0),
            ([binding(UPTIME[:-1], ticks)], 0), ([binding((*UPTIME[:-1], 1), ticks)], 0),
        ]:
            class Odd(Agent):
                def replies(self, packet):
                    return [Request(packet).reply(bindings, status)] if is_get(packet) else super().replies(packet)

            self.assertEqual(poll(Odd(TWO_PORTS), "traffic 1"), (1, "", NO_UPTIME))

    def test_a_damaged_uptime_is_reported_and_passed_over(self):
        class Noisy(Watched):
            def replies(self, packet):
                [reply] = super().replies(packet)
                return [reply[:-1], reply] if is_get(packet) else [reply]

        device = Noisy(ONE_PORT)
        self.assertEqual(poll(device, "traffic 1"), (0, ONE_PORT_RATES, 2 * DAMAGED))
        self.assertEqual(device.batches, [20, "get", 20, "get"])

    def test_a_repeated_or_foreign_uptime_does_not_hide_a_restart(self):
        class Echoing(Changing):
            sent = []

            def replies(self, packet):
                request, up = Request(packet), [binding(UPTIME, TWO_PORTS[UPTIME])]
                foreign = [request.reply(up, version=V1), request.reply(up, community=b"publix")]
                self.sent = self.sent + foreign + super().replies(packet)
                return self.sent

        device = Echoing(Agent(TWO_PORTS), Agent({**TWO_PORTS, UPTIME: time_ticks(50)}))
        self.assertEqual(poll(device, "traffic 1"), (0, RESTARTED, ""))

    def test_rates_that_cannot_be_written_are_an_error(self):
        with open(os.devnull) as read_only:
            self.assertEqual(poll_into(read_only, Agent(TWO_PORTS), "traffic 1"), (1, UNWRITTEN))
