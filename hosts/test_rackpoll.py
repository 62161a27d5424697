"""Runs the built rackpoll against pretend devices, over UDP."""
import os
import socket
import unittest

from devices import Stuck, Watched
from fake_rack import BYTES_IN, NAME, RACK, STATUS, Agent, listen
from output import DAMAGED, NEIGHBORS_HEADING, PORTS_HEADING, POWER_HEADING, UNWRITTEN, USAGE
from packets import counter64, number, octets
from running import poll, poll_into, run_on_port
from switches import ONE_PORT

RACK_PORTS = PORTS_HEADING + (
    '1\t"uplink"\t1\t18446744073709551615\n'
    '2\t"nas"\t2\t-\n'
    "9\t-\t2\t-\n"
    '10\t"camera"\t1\t9007199254740993\n'
)


def ports_that_print_as(size):
    """Returns a device whose table of ports is this many bytes when it's printed."""
    count, extra = divmod(size - len(PORTS_HEADING), 100)
    values = {}
    for row in range(count):
        length = 100 - len('100\t""\t-\t-\n') + (extra if row == 0 else 0)
        values[(*NAME, 100 + row)] = octets(b"x" * length)
    return Agent(values)


class Rackpoll(unittest.TestCase):
    def test_gaps_and_large_counters(self):
        self.assertEqual(poll(Agent(RACK), "ports"), (0, RACK_PORTS, ""))

    def test_each_kind_of_key_in_both_versions(self):
        expected = {
            "neighbors": NEIGHBORS_HEADING + "1\t192.168.0.9\t00:1b:21:ab:cd:ef\n1\t192.168.0.10\t00:1b:21:00:01:02\n",
            "power": POWER_HEADING + "1\t230\t-\n2\t229\t85\n",
            "checks": 'check\toutput\n"fan"\t"1200 rpm"\n"door"\t"closed"\n',
        }
        for table, output in expected.items():
            for version in "v1", "v2c":
                self.assertEqual(poll(Agent(RACK), table, version), (0, output, ""))

    def test_a_column_or_a_table_that_the_device_lacks_is_no_error(self):
        self.assertEqual(poll(Agent(ONE_PORT), "ports", "v1"), (0, PORTS_HEADING + '1\t"uplink"\t1\t-\n', ""))
        for version in "v1", "v2c":
            self.assertEqual(poll(Agent(ONE_PORT), "power", version), (0, POWER_HEADING, ""))

    def test_a_network_that_loses_and_repeats_packets(self):
        class Flaky(Agent):
            sent = None

            def replies(self, packet):
                if self.sent is None:
                    self.sent = []
                else:
                    self.sent += super().replies(packet)
                return self.sent

        self.assertEqual(poll(Flaky(RACK), "power", "v1"), (0, POWER_HEADING + "1\t230\t-\n2\t229\t85\n", ""))

    def test_a_damaged_packet_is_reported_and_passed_over(self):
        class Noisy(Agent):
            def replies(self, packet):
                [reply] = super().replies(packet)
                return [reply[:-1], reply]

        self.assertEqual(poll(Noisy(RACK), "ports"), (0, RACK_PORTS, DAMAGED))

    def test_a_device_that_is_stuck(self):
        rows = '1\t"uplink"\t1\t18446744073709551615\n2\t"nas"\t2\t-\n10\t"camera"\t?\t9007199254740993\n'
        error = "column 1 failed to advance at 1.3.6.1.2.1.2.2.1.8.2\n"
        self.assertEqual(poll(Stuck(RACK, (*STATUS, 2)), "ports"), (1, PORTS_HEADING + rows, error))

    def test_a_device_that_never_answers(self):
        status, output, errors = poll(Agent(RACK), "ports", community="wrong")
        self.assertEqual((status, output, errors.split(":")[0]), (1, PORTS_HEADING, "no reply"))

    def test_a_table_that_cannot_be_written_is_an_error(self):
        # The write that fails is the one for the last byte, so nothing is left to flush.
        agent = ports_that_print_as(4097)
        self.assertEqual(len(poll(agent, "ports")[1]), 4097)
        with open(os.devnull) as read_only:
            self.assertEqual(poll_into(read_only, agent, "ports"), (1, UNWRITTEN))

    def test_an_unknown_version_or_table_gets_just_the_usage(self):
        for version, table in ("v3", "ports"), ("v2c", "port"):
            device = Watched(ONE_PORT)
            self.assertEqual(poll(device, table, version), (2, "", USAGE))
            self.assertEqual(device.packets, [])

        self.assertEqual(run_on_port(0, "v3"), (2, "", USAGE))

    def test_a_port_that_is_too_large_is_not_taken_for_another(self):
        with listen(0, timeout=0.05) as listener:
            port = listener.getsockname()[1] + 65536
            self.assertEqual(run_on_port(port), (1, "", f"{port}: a port is a number from 1 to 65535\n"))
            self.assertRaises(socket.timeout, listener.recv, 65536)

    def test_no_number_outside_the_range_of_ports_is_polled(self):
        numbers = [0, 65536] + [161 + sign * 2**bits for sign in (1, -1) for bits in (16, 31, 32, 63, 64)]
        for port in ["", "+65697", " 65697", "065697", *numbers]:
            with self.subTest(port=port):
                self.assertEqual(run_on_port(port), (1, "", f"{port}: a port is a number from 1 to 65535\n"))

    def test_a_table_far_larger_than_a_rack_has(self):
        values, lines = {}, [PORTS_HEADING]
        for port in range(1, 50_001):
            values[(*NAME, port)] = octets(b"p%d" % port)
            if port % 3:
                values[(*STATUS, port)] = number(-port)
            if port % 7 == 0:
                values[(*BYTES_IN, port)] = counter64(2**64 - port)
            lines.append(f'{port}\t"p{port}"\t{-port if port % 3 else "-"}\t{"-" if port % 7 else 2**64 - port}\n')

        self.assertTrue(poll(Agent(values), "ports") == (0, "".join(lines), ""))
