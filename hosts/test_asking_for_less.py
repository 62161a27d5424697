"""Runs the built rackpoll against pretend devices that leave requests unanswered, over UDP."""
import time
import unittest

from devices import Refusing, Watched
from fake_rack import BYTES_IN, NAME, STATUS, listen
from output import CONNECTION_REFUSED, NOTHING_FITS, NO_REPLY, PORTS_HEADING, SKEW_WARNING, UPTIME_TIMED_OUT
from packets import GET_BULK, GET_NEXT, TOO_BIG, Request
from running import poll, run_on_port
from switches import ONE_PORT, TWO_PORTS, TWO_PORTS_RATES, many_ports, many_ports_table


class AskingForLess(unittest.TestCase):
    def test_a_device_that_ignores_large_batches(self):
        device = Watched(many_ports(12), lambda batches: batches[-1] > 5)
        self.assertEqual(poll(device, "ports"), (0, many_ports_table(12), ""))
        self.assertEqual(device.batches, [20, 20, 20, 10, 5, 5, 5])

    def test_a_network_that_loses_large_replies(self):
        class Narrow(Watched):
            max_binding_bytes = 60_000

            def replies(self, packet):
                return [reply for reply in super().replies(packet) if len(reply) <= 1472]

        device = Narrow(many_ports(52))
        self.assertEqual(poll(device, "ports"), (0, many_ports_table(52), ""))
        self.assertEqual(device.batches, [20] * 3 + [10] * 6)

    def test_it_gives_up_when_there_is_nothing_smaller(self):
        device = Watched(many_ports(12), lambda batches: True)
        self.assertEqual(poll(device, "ports", "v1"), (1, PORTS_HEADING, NO_REPLY))
        self.assertEqual([request.names for request in device.requests], [[NAME, STATUS, BYTES_IN]] * 3 + [[NAME]])

    def test_after_an_answer_even_too_big_the_next_request_gets_three_tries(self):
        class Fussy(Watched):
            def replies(self, packet):
                replies = super().replies(packet)
                return [Request(packet).reply([], TOO_BIG)] if self.batches[-1] == 10 else replies

        device = Fussy(many_ports(3), lambda batches: batches[-1] > 2)
        self.assertEqual(poll(device, "ports"), (0, many_ports_table(3), ""))
        self.assertEqual(device.batches, [20, 20, 20, 10, 5, 5, 5, 2, 2])

    def test_a_socket_error_ends_the_walk_at_once(self):
        # A socket that's connected elsewhere keeps the port, and refuses rackpoll's packets.
        with listen(0, timeout=0.05) as listener:
            listener.connect(listener.getsockname())
            began = time.monotonic()
            result = run_on_port(listener.getsockname()[1])
        self.assertEqual(result, (1, PORTS_HEADING, CONNECTION_REFUSED))
        self.assertLess(time.monotonic() - began, 3)

    def test_a_send_that_fails_is_the_last_even_if_the_next_would_be_answered(self):
        device = Watched(ONE_PORT)
        result = poll(device, "ports", program=["tmp/rackpoll_refused_send"])
        self.assertEqual(result, (1, PORTS_HEADING, CONNECTION_REFUSED))
        self.assertEqual(device.packets, [])

    def test_a_device_that_finds_every_request_too_big(self):
        device = Refusing(ONE_PORT, TOO_BIG)
        self.assertEqual(poll(device, "ports"), (1, PORTS_HEADING, NOTHING_FITS))
        self.assertEqual(device.batches, [20, 10, 5, 2, 1, 1])
        self.assertEqual([request.kind for request in device.requests], [GET_BULK] * 4 + [GET_NEXT] * 2)
        self.assertEqual([request.names for request in device.requests], [[NAME, STATUS, BYTES_IN]] * 5 + [[NAME]])

    def test_each_walk_starts_at_20_and_an_uptime_just_gets_three_tries(self):
        device = Watched(TWO_PORTS, lambda batches: len(batches) in (1, 2, 3, 5, 6))
        self.assertEqual(poll(device, "traffic 1"), (1, TWO_PORTS_RATES, SKEW_WARNING))
        self.assertEqual(device.batches, [20, 20, 20, 10, "get", "get", "get", 20, "get"])

        device = Watched(TWO_PORTS, lambda batches: batches[-1] == "get")
        self.assertEqual(poll(device, "traffic 1"), (1, "", UPTIME_TIMED_OUT))
        self.assertEqual(device.batches, [20, "get", "get", "get"])
