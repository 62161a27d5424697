"""Runs the built rackpoll with some of its standard streams closed."""
import unittest

from fake_rack import GET, GET_BULK, NEIGHBOR, Agent, octets, split
from test_asking_for_less import ports
from test_rackpoll import HEADING, poll
from test_timeouts import ONE_PORT

UNWRITTEN = "the table couldn't be written\n"
ODD_NEIGHBOR = {(*NEIGHBOR, 1, 4, 10, 0, 0, 1): octets(bytes(6))}
GET_NEXT = 0xA1


def is_request(packet):
    try:
        [(tag, message)] = split(packet)
        _, (_, community), (kind, _) = split(message)
    except (IndexError, ValueError):
        return False
    return (tag, community) == (0x30, b"public") and kind in (GET, GET_NEXT, GET_BULK)


class Strict(Agent):
    """Keeps each packet that isn't a request."""

    def __init__(self, values):
        super().__init__(values)
        self.others = []

    def replies(self, request):
        if is_request(request):
            return super().replies(request)
        self.others.append(request)
        return []


def poll_closed(values, table, closings, buffering=None):
    """Returns rackpoll's exit status, output and errors, and all that the device got besides requests."""
    device, stdbuf = Strict(values), ["stdbuf", f"-o{buffering}"] if buffering else []
    result = poll(device, table, program=["sh", "-c", f'exec "$@" {closings}', "sh", *stdbuf, "tmp/rackpoll"])
    return (*result, device.others)


class ClosedStreams(unittest.TestCase):
    def test_with_output_closed_the_table_does_not_go_to_the_device(self):
        for values, table in (ONE_PORT, "ports"), (ONE_PORT, "traffic 1"), (ports(500), "ports"):
            for buffering in "L", None:
                with self.subTest(table=table, values=len(values), buffering=buffering):
                    self.assertEqual(poll_closed(values, table, ">&-", buffering), (1, "", UNWRITTEN, []))

    def test_with_errors_closed_the_messages_do_not_go_to_the_device(self):
        self.assertEqual(poll_closed(ONE_PORT, "ports", "2>&-"), (0, HEADING + '1\t"uplink"\t1\t5\n', "", []))
        self.assertEqual(poll_closed(ODD_NEIGHBOR, "neighbors", "2>&-"), (1, "port\taddress\thardware\n", "", []))
