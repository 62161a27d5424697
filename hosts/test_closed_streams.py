"""Runs the built rackpoll with some of its standard streams closed."""
import itertools
import os
import unittest
from concurrent.futures import ThreadPoolExecutor

from devices import Watched
from fake_rack import NEIGHBOR, Agent
from output import NEIGHBORS_HEADING, UNWRITTEN
from packets import is_request, octets
from running import poll, poll_into
from switches import ONE_PORT, ONE_PORT_TABLE, many_ports

ODD_NEIGHBOR = {(*NEIGHBOR, 1, 4, 10, 0, 0, 1): octets(bytes(6))}


def poll_closed(values, table, closings, buffering=None):
    """Returns rackpoll's exit status, output and errors, and all that the device got besides requests."""
    device, stdbuf = Watched(values), ["stdbuf", f"-o{buffering}"] if buffering else []
    result = poll(device, table, program=["sh", "-c", f'exec "$@" {closings}', "sh", *stdbuf, "tmp/rackpoll"])
    return (*result, [packet for packet in device.packets if not is_request(packet)])


class ClosedStreams(unittest.TestCase):
    def test_with_output_closed_the_table_does_not_go_to_the_device(self):
        for values, table in (ONE_PORT, "ports"), (ONE_PORT, "traffic 1"), (many_ports(500), "ports"):
            for buffering in "L", None:
                with self.subTest(table=table, values=len(values), buffering=buffering):
                    self.assertEqual(poll_closed(values, table, ">&-", buffering), (1, "", UNWRITTEN, []))

    def test_with_errors_closed_the_messages_do_not_go_to_the_device(self):
        self.assertEqual(poll_closed(ONE_PORT, "ports", "2>&-"), (0, ONE_PORT_TABLE, "", []))
        self.assertEqual(poll_closed(ODD_NEIGHBOR, "neighbors", "2>&-"), (1, NEIGHBORS_HEADING, "", []))

    def test_whichever_streams_are_closed_only_their_own_text_is_lost(self):
        # These give a small table, a large one, a table and a message, rates, and just a message.
        for values, table in [(ONE_PORT, "ports"), (many_ports(500), "ports"), (ODD_NEIGHBOR, "neighbors"),
                              (ONE_PORT, "traffic 1"), ({}, "traffic 1")]:
            usual = poll(Agent(values), table)
            ways = list(itertools.product(["", "<&-"], ["", ">&-"], ["", "2>&-"], [None, "L", "0"]))
            with ThreadPoolExecutor(8) as pool:
                results = pool.map(lambda way: poll_closed(values, table, " ".join(way[:3]), way[3]), ways)

            for way, result in zip(ways, results):
                (_, lacks_output, lacks_errors, _), (status, output, errors) = way, usual
                if lacks_output and output:
                    status, output, errors = 1, "", errors + UNWRITTEN
                with self.subTest(table=table, values=len(values), way=way):
                    self.assertEqual(result, (status, output, "" if lacks_errors else errors, []))

    def test_a_pipe_that_nobody_reads_is_nowhere_to_go(self):
        reading, writing = os.pipe()
        os.close(reading)
        with open(writing, "w") as pipe:
            for values in ONE_PORT, many_ports(500):
                self.assertEqual(poll_into(pipe, Agent(values), "ports"), (1, UNWRITTEN))
