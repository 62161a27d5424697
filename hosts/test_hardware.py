"""Checks how the built rackpoll prints hardware addresses, and values that only look like them."""
import random
import unittest

from fake_rack import BYTES_IN, CHECK, NAME, NEIGHBOR, OUTPUT, RACK, STATUS, UPTIME, Agent
from output import NEIGHBORS_HEADING
from packets import element, octets
from running import poll
from switches import column_of


def draw_bytes(draw, size):
    """Returns bytes that are all printable about half of the time."""
    return bytes(draw.choices(draw.choice([range(32, 127), range(256)]), k=size))


def cells(values, table, version="v2c"):
    """Returns each row's cells, after its key."""
    status, output, errors = poll(Agent(values), table, version)
    assert (status, errors) == (0, ""), errors
    return [line.split("\t")[2 if table == "neighbors" else 1:] for line in output.splitlines()[1:]]


def as_hardware(values, version="v2c"):
    return [cell for [cell] in cells(column_of(NEIGHBOR, values, before=(1, 10, 0, 0)), "neighbors", version)]


class Hardware(unittest.TestCase):
    def test_an_address_is_not_printed_as_text(self):
        contents = ["3c5228414243", "001b21abcdef", "", "0001020304050607"]
        device = Agent({(*NEIGHBOR, 1, 10, 0, 0, 1 + at): octets(bytes.fromhex(text)) for at, text in enumerate(contents)})
        rows = (
            "1\t10.0.0.1\t3c:52:28:41:42:43\n"
            "1\t10.0.0.2\t00:1b:21:ab:cd:ef\n"
            '1\t10.0.0.3\t""\n'
            "1\t10.0.0.4\t0x0001020304050607\n"
        )
        self.assertEqual(poll(device, "neighbors"), (0, NEIGHBORS_HEADING + rows, ""))

    def test_a_name_of_six_bytes_is_still_text(self):
        self.assertIn('\n1\t"uplink"\t', poll(Agent(RACK), "ports")[1])

    def test_every_address_can_be_searched_for(self):
        draw = random.Random(0)
        addresses = [bytes(6), b"\xff" * 6, b'"\\ 0x:', *(draw_bytes(draw, 6) for _ in range(250))]
        for version in "v1", "v2c":
            self.assertEqual(as_hardware(map(octets, addresses), version), [address.hex(":") for address in addresses])

    def test_any_other_value_prints_as_it_does_in_other_tables(self):
        draw = random.Random(0)
        kinds = [(tag, size) for tag in (0x02, 0x04, 0x05, 0x06, *range(0x40, 0x48)) for size in range(10)]
        values = [element(tag, draw_bytes(draw, size)) for tag, size in kinds * 2 if (tag, size) != (0x04, 6)]
        self.assertEqual(as_hardware(values), [row[0] for row in cells(column_of(NAME, values), "ports")])

    def test_no_other_column_takes_six_bytes_for_an_address(self):
        values = {UPTIME: RACK[UPTIME]}
        for column in NAME, STATUS, BYTES_IN, (*OUTPUT, 2), (*OUTPUT, 4), (*CHECK, 1):
            values.update(column_of(column, [octets(b"<R(ABC"), octets(bytes.fromhex("001b21abcdef"))]))

        for table, width in ("ports", 3), ("power", 2), ("checks", 1), ("traffic 1", 1):
            printed = [row[:width] for row in cells(values, table)]
            self.assertEqual(printed, [['"<R(ABC"'] * width, ["0x001b21abcdef"] * width])
