"""Checks how the built rackpoll prints hardware addresses, and values that only look like them."""
import unittest

from fake_rack import NEIGHBOR, RACK, Agent, octets
from test_rackpoll import poll

HEADING = "port\taddress\thardware\n"


class Hardware(unittest.TestCase):
    def test_an_address_is_not_printed_as_text(self):
        contents = ["3c5228414243", "001b21abcdef", "", "0001020304050607"]
        device = Agent({(*NEIGHBOR, 1, 10, 0, 0, 1 + at): octets(bytes.fromhex(text)) for at, text in enumerate(contents)})
        rows = (
            "1\t10.0.0.1\t3c:52:28:41:42:43\n"
            "1\t10.0.0.2\t00:1b:21:ab:cd:ef\n"
            '1\t10.0.0.3\t""\n'
            "1\t10.0.0.4\t0x0001020304050607\n"
        )
        self.assertEqual(poll(device, "neighbors"), (0, HEADING + rows, ""))

    def test_a_name_of_six_bytes_is_still_text(self):
        self.assertIn('\n1\t"uplink"\t', poll(Agent(RACK), "ports")[1])
