"""Pretend devices for the rackpoll in c/rackpoll_fake_time.c, whose clock only moves when it sleeps
or the device says so."""
import sys

from fake_rack import BYTES_IN, BYTES_IN_32, BYTES_OUT, BYTES_OUT_32, NAME, UPTIME, Agent
from packets import number, octets

RATE = 1_000_000


def pause(ms):
    """Returns a datagram that lets this much time pass, or else the rest of rackpoll's try."""
    return ms.to_bytes(2, "big")


SILENCE = pause(0xFFFF)


class Timed:
    """A device with `replies_at(ms, packet)`. Each answer has to have the awaited reply, or use up the try."""

    def replies(self, packet):
        return self.replies_at(int.from_bytes(packet[:8], sys.byteorder), packet[8:])


def steady_switch(port_count, ms, uptime):
    """Returns a switch whose ports have each carried RATE bytes a second, both ways, for this long."""
    values, carried = {UPTIME: number(uptime, 0x43)}, RATE * ms // 1000
    for port in range(1, port_count + 1):
        values[(*NAME, port)] = octets(b"p%d" % port)
        values[(*BYTES_IN, port)] = values[(*BYTES_OUT, port)] = number(carried, 0x46)
        values[(*BYTES_IN_32, port)] = values[(*BYTES_OUT_32, port)] = number(carried % 2**32, 0x41)
    return Agent(values)
