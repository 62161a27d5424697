"""Pretend devices for the rackpoll in c/rackpoll_fake_time.c, whose clock only moves when it sleeps
or the device says so."""
import sys


def pause(ms):
    """Returns a datagram that lets this much time pass, or else the rest of rackpoll's try."""
    return ms.to_bytes(2, "big")


SILENCE = pause(0xFFFF)


class Timed:
    """A device for `poll_timed`, which has `replies_at(ms, packet)`. Each answer has to have the awaited
    reply, or use up the try."""

    def replies(self, packet):
        return self.replies_at(int.from_bytes(packet[:8], sys.byteorder), packet[8:])
