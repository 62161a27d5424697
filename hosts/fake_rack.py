"""A pretend rack for trying rackpoll: an SNMP agent on the loopback address, with the community
"public". It shares no code with the library.

    python3 hosts/fake_rack.py PORT    # stops after a minute without a request
"""
import bisect
import socket
import sys

from packets import (END_OF_VIEW, GET, GET_BULK, NO_SUCH_NAME, NO_SUCH_OBJECT, NULL, TOO_BIG, V1, Request, binding,
                     counter64, number, octets, time_ticks)

MIB_2 = (1, 3, 6, 1, 2, 1)
NAME, STATUS, BYTES_IN = (*MIB_2, 2, 2, 1, 2), (*MIB_2, 2, 2, 1, 8), (*MIB_2, 31, 1, 1, 1, 6)
BYTES_OUT, BYTES_IN_32, BYTES_OUT_32 = (*MIB_2, 31, 1, 1, 1, 10), (*MIB_2, 2, 2, 1, 10), (*MIB_2, 2, 2, 1, 16)
UPTIME = (*MIB_2, 1, 3, 0)
NEIGHBOR, OUTPUT = (*MIB_2, 4, 22, 1, 2), (*MIB_2, 33, 1, 4, 4, 1)
CHECK = (1, 3, 6, 1, 4, 1, 8072, 1, 3, 2, 3, 1, 1)

RACK = {
    UPTIME: time_ticks(24 * 60 * 60 * 100),
    (*NAME, 1): octets(b"uplink"),
    (*NAME, 2): octets(b"nas"),
    (*NAME, 10): octets(b"camera"),
    (*STATUS, 1): number(1),
    (*STATUS, 2): number(2),
    (*STATUS, 9): number(2),
    (*STATUS, 10): number(1),
    (*BYTES_IN, 1): counter64(2**64 - 1),
    (*BYTES_IN, 10): counter64(2**53 + 1),
    (*BYTES_OUT, 1): counter64(7000),
    (*BYTES_OUT, 10): counter64(300),
    (*NEIGHBOR, 1, 192, 168, 0, 9): octets(bytes.fromhex("001b21abcdef")),
    (*NEIGHBOR, 1, 192, 168, 0, 10): octets(bytes.fromhex("001b21000102")),
    (*OUTPUT, 2, 1): number(230),
    (*OUTPUT, 2, 2): number(229),
    (*OUTPUT, 4, 2): number(85),
    (*CHECK, 3, *b"fan"): octets(b"1200 rpm"),
    (*CHECK, 4, *b"door"): octets(b"closed"),
}


def no_such_name(request, position):
    return request.reply([binding(name, NULL) for name in request.names], NO_SUCH_NAME, index=position + 1)


class Agent:
    max_binding_bytes = 1400

    def __init__(self, values):
        self.values = values
        self.names = sorted(values)

    def after(self, name, is_v1):
        for at in range(bisect.bisect_right(self.names, name), len(self.names)):
            if not (is_v1 and self.values[self.names[at]][0] == 0x46):  # v1 has no Counter64.
                return self.names[at]

    def replies(self, packet):
        """Returns the datagrams to send back."""
        request = Request(packet)
        if request.community != b"public":
            return []
        return [self.get(request) if request.kind == GET else self.get_following(request)]

    def get(self, request):
        absent = [at for at, name in enumerate(request.names) if name not in self.values]
        if absent and request.version == V1:
            return no_such_name(request, absent[0])
        return request.reply(binding(name, self.values.get(name, NO_SUCH_OBJECT)) for name in request.names)

    def get_following(self, request):
        """Answers a get-next or a get-bulk."""
        is_v1, names = request.version == V1, list(request.names)
        bindings, size = [], 0
        for _ in range(request.batch):
            for at, name in enumerate(names):
                found = self.after(name, is_v1)
                if not found and is_v1:
                    return no_such_name(request, at)
                names[at] = found or name
                given = binding(names[at], self.values[found] if found else END_OF_VIEW)
                size += len(given)
                if size > self.max_binding_bytes:
                    return request.reply(bindings) if request.kind == GET_BULK else request.reply([], TOO_BIG)
                bindings.append(given)
        return request.reply(bindings)


def answer_one(device, listener):
    """Gives the next packet to a device, which is anything with `replies(packet)`, and sends those back."""
    packet, sender = listener.recvfrom(65536)
    for reply in device.replies(packet):
        listener.sendto(reply, sender)


def listen(port, timeout):
    listener = socket.socket(type=socket.SOCK_DGRAM)
    listener.bind(("127.0.0.1", port))
    listener.settimeout(timeout)
    return listener


if __name__ == "__main__":
    agent = Agent(RACK)
    with listen(int(sys.argv[1]), timeout=60) as listener:
        try:
            while True:
                answer_one(agent, listener)
        except socket.timeout:
            pass
