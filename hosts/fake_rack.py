"""A pretend rack for trying rackpoll: an SNMP agent on the loopback address, with the community
"public". It shares no code with the library.

    python3 hosts/fake_rack.py PORT    # stops after a minute without a request
"""
import bisect
import socket
import sys

GET, GET_BULK = 0xA0, 0xA5


def element(tag, content):
    size = len(content)
    return bytes([tag, size] if size < 128 else [tag, 0x82, size >> 8, size & 255]) + content


def number(value, tag=0x02):
    return element(tag, value.to_bytes(value.bit_length() // 8 + 1, "big", signed=True))


def octets(content):
    return element(0x04, content)


def identifier(name):
    content = b""
    for arc in (40 * name[0] + name[1], *name[2:]):
        shifts = range((max(arc.bit_length(), 1) - 1) // 7 * 7, -1, -7)
        content += bytes(arc >> shift & 127 | (128 if shift else 0) for shift in shifts)
    return element(0x06, content)


def split(data):
    """Returns the tag and the content of each element in `data`."""
    elements = []
    while data:
        start = 2 + (data[1] & 127 if data[1] > 127 else 0)
        end = start + (int.from_bytes(data[2:start], "big") if data[1] > 127 else data[1])
        elements.append((data[0], data[start:end]))
        data = data[end:]
    return elements


def read_identifier(content):
    arcs, arc = [], 0
    for byte in content:
        arc = arc << 7 | byte & 127
        if byte < 128:
            arcs.append(arc)
            arc = 0
    return (*divmod(arcs[0], 40), *arcs[1:])


MIB_2 = (1, 3, 6, 1, 2, 1)
NAME, STATUS, BYTES_IN = (*MIB_2, 2, 2, 1, 2), (*MIB_2, 2, 2, 1, 8), (*MIB_2, 31, 1, 1, 1, 6)
BYTES_OUT, BYTES_IN_32, BYTES_OUT_32 = (*MIB_2, 31, 1, 1, 1, 10), (*MIB_2, 2, 2, 1, 10), (*MIB_2, 2, 2, 1, 16)
UPTIME = (*MIB_2, 1, 3, 0)
NEIGHBOR, OUTPUT = (*MIB_2, 4, 22, 1, 2), (*MIB_2, 33, 1, 4, 4, 1)
CHECK = (1, 3, 6, 1, 4, 1, 8072, 1, 3, 2, 3, 1, 1)

RACK = {
    UPTIME: number(24 * 60 * 60 * 100, 0x43),
    (*NAME, 1): octets(b"uplink"),
    (*NAME, 2): octets(b"nas"),
    (*NAME, 10): octets(b"camera"),
    (*STATUS, 1): number(1),
    (*STATUS, 2): number(2),
    (*STATUS, 9): number(2),
    (*STATUS, 10): number(1),
    (*BYTES_IN, 1): number(2**64 - 1, 0x46),
    (*BYTES_IN, 10): number(2**53 + 1, 0x46),
    (*BYTES_OUT, 1): number(7000, 0x46),
    (*BYTES_OUT, 10): number(300, 0x46),
    (*NEIGHBOR, 1, 192, 168, 0, 9): octets(bytes.fromhex("001b21abcdef")),
    (*NEIGHBOR, 1, 192, 168, 0, 10): octets(bytes.fromhex("001b21000102")),
    (*OUTPUT, 2, 1): number(230),
    (*OUTPUT, 2, 2): number(229),
    (*OUTPUT, 4, 2): number(85),
    (*CHECK, 3, *b"fan"): octets(b"1200 rpm"),
    (*CHECK, 4, *b"door"): octets(b"closed"),
}


class Agent:
    max_binding_bytes = 1400

    def __init__(self, values):
        self.values = values
        self.names = sorted(values)

    def after(self, name, is_v1):
        for at in range(bisect.bisect_right(self.names, name), len(self.names)):
            if not (is_v1 and self.values[self.names[at]][0] == 0x46):  # v1 has no Counter64.
                return self.names[at]

    def replies(self, request):
        """Returns the datagrams to send back for a get, a get-next or a get-bulk."""
        (_, version), (_, community), (kind, body) = split(split(request)[0][1])
        (_, request_id), _, (_, repetitions), (_, asked) = split(body)
        if community != b"public":
            return []

        def reply(bindings, status=0, index=0):
            body = element(0x02, request_id) + number(status) + number(index) + element(0x30, bindings)
            return [element(0x30, element(0x02, version) + octets(community) + element(0xA2, body))]

        is_v1 = version == b"\0"
        names = [read_identifier(split(binding)[0][1]) for _, binding in split(asked)]
        if kind == GET:
            absent = [at for at, name in enumerate(names) if name not in self.values]
            if absent and is_v1:
                return reply(asked, status=2, index=absent[0] + 1)
            return reply(b"".join(element(0x30, identifier(name) + self.values.get(name, b"\x80\0")) for name in names))

        bindings = b""
        for _ in range(int.from_bytes(repetitions, "big") if kind == GET_BULK else 1):
            for at, name in enumerate(names):
                found = self.after(name, is_v1)
                if not found and is_v1:
                    return reply(asked, status=2, index=at + 1)
                names[at] = found or name
                binding = element(0x30, identifier(names[at]) + (self.values[found] if found else b"\x82\0"))
                if len(bindings + binding) > self.max_binding_bytes:
                    return reply(bindings) if kind == GET_BULK else reply(b"", status=1)
                bindings += binding
        return reply(bindings)

    def answer_one(self, listener):
        request, sender = listener.recvfrom(65536)
        for reply in self.replies(request):
            listener.sendto(reply, sender)


def listen(port, timeout):
    listener = socket.socket(type=socket.SOCK_DGRAM)
    listener.bind(("127.0.0.1", port))
    listener.settimeout(timeout)
    return listener


if __name__ == "__main__":
    agent = Agent(RACK)
    with listen(int(sys.argv[1]), timeout=60) as listener:
        try:
            while True:
                agent.answer_one(listener)
        except socket.timeout:
            pass
