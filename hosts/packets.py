"""Reads SNMP requests and writes replies, for the pretend devices. It shares no code with the library."""

GET, GET_NEXT, GET_BULK = 0xA0, 0xA1, 0xA5
V1, V2C = b"\0", b"\1"

# Error statuses.
TOO_BIG, NO_SUCH_NAME, GENERAL_ERROR = 1, 2, 5

# What a binding has in place of a value.
NULL, NO_SUCH_OBJECT, NO_SUCH_INSTANCE, END_OF_VIEW = b"\5\0", b"\x80\0", b"\x81\0", b"\x82\0"


def element(tag, content):
    size = len(content)
    return bytes([tag, size] if size < 128 else [tag, 0x82, size >> 8, size & 255]) + content


def number(value, tag=0x02):
    return element(tag, value.to_bytes(value.bit_length() // 8 + 1, "big", signed=True))


def counter32(value):
    return number(value, 0x41)


def time_ticks(value):
    return number(value, 0x43)


def counter64(value):
    return number(value, 0x46)


def octets(content):
    return element(0x04, content)


def identifier(name):
    content = b""
    for arc in (40 * name[0] + name[1], *name[2:]):
        shifts = range((max(arc.bit_length(), 1) - 1) // 7 * 7, -1, -7)
        content += bytes(arc >> shift & 127 | (128 if shift else 0) for shift in shifts)
    return element(0x06, content)


def binding(name, value):
    return element(0x30, identifier(name) + value)


def split(data):
    """Returns the tag and the content of each element in `data`."""
    elements = []
    while data:
        start = 2 + (data[1] & 127 if data[1] > 127 else 0)
        end = start + (int.from_bytes(data[2:start], "big") if data[1] > 127 else data[1])
        elements.append((data[0], data[start:end]))
        data = data[end:]
    return elements


def read_identifier(content):
    arcs, arc = [], 0
    for byte in content:
        arc = arc << 7 | byte & 127
        if byte < 128:
            arcs.append(arc)
            arc = 0
    return (*divmod(arcs[0], 40), *arcs[1:])


class Request:
    """The parts of a get, a get-next or a get-bulk. Any other packet raises IndexError or ValueError."""

    def __init__(self, packet):
        [(tag, message)] = split(packet)
        (_, self.version), (_, self.community), (self.kind, body) = split(message)
        if tag != 0x30 or self.kind not in (GET, GET_NEXT, GET_BULK):
            raise ValueError("the packet isn't a request")

        (_, self.id), _, (_, repetitions), (_, bindings) = split(body)
        self.batch = int.from_bytes(repetitions, "big") if self.kind == GET_BULK else 1
        self.names = []
        for _, content in split(bindings):
            (_, name), _ = split(content)
            self.names.append(read_identifier(name))

    def reply(self, bindings, status=0, index=0, version=None, community=None):
        """Returns a reply with this request's id. Its version and community are the request's, unless they're given."""
        body = element(0x02, self.id) + number(status) + number(index) + element(0x30, b"".join(bindings))
        header = element(0x02, version or self.version) + octets(community or self.community)
        return element(0x30, header + element(0xA2, body))


def is_request(packet):
    try:
        return Request(packet).community == b"public"
    except (IndexError, ValueError):
        return False


def is_get(packet):
    return Request(packet).kind == GET
