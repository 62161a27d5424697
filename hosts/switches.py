"""The values that the tests' pretend switches hold, by identifier. An Agent serves them."""
from fake_rack import BYTES_IN, BYTES_IN_32, BYTES_OUT, BYTES_OUT_32, NAME, STATUS, UPTIME
from output import PORTS_HEADING, TRAFFIC_HEADING
from packets import counter32, counter64, number, octets, time_ticks

# An uptime is in hundredths of a second.
HOUR = 60 * 60 * 100
DAY = 24 * HOUR

STEADY_RATE = 1_000_000


def column_of(column, values, before=()):
    """Returns these values as a column's cells. Each index is `before` and then a number from 1."""
    return {(*column, *before, 1 + at): value for at, value in enumerate(values)}


def switch(names, statuses=(), bytes_in=(), bytes_out=(), bytes_in_32=(), bytes_out_32=(), uptime=DAY):
    """Each list fills a column from port 1 on, and the ports after its end have no value there."""
    return {
        UPTIME: time_ticks(uptime),
        **column_of(NAME, map(octets, names)),
        **column_of(STATUS, map(number, statuses)),
        **column_of(BYTES_IN, map(counter64, bytes_in)),
        **column_of(BYTES_OUT, map(counter64, bytes_out)),
        **column_of(BYTES_IN_32, map(counter32, bytes_in_32)),
        **column_of(BYTES_OUT_32, map(counter32, bytes_out_32)),
    }


ONE_PORT = switch([b"uplink"], statuses=[1], bytes_in=[5], bytes_out=[5])
ONE_PORT_TABLE = PORTS_HEADING + '1\t"uplink"\t1\t5\n'
ONE_PORT_RATES = TRAFFIC_HEADING + '1\t"uplink"\t0.000\t0.000\n'

# The second port only has 32-bit counters, so it has no rates over v2c.
TWO_PORTS = switch([b"uplink", b"nas"], bytes_in=[5], bytes_out=[5],
                   bytes_in_32=[2**32 - 5] * 2, bytes_out_32=[2**32 - 5] * 2)
TWO_PORTS_RATES = ONE_PORT_RATES + '2\t"nas"\tmissing\tmissing\n'


def many_ports(count):
    """Each port has a long name, and the other two columns of `ports`."""
    ports = range(1, count + 1)
    names = [b"GigabitEthernet1/0/%d Interface" % port for port in ports]
    return switch(names, statuses=[1] * count, bytes_in=[2**40 + port for port in ports])


def many_ports_table(count):
    rows = (f'{port}\t"GigabitEthernet1/0/{port} Interface"\t1\t{2**40 + port}\n' for port in range(1, count + 1))
    return PORTS_HEADING + "".join(rows)


def steady_ports(count, ms, uptime):
    """Each port has carried STEADY_RATE bytes a second, both ways, for this long."""
    names = [b"p%d" % port for port in range(1, count + 1)]
    carried = [STEADY_RATE * ms // 1000] * count
    wrapped = [total % 2**32 for total in carried]
    return switch(names, bytes_in=carried, bytes_out=carried, bytes_in_32=wrapped, bytes_out_32=wrapped, uptime=uptime)
