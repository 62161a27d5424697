"""What rackpoll prints, for the tests to expect."""
import errno
import os

PORTS_HEADING = "port\tname\tstatus\tbytes in\n"
NEIGHBORS_HEADING = "port\taddress\thardware\n"
POWER_HEADING = "line\tvolts\twatts\n"
TRAFFIC_HEADING = "port\tname\tbytes in/s\tbytes out/s\n"

USAGE = (
    "usage: rackpoll HOST PORT v1|v2c COMMUNITY ports|neighbors|power|checks\n"
    "       rackpoll HOST PORT v1|v2c COMMUNITY traffic SECONDS (1 to 3600)\n"
)
DAMAGED = "the packet isn't one complete SNMP message\n"
NO_REPLY = f"no reply: {os.strerror(errno.ETIMEDOUT)}\n"
CONNECTION_REFUSED = f"no reply: {os.strerror(errno.ECONNREFUSED)}\n"
NOTHING_FITS = "the device can't fit even one value in a reply\n"
TOO_LONG = "the walk is too long\n"
NO_UPTIME = "the uptime couldn't be read: the device's reply has none\n"
UPTIME_TIMED_OUT = f"the uptime couldn't be read: {os.strerror(errno.ETIMEDOUT)}\n"
CLOCKS_DISAGREE = "the device's clock and mine disagree\n"
SKEW_WARNING = "timeouts may have skewed the rates: try a longer wait\n"
UNWRITTEN = "the table couldn't be written\n"


def rates_in(output):
    return [cell for line in output.splitlines()[1:] for cell in line.split("\t")[2:]]
