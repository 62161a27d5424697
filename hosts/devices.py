"""Pretend devices that several test files use. One that a single file needs stays in that file."""
from fake_rack import Agent
from packets import GET, Request, is_get, is_request


class Watched(Agent):
    """Keeps each packet that arrives. It doesn't answer if `ignores` is true of the batches so far."""

    def __init__(self, values, ignores=None):
        super().__init__(values)
        self.ignores, self.packets = ignores, []

    @property
    def requests(self):
        return [Request(packet) for packet in self.packets]

    @property
    def batches(self):
        """Each request's batch, which is 1 for a get-next and "get" for a get."""
        return ["get" if request.kind == GET else request.batch for request in self.requests]

    def replies(self, packet):
        self.packets.append(packet)
        if not is_request(packet) or (self.ignores and self.ignores(self.batches)):
            return []
        return super().replies(packet)


class Refusing(Watched):
    """Answers each of a walk's requests with this error status, and blames no column."""

    def __init__(self, values, status):
        super().__init__(values)
        self.status = status

    def replies(self, packet):
        replies = super().replies(packet)
        return replies if is_get(packet) else [Request(packet).reply([], self.status)]


class Stuck(Agent):
    """Says that what follows one identifier is that identifier again."""

    def __init__(self, values, stuck_at):
        super().__init__(values)
        self.stuck_at = stuck_at

    def after(self, name, is_v1):
        return name if name == self.stuck_at else super().after(name, is_v1)


class Changing:
    """A device that's one agent until its uptime has been asked for, and another from then on."""

    def __init__(self, earlier, later):
        self.agent, self.later = earlier, later

    def replies(self, packet):
        replies = self.agent.replies(packet)
        if is_get(packet):
            self.agent = self.later
        return replies


def with_changes(values, changes):
    """Returns a device with these values, some of which change once its uptime has been asked for."""
    return Changing(Agent(values), Agent({**values, **changes}))
