"""Runs the built rackpoll against a pretend device, over UDP. test/hosts.sh builds it."""
import socket
import subprocess
import tempfile

from fake_rack import answer_one, listen


def poll_into(out, device, table, version="v2c", community="public", program=("tmp/rackpoll",)):
    """Runs rackpoll with its output in `out`, and returns its exit status and errors."""
    with listen(0, timeout=0.01) as listener:
        command = [*program, "127.0.0.1", str(listener.getsockname()[1]), version, community, *table.split(" ")]
        with subprocess.Popen(command, stdout=out, stderr=subprocess.PIPE, text=True) as process:
            # The device also gets whatever rackpoll sent just before it ended.
            while True:
                has_ended = process.poll() is not None
                try:
                    answer_one(device, listener)
                except socket.timeout:
                    if has_ended:
                        return process.returncode, process.stderr.read()


def poll(device, table, version="v2c", community="public", program=("tmp/rackpoll",)):
    """Returns rackpoll's exit status, output and errors."""
    with tempfile.TemporaryFile("w+") as out:
        status, errors = poll_into(out, device, table, version, community, program)
        out.seek(0)
        return status, out.read(), errors


def poll_timed(device, table, version="v2c"):
    """Polls one of fake_time.py's devices, with a rackpoll on a pretend clock."""
    return poll(device, table, version, program=["tmp/rackpoll_fake_time"])


def run_on_port(port, version="v2c"):
    """Returns rackpoll's exit status, output and errors, with no device to answer it."""
    command = ["tmp/rackpoll", "127.0.0.1", str(port), version, "public", "ports"]
    process = subprocess.run(command, capture_output=True, text=True)
    return process.returncode, process.stdout, process.stderr
