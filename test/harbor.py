"""Helpers for the scripts that watch what a built boat writes."""
import contextlib
import fcntl
import os
import select
import signal
import socket
import struct
import subprocess
import tempfile
import termios
import time
from subprocess import DEVNULL, PIPE

FEED = int(os.environ["PORT"])
DESK = FEED + 1
TOKEN = "0123456789abcdef0123"
CANT_DRAW = "CAN'T DRAW: treat no area as open"
STOPPED = "STOPPED: treat no area as open"
BOAT = [f"{os.environ['BIN']}/boat", "--server", f"127.0.0.1:{FEED}"]


@contextlib.contextmanager
def running(command, **options):
    with subprocess.Popen(command, **options) as process:
        try:
            yield process
        finally:
            process.kill()


def enter(command):
    with socket.create_connection(("127.0.0.1", DESK), 30) as desk, desk.makefile() as replies:
        desk.sendall(f"TOKEN {TOKEN}\n{command}\n".encode())
        assert replies.readline() == "OK\n"
        return replies.readline().strip()


@contextlib.contextmanager
def fresh_server():
    """It starts at update 6, with bay, cove and spit open."""
    command = [os.environ["PROGRAM"], "--listen", f"127.0.0.1:{FEED}", "--desk", str(DESK)]
    environment = {**os.environ, "OFFICIALS": f"ann:{TOKEN}"}
    with (
        tempfile.TemporaryDirectory(dir=".") as folder,
        running(command, cwd=folder, env=environment, stdout=PIPE, stderr=DEVNULL) as server,
    ):
        for _ in ["feed", "desk"]:
            assert server.stdout.readline(), "the server didn't start"
        for area in ["bay", "cove", "spit"]:
            assert enter(f"ADD {area}").startswith("OK") and enter(f"REOPEN {area}").startswith("OK")
        yield


@contextlib.contextmanager
def on_a_terminal(command):
    """Runs the command on a terminal of 24 by 80, and gives the crew's end of that."""
    crew, program = os.openpty()
    fcntl.ioctl(crew, termios.TIOCSWINSZ, struct.pack("4H", 24, 80, 0, 0))
    streams = {"stdin": program, "stdout": program, "stderr": program}

    def take_terminal():
        fcntl.ioctl(0, termios.TIOCSCTTY, 0)
        heed_signals()

    with running(command, start_new_session=True, preexec_fn=take_terminal, **streams):
        try:
            yield crew
        finally:
            os.close(crew)
            os.close(program)


def heed_signals():
    """A script that's run in the background, or under nohup, would pass these on as ignored."""
    for number in [signal.SIGINT, signal.SIGQUIT, signal.SIGHUP]:
        signal.signal(number, signal.SIG_DFL)


def read_waiting(terminal, most=4096):
    return os.read(terminal, most) if select.select([terminal], [], [], 0)[0] else b""


def becomes_true(seconds, test):
    deadline = time.monotonic() + seconds
    while not test():
        if time.monotonic() > deadline:
            return False
        time.sleep(0.01)
    return True
