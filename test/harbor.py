"""Helpers for the scripts that run the built programs."""
import contextlib
import fcntl
import os
import select
import signal
import socket
import struct
import subprocess
import tempfile
import termios
import time
from subprocess import DEVNULL, PIPE

FEED = int(os.environ["PORT"])
DESK = FEED + 1
TOKEN = "0123456789abcdef0123"
CANT_DRAW = "CAN'T DRAW: treat no area as open"
STOPPED = "STOPPED: treat no area as open"
SERVER = [os.environ["PROGRAM"], "--listen", f"127.0.0.1:{FEED}", "--desk", str(DESK)]
BOAT = [f"{os.environ['BIN']}/boat", "--server", f"127.0.0.1:{FEED}"]
OFFICIAL = [f"{os.environ['BIN']}/official", "--desk", str(DESK)]
AS_ANN = {**os.environ, "OFFICIALS": f"ann:{TOKEN}", "TOKEN": TOKEN}


@contextlib.contextmanager
def running(command, **options):
    with subprocess.Popen(command, **options) as process:
        try:
            yield process
        finally:
            process.kill()


@contextlib.contextmanager
def running_server(folder, **options):
    """Gives the server once it's listening. It keeps its data in the folder."""
    streams = {"stdout": PIPE, "stderr": DEVNULL, "bufsize": 0}
    with running(SERVER, cwd=folder, env=AS_ANN, **streams, **options) as server:
        for _ in ["feed", "desk"]:
            assert select.select([server.stdout], [], [], 60)[0], "the server hung as it started"
            assert server.stdout.readline(), "the server didn't start"
        yield server


def enter_all(commands):
    """Has ann send the commands on one connection, and returns the replies."""
    with socket.create_connection(("127.0.0.1", DESK), 30) as desk, desk.makefile() as replies:
        desk.sendall("".join(f"{line}\n" for line in [f"TOKEN {TOKEN}", *commands]).encode())
        assert replies.readline() == "OK\n"
        return [replies.readline().strip() for _ in commands]


def enter(command):
    return enter_all([command])[0]


@contextlib.contextmanager
def fresh_server():
    """It starts at update 6, with bay, cove and spit open."""
    with tempfile.TemporaryDirectory(dir=".") as folder, running_server(folder) as server:
        for area in ["bay", "cove", "spit"]:
            assert enter(f"ADD {area}").startswith("OK") and enter(f"REOPEN {area}").startswith("OK")
        yield server


@contextlib.contextmanager
def on_a_terminal(command):
    """Runs the command on a terminal of 24 by 80, and gives the crew's end of that."""
    crew, program = os.openpty()
    fcntl.ioctl(crew, termios.TIOCSWINSZ, struct.pack("4H", 24, 80, 0, 0))
    streams = {"stdin": program, "stdout": program, "stderr": program}

    def take_terminal():
        fcntl.ioctl(0, termios.TIOCSCTTY, 0)
        heed_signals()

    with running(command, start_new_session=True, preexec_fn=take_terminal, **streams):
        try:
            yield crew
        finally:
            os.close(crew)
            os.close(program)


def heed_signals():
    """A script that's run in the background, or under nohup, would pass these on as ignored."""
    for number in [signal.SIGINT, signal.SIGQUIT, signal.SIGHUP]:
        signal.signal(number, signal.SIG_DFL)


def read_waiting(terminal, most=4096):
    return os.read(terminal, most) if select.select([terminal], [], [], 0)[0] else b""


def becomes_true(seconds, test):
    deadline = time.monotonic() + seconds
    while not test():
        if time.monotonic() > deadline:
            return False
        time.sleep(0.01)
    return True
