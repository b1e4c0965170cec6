"""Helpers for the scripts that watch what a built boat writes."""
import contextlib
import os
import socket
import subprocess
import tempfile
import time
from subprocess import DEVNULL, PIPE

FEED = int(os.environ["PORT"])
DESK = FEED + 1
TOKEN = "0123456789abcdef0123"
BOAT = [f"{os.environ['BIN']}/boat", "--server", f"127.0.0.1:{FEED}"]


@contextlib.contextmanager
def running(command, **options):
    with subprocess.Popen(command, **options) as process:
        try:
            yield process
        finally:
            process.kill()


def enter(command):
    with socket.create_connection(("127.0.0.1", DESK), 30) as desk, desk.makefile() as replies:
        desk.sendall(f"TOKEN {TOKEN}\n{command}\n".encode())
        assert replies.readline() == "OK\n"
        return replies.readline().strip()


@contextlib.contextmanager
def fresh_server():
    """It starts at update 6, with bay, cove and spit open."""
    command = [os.environ["PROGRAM"], "--listen", f"127.0.0.1:{FEED}", "--desk", str(DESK)]
    environment = {**os.environ, "OFFICIALS": f"ann:{TOKEN}"}
    with (
        tempfile.TemporaryDirectory(dir=".") as folder,
        running(command, cwd=folder, env=environment, stdout=PIPE, stderr=DEVNULL) as server,
    ):
        for _ in ["feed", "desk"]:
            assert server.stdout.readline(), "the server didn't start"
        for area in ["bay", "cove", "spit"]:
            assert enter(f"ADD {area}").startswith("OK") and enter(f"REOPEN {area}").startswith("OK")
        yield


def becomes_true(seconds, test):
    deadline = time.monotonic() + seconds
    while not test():
        if time.monotonic() > deadline:
            return False
        time.sleep(0.01)
    return True
