#!/usr/bin/env python3
"""Sends the built client each signal that it could catch. None may leave a closed area as OPEN.

A scene can't show this, since most signals do nothing there.
"""
import contextlib
import os
import signal
import socket
import subprocess
import time
from pathlib import Path

# These kill or freeze a program outright, or can't be caught in Stet.
OUTRIGHT = "KILL STOP TTIN TTOU ABRT TRAP ILL BUS FPE SEGV SYS STKFLT".split()
SIGNALS = signal.valid_signals() - {getattr(signal, f"SIG{name}", None) for name in OUTRIGHT}
HARMLESS = {signal.SIGWINCH, signal.SIGCHLD, signal.SIGCONT, signal.SIGURG}
OUTPUT = Path("boards")


def comes_to_show(*signs):
    deadline = time.monotonic() + 5
    while time.monotonic() < deadline:
        lines = [line for line in OUTPUT.read_text().splitlines() if "samish" in line]
        if lines and lines[-1].split()[0] in signs:
            return True
        time.sleep(0.01)
    return False


def is_safe_after(number, feed):
    command = [f"{os.environ['BIN']}/boat", "--server", f"127.0.0.1:{os.environ['PORT']}"]
    with OUTPUT.open("w") as output:
        # In a group of its own, as under a shell, the system lets it be suspended.
        boat = subprocess.Popen(command, stdout=output, process_group=0)
    try:
        with feed.accept()[0] as connection:
            connection.sendall(b"SNAPSHOT 1 1\nAREA samish OPEN\nHEARTBEAT 1 0\n")
            assert comes_to_show("OPEN")
            boat.send_signal(number)
            time.sleep(0.1)
            with contextlib.suppress(ConnectionError):
                connection.sendall(b"UPDATE 2 samish CLOSED\n")
            return comes_to_show("CLOSED") if number in HARMLESS else comes_to_show("CLOSED", "UNKNOWN")
    finally:
        boat.kill()
        boat.wait()


with socket.create_server(("127.0.0.1", int(os.environ["PORT"]))) as feed:
    feed.settimeout(10)
    for number in sorted(SIGNALS):
        assert is_safe_after(number, feed), f"the board is wrong after: {signal.strsignal(number)}"
