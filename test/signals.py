#!/usr/bin/env python3
"""Sends the built client each signal that it could catch. None may leave a closed area as OPEN,
and each that ends it has to be announced, whatever has become of its output.

A scene can't show this, since most signals do nothing there.
"""
import contextlib
import fcntl
import resource
import signal
import socket
import subprocess
import time
from pathlib import Path
from subprocess import PIPE

from harbor import BOAT, CANT_DRAW, FEED, STOPPED, becomes_true, heed_signals, running

# These kill or freeze a program outright, or can't be caught in Stet.
OUTRIGHT = "KILL STOP TTIN TTOU ABRT TRAP ILL BUS FPE SEGV SYS STKFLT".split()
SIGNALS = signal.valid_signals() - {getattr(signal, f"SIG{name}", None) for name in OUTRIGHT}

# The boat runs on after these. In Stet, PIPE and XFSZ only ever show as a write that fails.
HARMLESS = {getattr(signal, f"SIG{name}") for name in "WINCH CHLD CONT URG PIPE XFSZ".split()}
OUTPUT = Path("boards")


def last_sign():
    lines = [line for line in OUTPUT.read_text().splitlines() if "samish" in line]
    return lines[-1].split()[0] if lines else None


def comes_to_show(*signs):
    return becomes_true(5, lambda: last_sign() in signs)


def is_safe_after(number, feed):
    with OUTPUT.open("w") as output:
        # In a group of its own, as under a shell, the system lets it be suspended.
        boat = subprocess.Popen(BOAT, stdout=output, stderr=subprocess.DEVNULL, process_group=0)
    try:
        with feed.accept()[0] as connection:
            connection.sendall(b"SNAPSHOT 1 1\nAREA samish OPEN\nHEARTBEAT 1 0\n")
            assert comes_to_show("OPEN")
            boat.send_signal(number)
            time.sleep(0.1)
            with contextlib.suppress(ConnectionError):
                connection.sendall(b"UPDATE 2 samish CLOSED\n")
            return comes_to_show("CLOSED") if number in HARMLESS else comes_to_show("CLOSED", "UNKNOWN")
    finally:
        boat.kill()
        boat.wait()


def stall(boat, connection):
    """Gives the boat more to write than its pipe holds."""
    room = fcntl.fcntl(boat.stdout, fcntl.F_SETPIPE_SZ, 4096)
    for update in range(2, room // 100):
        connection.sendall(f"UPDATE {update} area-{update} CLOSED {'x' * 200}\n".encode())


def check_last_words(fate, feed):
    """Has a boat for each signal, whose output works, is stalled, is unread or is a full file."""
    with contextlib.ExitStack() as stack:
        boats = {}
        for number in SIGNALS - HARMLESS:
            output = stack.enter_context(OUTPUT.open("w")) if fate == "full" else PIPE
            options = {"stdout": output, "stderr": PIPE, "preexec_fn": heed_signals, "text": True}
            boat = boats[number] = stack.enter_context(running(BOAT, process_group=0, **options))
            connection = stack.enter_context(feed.accept()[0])
            connection.sendall(b"SNAPSHOT 1 1\nAREA samish OPEN\nHEARTBEAT 1 0\n")
            if fate == "full":
                assert comes_to_show("OPEN")
                resource.prlimit(boat.pid, resource.RLIMIT_FSIZE, (1, 1))
            else:
                assert any(line.startswith("-- current") for line in boat.stdout)
            if fate == "unread":
                boat.stdout.close()
            if fate == "stalled":
                stall(boat, connection)

        time.sleep(0.2)
        for number, boat in boats.items():
            boat.send_signal(number)

        last_words = f"{STOPPED}\n{CANT_DRAW}\n" if fate == "full" else f"{STOPPED}\n"
        for number, boat in boats.items():
            ending = (boat.wait(10), boat.stderr.read())
            assert ending == (int(fate != "works"), last_words), (fate, number, ending)
            if fate == "works":
                assert "UNKNOWN  samish" in boat.stdout.read()


def check_second_ctrl_c(feed):
    """That ends a boat at once, while it's still waiting to write its last board."""
    options = {"stdout": PIPE, "stderr": PIPE, "preexec_fn": heed_signals, "text": True}
    with running(BOAT, **options) as boat, feed.accept()[0] as connection:
        connection.sendall(b"SNAPSHOT 1 1\nAREA samish OPEN\nHEARTBEAT 1 0\n")
        assert any(line.startswith("-- current") for line in boat.stdout)
        stall(boat, connection)
        for _ in range(2):
            time.sleep(0.7)
            boat.send_signal(signal.SIGINT)
        assert boat.wait(10) != 0 and boat.stderr.read() == f"{STOPPED}\n"


with socket.create_server(("127.0.0.1", FEED)) as feed:
    feed.settimeout(10)
    for number in sorted(SIGNALS):
        assert is_safe_after(number, feed), f"the board is wrong after: {signal.strsignal(number)}"
    for fate in ["works", "stalled", "unread", "full"]:
        check_last_words(fate, feed)
    check_second_ctrl_c(feed)
