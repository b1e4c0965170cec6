#!/usr/bin/env python3
"""Makes the built boat's writes fail or lag in ways that a scene can't."""
import contextlib
import os
import re
import resource
import select
import shlex
import time
from pathlib import Path
from subprocess import PIPE

from harbor import BOAT, CANT_DRAW, STOPPED
from harbor import becomes_true, enter, fresh_server, on_a_terminal, read_waiting, running

ALL_OPEN = ["OPEN     bay", "OPEN     cove", "OPEN     spit", "-- current, at update 6 --"]


def last_board(path):
    """Returns the lines of the board that the file ends with, without its time."""
    *boards, rest = path.read_text(errors="replace").split("\n\n")
    return boards[-1].rpartition("  ")[0].split("\n") if boards and not rest else []


def limit_file_size(boat, size):
    resource.prlimit(boat.pid, resource.RLIMIT_FSIZE, (size, resource.RLIM_INFINITY))


def draws_again_after_failed_writes():
    path = Path("boards")
    with path.open("w") as file, running(BOAT, stdout=file, stderr=PIPE, text=True) as boat:
        assert becomes_true(10, lambda: last_board(path) == ALL_OPEN)
        limit_file_size(boat, 1)
        assert enter("IMPOSE algae bay") == "OK 7"
        time.sleep(3)
        limit_file_size(boat, resource.RLIM_INFINITY)
        current = ["CLOSED   bay: algae", *ALL_OPEN[1:3], "-- current, at update 7 --"]
        assert becomes_true(2, lambda: last_board(path) == current), last_board(path)

        assert enter("ADD reef") == "OK 8"
        assert becomes_true(2, lambda: "CLOSED   reef" in last_board(path))
        boat.terminate()
        assert boat.communicate(timeout=10)[1].splitlines() == [CANT_DRAW, STOPPED]
        assert boat.returncode == 0
        signs = [line.split()[0] for line in last_board(path)]
        assert signs == ["CLOSED", "UNKNOWN", "CLOSED", "UNKNOWN", "--"]


def recovers_wherever_writes_stop():
    """Each boat's file fills up after a different number of bytes, from none to a whole board."""
    with contextlib.ExitStack() as stack:
        boats = {}
        for room in range(110):
            path = Path(f"boards-{room}")
            with path.open("a" if room % 2 else "w") as file:
                boats[path] = stack.enter_context(running(BOAT, stdout=file, stderr=PIPE, text=True))
        assert becomes_true(30, lambda: all(last_board(path) == ALL_OPEN for path in boats))

        # The second time, they also get a little more room, and run out again.
        for number, extras in [(8, [0]), (10, [0, 5])]:
            sizes = {path: path.stat().st_size for path in boats}
            for extra in extras:
                for room, (path, boat) in enumerate(boats.items()):
                    limit_file_size(boat, sizes[path] + room + extra)
                if extra == 0:
                    assert enter("IMPOSE algae bay 貝毒 found") == f"OK {number - 1}"
                for room, path in enumerate(boats):
                    assert becomes_true(10, lambda: path.stat().st_size == sizes[path] + room + extra)

            for boat in boats.values():
                assert select.select([boat.stderr], [], [], 10)[0], "it didn't say that it can't draw"
                assert boat.stderr.readline() == f"{CANT_DRAW}\n"
            assert enter("IMPOSE algae bay") == f"OK {number}"
            for boat in boats.values():
                limit_file_size(boat, resource.RLIM_INFINITY)

            current = ["CLOSED   bay: algae", *ALL_OPEN[1:3], f"-- current, at update {number} --"]
            earlier = ["CLOSED   bay: algae (貝毒 found)", f"-- current, at update {number - 1} --"]
            for path in boats:
                assert becomes_true(2, lambda: last_board(path) == current), path.read_bytes()
                for line in path.read_bytes()[sizes[path] :].decode().splitlines():
                    assert re.sub(r"  \S{19}Z$", "", line) in ["", *current, *earlier], line

        for boat in boats.values():
            boat.kill()
            assert boat.stderr.read() == ""


def starts_afresh_in_a_file_that_was_emptied():
    path = Path("emptied")
    with path.open("a") as file, running(BOAT, stdout=file, stderr=file) as boat:
        assert becomes_true(10, lambda: last_board(path) == ALL_OPEN)
        limit_file_size(boat, path.stat().st_size + 3)
        assert enter("CLOSE bay") == "OK 7"
        assert becomes_true(10, lambda: path.read_text().endswith("CLO"))
        time.sleep(0.5)
        path.write_text("")
        current = ["CLOSED   bay", *ALL_OPEN[1:3], "-- current, at update 7 --"]
        assert becomes_true(2, lambda: last_board(path) == current)
        assert path.read_text().startswith("CLOSED   bay\n")


def has_the_last_word_after_ctrl_c_on_tee():
    seen = bytearray()

    def has_shown(text):
        seen.extend(read_waiting(terminal))
        return text.encode() in seen

    with on_a_terminal(["sh", "-c", f"trap : INT; {shlex.join(BOAT)} | tee log; echo prompt"]) as terminal:
        assert becomes_true(10, lambda: has_shown("current, at update 6"))
        os.write(terminal, b"\x03")
        assert becomes_true(10, lambda: has_shown("prompt"))
        assert STOPPED in seen.decode().rpartition("OPEN")[2], seen


def keeps_up_on_a_slow_terminal():
    """Scenes check what's on the screen. This checks that a real terminal's buffer doesn't fill."""
    for index in range(17):
        assert enter(f"ADD area-{index:02} heavy rain upstream").startswith("OK")

    def read_slowly(seconds):
        seen = b""
        for _ in range(10 * seconds):
            time.sleep(0.1)
            seen += read_waiting(terminal, 24)
        return seen

    with on_a_terminal(BOAT) as terminal:
        assert b"OPEN     bay" in read_slowly(15)
        assert enter("IMPOSE algae bay") == "OK 24"
        _, closure, after = read_slowly(9).partition(b"CLOSED   bay: algae")
        assert closure and b"OPEN     bay" not in after


for test in [
    draws_again_after_failed_writes,
    recovers_wherever_writes_stop,
    starts_afresh_in_a_file_that_was_emptied,
    has_the_last_word_after_ctrl_c_on_tee,
    keeps_up_on_a_slow_terminal,
]:
    with fresh_server():
        test()
