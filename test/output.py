#!/usr/bin/env python3
"""Makes the built boat's writes fail, which a scene can't do."""
import resource
import time
from pathlib import Path
from subprocess import PIPE

from harbor import BOAT, becomes_true, enter, fresh_server, running

CANT_DRAW = "CAN'T DRAW: treat no area as open"
ALL_OPEN = ["OPEN     bay", "OPEN     cove", "OPEN     spit", "-- current, at update 6 --"]


def last_board(path):
    """Returns the lines of the board that the file ends with, without its time."""
    *boards, rest = path.read_text(errors="replace").split("\n\n")
    return boards[-1].rpartition("  ")[0].split("\n") if boards and not rest else []


def limit_file_size(boat, size):
    resource.prlimit(boat.pid, resource.RLIMIT_FSIZE, (size, resource.RLIM_INFINITY))


def draws_again_after_failed_writes():
    path = Path("boards")
    with path.open("w") as file, running(BOAT, stdout=file, stderr=PIPE, text=True) as boat:
        assert becomes_true(10, lambda: last_board(path) == ALL_OPEN)
        limit_file_size(boat, 1)
        assert enter("IMPOSE algae bay") == "OK 7"
        time.sleep(3)
        limit_file_size(boat, resource.RLIM_INFINITY)
        current = ["CLOSED   bay: algae", *ALL_OPEN[1:3], "-- current, at update 7 --"]
        assert becomes_true(2, lambda: last_board(path) == current), last_board(path)

        assert enter("ADD reef") == "OK 8"
        assert becomes_true(2, lambda: "CLOSED   reef" in last_board(path))
        boat.terminate()
        assert boat.communicate(timeout=10)[1].splitlines() == [CANT_DRAW] and boat.returncode == 0
        signs = [line.split()[0] for line in last_board(path)]
        assert signs == ["CLOSED", "UNKNOWN", "CLOSED", "UNKNOWN", "--"]


for test in [draws_again_after_failed_writes]:
    with fresh_server():
        test()
