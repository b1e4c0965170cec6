#!/usr/bin/env python3
"""Runs the built programs on real sockets, with the most areas and causes, and a full feed."""
import asyncio
import contextlib
import resource
import signal
import socket
import tempfile
import time
from concurrent.futures import ThreadPoolExecutor
from subprocess import PIPE

from harbor import AS_ANN, BOAT, DESK, FEED, OFFICIAL, TOKEN, enter, enter_all, running_server

AREAS = [f"{i:064}" for i in range(2000)]
REASON = "x" * 200
servers = contextlib.ExitStack()
clients = []


def start_server(folder, **options):
    return servers.enter_context(running_server(folder, **options))


def restart_after_a_kill(server, folder):
    server.kill()
    server.wait()
    return start_server(folder)


def stop(server):
    server.terminate()
    assert server.wait(30) == 0


async def launch(*command):
    client = await asyncio.create_subprocess_exec(*command, stdout=PIPE, env=AS_ANN)
    clients.append(client)
    return client


def enter_together(commands, first_number):
    """Shares the commands among 20 connections."""
    with ThreadPoolExecutor(20) as officials:
        shares = officials.map(enter_all, [commands[i::20] for i in range(20)])
    expected = {f"OK {first_number + i}" for i in range(len(commands))}
    assert {reply for share in shares for reply in share} == expected


async def connect_boat(number):
    reader, writer = await asyncio.open_connection("127.0.0.1", FEED, limit=1 << 20)
    snapshot = await reader.readuntil(b"HEARTBEAT")
    assert snapshot.startswith(f"SNAPSHOT {number} 2000\n".encode())
    assert snapshot.count(b"\nAREA ") == 2000
    return reader, writer


def connect_stalled_boat():
    boat = socket.socket()
    boat.setsockopt(socket.SOL_SOCKET, socket.SO_RCVBUF, 4096)
    boat.connect(("127.0.0.1", FEED))
    return boat


async def wait_for_line(stream, start):
    while not (line := await stream.readline()).startswith(start.encode()):
        assert line, f"it ended before {start}"


async def run_at_full_size():
    folder = tempfile.mkdtemp(dir=".")
    server = start_server(folder)
    enter_together([f"ADD {area} {REASON}" for area in AREAS], 1)
    assert enter("ADD one-more") == "ERR too_many_areas"

    # These updates come to 6 MB, which is more than the system buffers for a stalled boat.
    stalled = [connect_stalled_boat() for _ in range(20)]
    enter_together([f"CLOSE {area} {REASON}" for area in AREAS * 10], 2001)

    boats = await asyncio.gather(*(connect_boat(22000) for _ in range(200)))
    client = await launch(*BOAT)
    assert enter_all([f"REOPEN {AREAS[0]}", f"REOPEN {AREAS[1]}"]) == ["OK 22001", "OK 22002"]
    await wait_for_line(client.stdout, "-- current, at update 22002")

    started = time.monotonic()
    official = await launch(*OFFICIAL, "close", AREAS[0])
    assert await official.wait() == 0
    for reader, _ in boats:
        await wait_for_line(reader, f"UPDATE 22003 {AREAS[0]} CLOSED\n")
    await wait_for_line(client.stdout, f"CLOSED   {AREAS[0]}\n")
    elapsed = time.monotonic() - started
    print(f"a closure reached {len(boats)} boats in {elapsed:.3f} s, past {len(stalled)} stalled")
    assert elapsed < 5

    server.kill()
    server.wait()
    await wait_for_line(client.stdout, f"UNKNOWN  {AREAS[1]}\n")
    server = start_server(folder)
    await wait_for_line(client.stdout, "-- current, at update 22003")

    client.send_signal(signal.SIGINT)
    last_board = (await client.communicate())[0].decode()
    assert f"UNKNOWN  {AREAS[1]}\n" in last_board and "OPEN" not in last_board
    stop(server)


async def run_tool(*arguments):
    tool = await launch(*OFFICIAL, *arguments)
    output = (await tool.communicate())[0].decode()
    assert tool.returncode == 0
    return output.splitlines()


async def run_with_the_most_causes():
    folder = tempfile.mkdtemp(dir=".")
    server = start_server(folder)
    enter_together([f"ADD {area} {REASON}" for area in AREAS], 1)
    assert enter_all([f"IMPOSE storm {','.join(AREAS)}"] * 2) == ["ERR too_many_named"] * 2

    # A boat keeps up while one official enters the longest commands as fast as they're taken.
    causes = [str(i) * 20 for i in range(8)]
    hundreds = [",".join(AREAS[i : i + 100]) for i in range(0, 2000, 100)]
    commands = [f"IMPOSE {cause} {names} {REASON}" for cause in causes for names in hundreds]
    reader, _ = await connect_boat(2000)
    last_update = f"UPDATE 18000 {AREAS[-1]} CLOSED {'; '.join(causes)}; general\n"
    started = time.monotonic()
    entering = asyncio.to_thread(enter_all, commands)
    replies, _ = await asyncio.gather(entering, wait_for_line(reader, last_update))
    assert replies == [f"OK {number}" for number in range(2100, 18001, 100)]
    print(f"{len(commands)} commands for 100 areas took {time.monotonic() - started:.3f} s")

    server = restart_after_a_kill(server, folder)
    started = time.monotonic()
    listed = [line.split(" ") for line in await run_tool("list")]
    print(f"{len(listed)} closures were listed in {time.monotonic() - started:.3f} s")
    assert [words[:4] + words[5:] for words in listed] == [
        ["CLOSURE", area, cause, "ann", REASON] for area in AREAS for cause in [*causes, "general"]
    ]

    lifted = await run_tool("lift", causes[0], hundreds[0])
    assert lifted == ["entered as update 18100", f"still closed: {hundreds[0]}"]
    stop(server)


async def read_updates(reader, count):
    updates = []
    while len(updates) < count:
        line = (await reader.readline()).decode()
        assert line, "a boat was disconnected"
        if line.startswith("UPDATE"):
            updates.append(line)
    return updates


async def run_with_all_areas():
    folder = tempfile.mkdtemp(dir=".")
    server = start_server(folder)
    enter_together([f"ADD {area} {REASON}" for area in AREAS], 1)
    causes = [str(i) * 20 for i in range(8)]
    replies = enter_all([f"IMPOSE {cause} ALL {REASON}" for cause in causes[:7]])
    assert replies == [f"OK {number}" for number in range(4000, 16001, 2000)]

    # The boats get every update on the connections that they have, though another command follows.
    boats = await asyncio.gather(*(connect_boat(16000) for _ in range(50)))
    started = time.monotonic()
    commands = [f"IMPOSE {causes[7]} ALL {REASON}", f"CLOSE {AREAS[0]}"]
    assert await asyncio.to_thread(enter_all, commands) == ["OK 18000", "OK 18001"]
    print(f"every area was given its ninth closure in {time.monotonic() - started:.3f} s")
    status = f"CLOSED {'; '.join(causes)}; general"
    expected = [f"UPDATE {16001 + i} {area} {status}\n" for i, area in enumerate(AREAS + AREAS[:1])]
    for reader, _ in boats:
        assert await read_updates(reader, 2001) == expected

    server = restart_after_a_kill(server, folder)
    client = await launch(*BOAT, AREAS[-1])
    await wait_for_line(client.stdout, "-- current, at update 18001")
    lifted = await run_tool("lift", causes[0], "ALL")
    assert lifted == ["entered as update 20001", f"still closed: {','.join(AREAS)}"]
    boards = await client.stdout.readuntil(b"-- current, at update 20001")
    assert b"NOT CURRENT" not in boards
    assert f"CLOSED   {AREAS[-1]}: {'; '.join(causes[1:])}; general\n".encode() in boards

    client.terminate()
    assert await client.wait() == 0
    stop(server)


def allow_few_files():
    resource.setrlimit(resource.RLIMIT_NOFILE, (512, 512))


async def run_with_a_full_feed():
    server = start_server(tempfile.mkdtemp(dir="."), preexec_fn=allow_few_files)
    assert enter_all(["ADD samish", "REOPEN samish"]) == ["OK 1", "OK 2"]

    # There are more boats than the server has files, so it has to hang up on some.
    boats = []
    for _ in range(600):
        reader, writer = await asyncio.open_connection("127.0.0.1", FEED)
        with contextlib.suppress(ConnectionResetError):
            if await reader.readline() == b"SNAPSHOT 2 1\n":
                boats.append((reader, writer))
                continue
        writer.close()
    print(f"the feed was full at {len(boats)} boats")
    assert 200 <= len(boats) < 512

    # Every place at the desk still works, and no boat has lost its place to a later one.
    officials = [await asyncio.open_connection("127.0.0.1", DESK) for _ in range(63)]
    for reader, writer in officials:
        writer.write(f"TOKEN {TOKEN}\n".encode())
        assert await reader.readline() == b"OK\n"
    assert enter("CLOSE samish") == "OK 3"
    for reader, _ in boats:
        await wait_for_line(reader, "UPDATE 3 samish CLOSED\n")

    stop(server)


async def run():
    try:
        await asyncio.wait_for(run_at_full_size(), 240)
        await asyncio.wait_for(run_with_the_most_causes(), 120)
        await asyncio.wait_for(run_with_all_areas(), 120)
        await asyncio.wait_for(run_with_a_full_feed(), 60)
    finally:
        servers.close()
        for client in clients:
            if client.returncode is None:
                client.kill()


asyncio.run(run())
