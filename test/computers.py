#!/usr/bin/env python3
"""Fills the built server with computer players, whose thinking mustn't hold up another table.

TABLES sets the number of games that are played to the end.
"""
import asyncio
import os
import re
import socket
import time
from concurrent.futures import ProcessPoolExecutor

from harness import HOST, MAX_CLIENTS, PORT, allow_files_for_a_full_server, play_until, running_server

TABLES = int(os.environ.get("TABLES", 200))


async def sit_with_five_computers(number):
    reader, writer = await asyncio.open_connection(HOST, PORT)
    writer.write(f"join t{number} ann\n".encode())
    writer.write("".join(f"bot r{seat}\n" for seat in range(1, 6)).encode())
    await reader.readuntil(b"r5 (computer). Anyone may type start.\n")
    return reader, writer


async def every_game_ends_with_all_its_chips():
    tables = [await sit_with_five_computers(number) for number in range(TABLES)]
    for told in await asyncio.gather(*(play_until(*table, "Final chips") for table in tables)):
        assert not re.search("Time's up|Waiting for", told), told
        line = told.splitlines()[-1]
        chips = [int(count) for count in re.findall(r" (\d+)[,.]", line)]
        assert len(chips) == 6 and sum(chips) == 360, line


async def a_full_kitchen_runs_out_of_time_at_once():
    tables = [await sit_with_five_computers(number) for number in range(MAX_CLIENTS - 2)]
    for _, writer in tables:
        writer.write(b"start\n")
    for reader, _ in tables:
        told = await reader.readuntil(b"The marbles leave the chute")
        assert len(re.findall(rb"\nr\d bets ", told)) == 15, told


def slowest_look():
    """Keeps looking at a table of its own, until someone else sits down there."""
    stream = socket.create_connection((HOST, PORT), 30).makefile("rw")
    print("join quiet bob", file=stream, flush=True)
    while "bob sits down" not in (line := stream.readline()):
        assert line
    slowest = 0
    while "cleo" not in line:
        time.sleep(0.01)
        asked = time.monotonic()
        print("look", file=stream, flush=True)
        assert "At the table: " in (line := stream.readline()), line
        slowest = max(slowest, time.monotonic() - asked)
    return slowest


def with_onlooker(load, *options):
    # The onlooker has a process of its own, so that it only times the server.
    with ProcessPoolExecutor(1) as pool, running_server(*options):
        onlooker = pool.submit(slowest_look)
        with socket.create_connection((HOST, PORT), 30) as cleo:
            asyncio.run(asyncio.wait_for(load(), 300))
            cleo.sendall(b"join quiet cleo\n")
            slowest = onlooker.result(30)
    print(f"{load.__name__}: the slowest look took {slowest:.3f}s")
    assert slowest < 1


if __name__ == "__main__":
    allow_files_for_a_full_server()
    with_onlooker(every_game_ends_with_all_its_chips, "--reveal-time", "0s")
    with_onlooker(a_full_kitchen_runs_out_of_time_at_once, "--move-time", "1s")
