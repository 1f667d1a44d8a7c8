#!/usr/bin/env python3
"""Fills the built server with tables of six, at each of which all but one player walk away.

They're all made to leave at once, and come back for the result when their game is over.
"""
import asyncio
import os
import re
import resource
import subprocess

PORT = int(os.environ["PORT"])
MAX_CLIENTS = 5_000
KEY = re.compile(r"rejoin \S+ [0-9a-f]{32}\n")


async def read_until(reader, ending):
    return (await reader.readuntil(ending.encode())).decode()


async def sit(number):
    seats = []
    for seat in range(6):
        reader, writer = await asyncio.open_connection("127.0.0.1", PORT)
        writer.write(f"join {number:016} {seat:016}\n".encode())
        await read_until(reader, "sits down")
        seats.append((reader, writer))
    return seats


async def play(reader, writer):
    """Starts a game, and moves as soon as it's asked. Returns all that it's told."""
    writer.write(b"start\n")
    lines = [""]
    while not lines[-1].startswith("Game over"):
        line = (await reader.readline()).decode()
        assert line and not line.startswith("Sorry"), line
        if match := re.match(r"Your move: (pick|place)", line):
            writer.write(f"{match[1]} {lines[-1].split()[0]}\n".encode())
        elif match := re.match(r"Your move: bet (\w+)", line):
            writer.write(f"bet {match[1]} 5 3\n".encode())
        lines.append(line)
    return "".join(lines)


async def run_table(host, *others):
    told = await play(*host)
    assert told.count("Time's up") == 2 and told.count("has gone") == 5, told
    keys = KEY.findall(told)
    result = told[told.rindex("\n    1  "):]

    for reader, writer in others:
        opening = await read_until(reader, "To come back, type: ")
        parting = await read_until(reader, "\n")
        assert KEY.findall(opening) == KEY.findall(parting) and opening.count("Your move") == 2
        keys += KEY.findall(parting)
        writer.write(keys[-1].encode())
        assert result in await read_until(reader, "Your seat was given up")

    assert len(keys) == len(set(keys)) == 6, keys
    host[1].write(b"look\n")
    await read_until(host[0], result)


async def fill_the_kitchen():
    tables = [await sit(number) for number in range(MAX_CLIENTS // 6)]
    await asyncio.gather(*(run_table(*seats) for seats in tables))


# The server gives three quarters of its files to connections.
_, most_files = resource.getrlimit(resource.RLIMIT_NOFILE)
resource.setrlimit(resource.RLIMIT_NOFILE, (2 * MAX_CLIENTS, most_files))

options = ["--listen", f"127.0.0.1:{PORT}", "--move-time", "8s", "--reveal-time", "0s"]
server = subprocess.Popen([os.environ["PROGRAM"], *options], stdout=subprocess.PIPE)
try:
    assert server.stdout.readline().startswith(b"listening on"), "the server didn't start"
    asyncio.run(asyncio.wait_for(fill_the_kitchen(), 300))
finally:
    server.kill()
    server.wait()
