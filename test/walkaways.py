#!/usr/bin/env python3
"""Fills the built server with tables of six, at each of which all but one player walk away.

They're all made to leave at once, and come back for the result when their game is over.
"""
import asyncio
import re

from harness import HOST, MAX_CLIENTS, PORT, allow_files_for_a_full_server, play_until, running_server

KEY = re.compile(r"rejoin \S+ [0-9a-f]{32}\n")


async def read_until(reader, ending):
    return (await reader.readuntil(ending.encode())).decode()


async def sit(number):
    seats = []
    for seat in range(6):
        reader, writer = await asyncio.open_connection(HOST, PORT)
        writer.write(f"join {number:016} {seat:016}\n".encode())
        await read_until(reader, "sits down")
        seats.append((reader, writer))
    return seats


async def run_table(host, *others):
    told = await play_until(*host, "Game over")
    assert told.count("Time's up") == 2 and told.count("has gone") == 5, told
    keys = KEY.findall(told)
    result = told[told.rindex("\n    1  "):]

    for reader, writer in others:
        opening = await read_until(reader, "To come back, type: ")
        parting = await read_until(reader, "\n")
        assert KEY.findall(opening) == KEY.findall(parting) and opening.count("Your move") == 2
        keys += KEY.findall(parting)
        writer.write(keys[-1].encode())
        assert result in await read_until(reader, "Your seat was given up")

    assert len(keys) == len(set(keys)) == 6, keys
    host[1].write(b"look\n")
    await read_until(host[0], result)


async def fill_the_kitchen():
    tables = [await sit(number) for number in range(MAX_CLIENTS // 6)]
    await asyncio.gather(*(run_table(*seats) for seats in tables))


allow_files_for_a_full_server()
with running_server("--move-time", "8s", "--reveal-time", "0s"):
    asyncio.run(asyncio.wait_for(fill_the_kitchen(), 300))
