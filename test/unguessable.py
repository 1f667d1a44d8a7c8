#!/usr/bin/env python3
"""Starts the same game on two runs of the built server, which mustn't repeat a key or a pack.

The tests in src/ are given their random numbers, so they can't show that the real ones differ.
"""
import re
import socket

from harness import HOST, PORT, running_server


def read_until(stream, ending):
    text = ""
    while ending not in text:
        line = stream.readline()
        assert line, text
        text += line
    return text


def first_screens():
    with running_server():
        players = []
        for name in ["ann", "bob", "cleo"]:
            stream = socket.create_connection((HOST, PORT), 30).makefile("rw")
            print(f"join oak {name}", file=stream, flush=True)
            read_until(stream, "sits down")
            players.append(stream)
        print("start", file=players[0], flush=True)
        return [read_until(stream, "Your move") for stream in players]


runs = [first_screens(), first_screens()]
keys = {re.search(r"rejoin oak ([0-9a-f]{32})\n", screen)[1] for run in runs for screen in run}
assert len(keys) == 6, keys
deals = [[screen.split("This pack has:")[1] for screen in run] for run in runs]
assert deals[0] != deals[1], deals
