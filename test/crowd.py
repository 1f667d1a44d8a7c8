#!/usr/bin/env python3
"""Takes the built server to its limits, where the memory that it uses is real."""
import os
import socket
import subprocess

PORT = int(os.environ["PORT"])
MAX_TABLES = 10_000


class Client:
    def __init__(self):
        self.socket = socket.create_connection(("127.0.0.1", PORT), 30)
        self.lines = self.socket.makefile()
        self.greeting = self.lines.readline()

    def ask(self, command, answer):
        """Sends a command, and reads up to the line that has `answer`."""
        self.socket.sendall(f"{command}\n".encode())
        while answer not in (line := self.lines.readline()):
            assert line and not line.startswith("Sorry"), (command, line)


def desert_a_game(players, table):
    for seat, player in enumerate(players):
        player.ask(f"join {table} p{seat}", f"p{seat} sits down")
    players[0].ask("start", "Your move")
    for player in players:
        player.ask("leave", "You leave the table")


def deserted_games_shut_nobody_out():
    players = [Client() for _ in range(3)]
    for number in range(MAX_TABLES + 100):
        desert_a_game(players, f"t{number}")
    Client().ask("join oak ann", "ann sits down")


def with_server(check):
    command = [os.environ["PROGRAM"], "--listen", f"127.0.0.1:{PORT}"]
    server = subprocess.Popen(command, stdout=subprocess.PIPE)
    try:
        assert server.stdout.readline().startswith(b"listening on"), "the server didn't start"
        check()
    finally:
        server.kill()
        server.wait()


with_server(deserted_games_shut_nobody_out)
