#!/usr/bin/env python3
"""Takes the built server to its limits, where the memory that it uses is real."""
import itertools
import re
import socket

from harness import HOST, MAX_CLIENTS, PORT, allow_files_for_a_full_server, running_server

MAX_TABLES = 10_000


class Client:
    def __init__(self):
        self.socket = socket.create_connection((HOST, PORT), 30)
        self.lines = self.socket.makefile()
        self.greeting = self.lines.readline()

    def ask(self, command, answer):
        """Sends a command, and returns what's read up to the line that has `answer`."""
        self.socket.sendall(f"{command}\n".encode())
        told = ""
        while answer not in (line := self.lines.readline()):
            assert line and not line.startswith("Sorry"), (command, line)
            told += line
        return told + line


def desert_a_game(players, table):
    for seat, player in enumerate(players):
        player.ask(f"join {table} p{seat}", f"p{seat} sits down")
    players[0].ask("start", "Your move")
    for player in players:
        player.ask("leave", "You leave the table")


def deserted_games_shut_nobody_out():
    players = [Client() for _ in range(3)]
    for number in range(MAX_TABLES + 100):
        desert_a_game(players, f"t{number}")
    Client().ask("join oak ann", "ann sits down")


def computer_players_shut_nobody_out():
    player = Client()
    computers = "".join(f"bot r{number}\n" for number in range(5))
    for number in range(MAX_TABLES + 100):
        player.ask(f"join t{number} ann\n{computers}start\nleave", "You leave the table")
    Client().ask("join oak ann", "ann sits down")


def use_every_command(guests, before_each):
    def ask(guest, command, answer):
        before_each()
        return guest.ask(command, answer)

    def move_all(commands, answer):
        for guest, command in zip(players, commands):
            ask(guest, command, answer)

    def last_on_offer(guest):
        return ask(guest, "look", "Your move").splitlines()[-2].split()[0]

    *players, spare = guests
    ask(spare, "help", "hang up")
    ask(spare, "pieces", "pancake jump")
    ask(spare, "dance", "Sorry: that isn't a command")
    ask(players[0], "join oak p0", "p0 sits down")
    for number in range(5):
        ask(players[0], f"bot r{number}", f"r{number} (computer)")
    ask(players[0], "dismiss r0", "p0 dismisses")
    ask(players[1], "join oak p1", "p1 sits down")
    ask(players[2], "join oak p2", "r4 gets up, and p2 sits down")
    rejoin = re.search("rejoin .*", ask(players[0], "start", "Your move"))[0]

    ask(spare, "join oak zed", "Sorry: a game is under way")
    ask(spare, rejoin, "p0 is back")
    players[0], spare = spare, players[0]
    for verb, answer in [("pick", "You take")] * 3 + [("place", "You lay")] * 2:
        for player in players:
            ask(player, "help", "hang up")  # This skips what they've been told so far.
        move_all([f"{verb} {last_on_offer(player)}" for player in players], answer)
    move_all(["bet cork mug 3"] * 3, "Your bet is sealed")
    ask(players[0], "give p1 10", "Sorry: you can only give to a player who has no chips")
    move_all(["pass glass"] * 3, "You pass")
    move_all(["leave"] * 3, "You leave the table")
    ask(spare, rejoin, "p0 is back")
    ask(spare, "quit", "Goodbye")


def every_command_works_in_a_full_kitchen(is_crowd_seated):
    guests, deserters = [Client() for _ in range(4)], [Client() for _ in range(3)]
    crowd = [Client() for _ in range(MAX_CLIENTS - len(guests + deserters))]
    seated = crowd if is_crowd_seated else []
    for number, client in enumerate(seated):
        client.ask(f"join c{number} ann", "sits down")

    tables = (f"t{number}" for number in itertools.count())
    for _ in range(MAX_TABLES - len(seated)):
        desert_a_game(deserters, next(tables))
    use_every_command(guests, before_each=lambda: desert_a_game(deserters, next(tables)))
    for client in seated:
        client.ask("look", "At the table: ann.")


def one_connection_too_many_is_turned_away():
    crowd = [Client() for _ in range(MAX_CLIENTS)]
    for number, client in enumerate(crowd):
        client.ask(f"join c{number} ann", "sits down")
    assert Client().greeting == "The kitchen is full. Try again later.\n"
    for client in crowd:
        client.ask("look", "At the table: ann.")


def with_server(check, **arguments):
    with running_server():
        check(**arguments)


allow_files_for_a_full_server()
with_server(every_command_works_in_a_full_kitchen, is_crowd_seated=True)
with_server(every_command_works_in_a_full_kitchen, is_crowd_seated=False)
with_server(deserted_games_shut_nobody_out)
with_server(computer_players_shut_nobody_out)
with_server(one_connection_too_many_is_turned_away)
