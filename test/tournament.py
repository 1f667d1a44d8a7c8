#!/usr/bin/env python3
"""Plays many games at once on the built server, and audits each from what its players were told.

The audit follows README.md's rules, with the numbers that the `pieces` command prints.
TABLES sets the number of games.
"""
import asyncio
import os
import random
import re
from fractions import Fraction

from harness import HOST, PORT, running_server

TABLES = int(os.environ.get("TABLES", 40))
MARBLES = ["cork", "glass", "steel"]
CARD = re.compile(r"^  (\w+) +(.+?) +(-?\d+)  (any|\d+ to \d+|\d+ or more) +(\d+)/(\d+)/(\d+)$", re.M)


async def connect():
    reader, writer = await asyncio.open_connection(HOST, PORT)
    await reader.readline()
    return reader, writer


async def read_pieces():
    reader, writer = await connect()
    writer.write(b"pieces\nquit\n")
    pieces = {}
    for _, title, drop, speeds, *friction in CARD.findall((await reader.read()).decode()):
        limits = [int(n) for n in re.findall(r"\d+", speeds)] or [0]
        slowest, fastest = (limits + [float("inf")])[:2]
        pieces[title] = (int(drop), slowest, fastest, dict(zip(MARBLES, map(int, friction))))
    assert len(pieces) == 24
    return pieces


def stop_of(marble, track):
    height, speed = 25, 10
    for number, (drop, slowest, fastest, friction) in enumerate(track, 1):
        if not slowest <= speed <= fastest:
            return number
        drop = min(drop, height)
        height -= drop
        speed += drop - friction[marble]
        if speed <= 0:
            return number
    return len(track) + 1


def choose_gift(seat, rounds, rng):
    """Players take turns, a step each, so that no gift is refused because another came first."""
    text = rounds[-1]["text"]
    chips = [int(count) for count in re.findall(r"p\d (\d+)", re.findall("Chips: .*", text)[-1])]
    broke = [other for other, count in enumerate(chips) if count == 0]
    turn = (len(rounds) + text.count("Your move")) % len(chips)
    if turn == seat and broke and chips[seat] and not rounds[-1]["gifts"]:
        return rng.choice(broke), rng.randint(1, min(10, chips[seat]))


async def play(seat, reader, writer, rng):
    """Makes random moves. Returns each round's text, pieces laid, and bets and gifts made."""
    rounds = []
    while True:
        line = (await reader.readline()).decode()
        assert line and not line.startswith(("Sorry", "Time's up")), line
        if line.startswith("=== Round"):
            rounds.append({"text": "", "laid": [], "bets": [], "gifts": []})
        if not rounds:
            continue
        now = rounds[-1]
        now["text"] += line
        if line.startswith("Game over"):
            writer.close()
            return rounds
        if match := re.match(r"Your move: (pick|place)", line):
            if gift := choose_gift(seat, rounds, rng):
                writer.write(f"give p{gift[0]} {gift[1]}\n".encode())
                now["gifts"].append(gift)
            name, title, *_ = rng.choice(CARD.findall(now["text"].rsplit("what it is", 1)[1]))
            writer.write(f"{match[1]} {name}\n".encode())
            if match[1] == "place":
                now["laid"].append(title)
        elif match := re.match(r"Where will (\w+) stop\? SPOT is 2 to (\d+) .* 1 to (\d+)", line):
            marble, size = match[1], int(match[2])
            place, stake = rng.randint(2, size + 1), rng.randint(1, int(match[3]))
            writer.write(f"bet {marble} {'mug' if place > size else place} {stake}\n".encode())
            now["bets"].append((marble, place, stake))
        elif match := re.match(r"Your move: (pass \w+\n)", line):
            writer.write(match[1].encode())


def ending(chips, pot, winnings, stakes):
    """What everyone should be told after the last settlement."""
    seats = range(len(chips))
    exact = [Fraction(pot * paid, sum(winnings)) for paid in winnings] if any(winnings) else stakes
    shares = [int(share) for share in exact]
    for seat in sorted(seats, key=lambda seat: shares[seat] - exact[seat])[: pot - sum(shares)]:
        shares[seat] += 1

    text = ""
    if pot and any(winnings):
        text = f"\nThe last pot of {pot} is shared out by what each player was paid.\n"
    elif pot:
        text = f"\nNobody was paid anything, so the last pot of {pot} goes back to those who staked it.\n"
    for seat in seats if pot else []:
        text += f"p{seat} was paid {winnings[seat]} in all, and gets a share of {shares[seat]}.\n"

    final = [chips[seat] + shares[seat] for seat in seats]
    assert sum(final) == 60 * len(chips)
    winners = [f"p{seat}" for seat in seats if final[seat] == max(final)]
    verb = "wins" if len(winners) == 1 else "share the win"
    text += f"\nFinal chips: {holdings(final)}.\n"
    return text + f"Game over: {', '.join(winners)} {verb} with {max(final)} chips!\n"


def holdings(chips):
    return ", ".join(f"p{seat} {count}" for seat, count in enumerate(chips))


def audit(players, pieces):
    size = len(players)
    chips, pot, winnings, stakes = [60] * size, 0, [0] * size, [0] * size
    assert all(len(rounds) == size for rounds in players)
    for leader, told in enumerate(zip(*players)):
        order = told[leader:] + told[:leader]
        track = [pieces[title] for lap in zip(*(each["laid"] for each in order)) for title in lap]
        stops = {marble: stop_of(marble, track) for marble in MARBLES}

        gifts = []
        for seat, each in enumerate(told):
            for receiver, count in each["gifts"]:
                chips[seat] -= count
                chips[receiver] += count
                gifts.append(f"p{seat} gives {count} chip{'s' * (count > 1)} to p{receiver}.")

        prizes = []
        for seat, each in enumerate(told):
            for marble, place, stake in each["bets"]:
                chips[seat] -= stake
                stakes[seat] += stake
                pot += stake
                prizes.append((seat, stake * {0: 4, 1: 1}.get(abs(place - stops[marble]), 0)))
        due, available = sum(prize for _, prize in prizes), pot
        for seat, prize in prizes:
            paid = prize if due <= available else prize * available // due
            chips[seat] += paid
            winnings[seat] += paid
            pot -= paid

        scores = f"Chips: {holdings(chips)}. Carried-over pot: {pot}.\n"
        scores += ending(chips, pot, winnings, stakes) if leader == size - 1 else "\n"
        for each in told:
            text = each["text"]
            assert text.endswith(scores), (text, scores)
            assert sorted(re.findall(r"^p\d gives .*", text, re.M)) == gifts, text
            shortfalls = re.findall(r"(\d+) was due and the pot held (\d+)", text)
            assert shortfalls == ([(str(due), str(available))] if due > available else []), text
            revealed = [int(n) for n in re.findall(r"^Piece (\d+),", text, re.M)]
            assert revealed == list(range(1, min(max(stops.values()), len(track)) + 1)), text
            for marble, stop in stops.items():
                label = "mug" if stop > len(track) else stop
                assert re.search(rf"^ +{label} .*<- .*{marble}", text, re.M), text


async def run_table(number):
    seats = []
    for seat in range(3 + number % 4):
        reader, writer = await connect()
        writer.write(f"join t{number} p{seat}\n".encode())
        assert b"sits down" in await reader.readline()
        seats.append((reader, writer))
    seats[0][1].write(b"start\n")
    rng = random.Random(number)
    return await asyncio.gather(*(play(seat, *streams, rng) for seat, streams in enumerate(seats)))


async def tournament():
    pieces = await read_pieces()
    games = await asyncio.wait_for(asyncio.gather(*map(run_table, range(TABLES))), 300)
    for players in games:
        audit(players, pieces)
    assert any(each["gifts"] for players in games for rounds in players for each in rounds)


with running_server("--reveal-time", "0s") as server:
    asyncio.run(tournament())
    server.terminate()
    assert server.wait(10) == 0, "the server didn't stop cleanly"
