#!/usr/bin/env python3
"""Crowds a server that has little memory with clients that never read their replies, and checks that
a player who was already there can go on playing. It tries each command that `help` lists."""
import asyncio
import contextlib
import itertools
import re
import tempfile

from harness import LONG_NAMES, LONG_TERMS, Client, code_of, run, running_server, seat_in, slow_reader

# README.md asks for 64 MB so that a server can be full of the largest games, and this one has just
# two games. Its limit on connections scales with its memory, so at half the size the test is no
# easier, and a crowd that fits in the usual 1,024 file descriptors is several times that limit.
MEMORY = "32M"
CROWD = 700
GREETING_LINES = 2
RAW_GOODS = ["wood", "clay", "stone", "seed", "water", "berries"]


@contextlib.contextmanager
def small_server():
    with tempfile.TemporaryDirectory(dir=".") as folder, tempfile.TemporaryFile("w+") as log:
        with running_server(folder, MEMORY, log):
            yield

        # It's luck whose connection is ended when memory runs out, so nobody's may be.
        log.seek(0)
        for line in log:
            assert not re.search("task stopped|memory is short", line), line


class Player(Client):
    forbidden = "^No:|^Trouble:"

    async def read_line(self):
        return await asyncio.wait_for(super().read_line(), 30)


async def game_for_one():
    """Returns its seat."""
    with contextlib.closing(await Player.connect()) as player:
        return seat_in(await player.ask("new bo\nstart 4", "Round 1 of"))


async def game_full_of_offers():
    """Each of four players has made a long offer to each of the others. Returns the first seat."""
    players = {name: await Player.connect() for name in LONG_NAMES}
    host = players[LONG_NAMES[0]]
    seat = seat_in(await host.ask(f"new {LONG_NAMES[0]}", "Others can join"))
    for name in LONG_NAMES[1:]:
        await players[name].ask(f"join {code_of(seat)} {name}", "You are")
    await host.ask("start 4", "Round 1 of")
    for number, (maker, taker) in enumerate(itertools.permutations(LONG_NAMES, 2), 1):
        await players[maker].ask(f"offer {taker} {LONG_TERMS}", f"Offer {number}:")
    for player in players.values():
        player.close()
    return seat


async def play_in_a_crowd(lines, open_game=game_for_one):
    """The crowd shares a seat at a game of its own, and each of them repeats the lines."""
    player = await Player.connect()
    await player.ask("new ann\nstart", "Round 1 of")
    seat = await open_game()
    crowd = [slow_reader(seat, lines, may_be_turned_away=True) for _ in range(CROWD)]
    for round in range(2, 12):
        await asyncio.sleep(0.1)
        await player.ask(f"end {round - 1}", f"Round {round} of")
    for client in [player, *crowd]:
        client.close()


async def main():
    with small_server(), contextlib.closing(await Player.connect()) as reader:
        page = await reader.ask("help", "disconnect")
    commands = [line.split()[0] + "\n" for line in page.splitlines()[GREETING_LINES:]]

    # These moves take no workers, so there's no end to the news that they make.
    endless_news = "".join(f"gather {good}\nhaul {good}\nleave {good}\nlook\n" for good in RAW_GOODS)
    endless_slips = "".join(f"gather {good}\nundo\n" for good in RAW_GOODS)

    every_round = "".join(f"end {round}\n" for round in range(1, 29))

    for lines in commands + ["mistake\n", endless_news, endless_slips, every_round]:
        print("the crowd sends", lines.split()[:2], flush=True)
        with small_server():
            await play_in_a_crowd(lines)

    for lines in ["look\n", f"offer {LONG_NAMES[1]} {LONG_TERMS}\nlook\n", f"accept {'9' * 240}\n"]:
        print("among open offers, the crowd sends", lines.split()[:1], flush=True)
        with small_server():
            await play_in_a_crowd(lines, game_full_of_offers)

    print("the crowd says nothing, and a newcomer takes one of its places", flush=True)
    with small_server():
        crowd = [await Player.connect() for _ in range(CROWD // 4)]
        await asyncio.sleep(6)
        await game_for_one()
        for client in crowd:
            client.close()


run(main(), 600)
