#!/usr/bin/env python3
"""Crowds a server that has little memory with clients that never read their replies, and checks that
a player who was already there can go on playing. It tries each command that `help` lists."""
import contextlib
import itertools
import os
import re
import socket
import subprocess
import tempfile
import time

ADDRESS = ("127.0.0.1", int(os.environ["PORT"]))
CROWD = 700
GREETING_LINES = 2
RAW_GOODS = ["wood", "clay", "stone", "seed", "water", "berries"]
LONG_NAMES = [letter * 12 for letter in "abcd"]
LONG_TERMS = "nothing for 1 charcoal, 1 berries, 1 sprouts, 1 stone, 1 straw, 1 glass"


@contextlib.contextmanager
def small_server():
    with tempfile.TemporaryDirectory(dir=".") as folder, tempfile.TemporaryFile("w+") as log:
        server = subprocess.Popen(
            [os.environ["PROGRAM"], "--listen", "%s:%d" % ADDRESS, "--data", folder],
            env={**os.environ, "STET_MEMORY": "32M"},
            stdout=subprocess.PIPE,
            stderr=log,
        )
        try:
            assert server.stdout.readline().startswith(b"listening on")
            yield
        finally:
            server.kill()
            server.wait()

        # It's luck whose connection is ended when memory runs out, so nobody's may be.
        log.seek(0)
        for line in log:
            assert not re.search("task stopped|memory is short", line), line


class Player:
    def __init__(self):
        self.socket = socket.create_connection(ADDRESS, timeout=30)
        self.lines = self.socket.makefile()

    def ask(self, command, wanted):
        """Returns the reply, as far as the line that has the wanted text."""
        self.socket.sendall(f"{command}\n".encode())
        reply = []
        for line in self.lines:
            assert not line.startswith(("No:", "Trouble:")), line
            reply.append(line)
            if wanted in line:
                return reply
        raise AssertionError("the server hung up")


def slow_reader(text):
    client = socket.socket()
    # Small buffers in the kernel leave the unread replies with the server.
    client.setsockopt(socket.SOL_SOCKET, socket.SO_RCVBUF, 1024)
    client.setsockopt(socket.IPPROTO_TCP, socket.TCP_MAXSEG, 536)
    client.connect(ADDRESS)
    client.setblocking(False)
    with contextlib.suppress(ConnectionError):  # The server may turn it away.
        client.send(text.encode())
    return client


def game_for_one():
    return Player().ask("new bo\nstart 4", "Round 1 of")


def game_full_of_offers():
    """Each of four players has made a long offer to each of the others."""
    players = {name: Player() for name in LONG_NAMES}
    welcome = players[LONG_NAMES[0]].ask(f"new {LONG_NAMES[0]}", "Others can join")
    code = re.search(r"resume (\w+)", "".join(welcome))[1]
    for name in LONG_NAMES[1:]:
        players[name].ask(f"join {code} {name}", "You are")
    players[LONG_NAMES[0]].ask("start 4", "Round 1 of")
    for number, (maker, taker) in enumerate(itertools.permutations(LONG_NAMES, 2), 1):
        players[maker].ask(f"offer {taker} {LONG_TERMS}", f"Offer {number}:")
    return welcome


def play_in_a_crowd(lines, open_game=game_for_one):
    """The crowd shares a seat at a game of its own, and each of them repeats the lines."""
    player = Player()
    player.ask("new ann\nstart", "Round 1 of")
    welcome = "".join(open_game())
    resume = re.search(r"resume \w+ \w+\n", welcome)[0]
    crowd = [slow_reader(resume + lines * (100_000 // len(lines))) for _ in range(CROWD)]
    for round in range(2, 12):
        time.sleep(0.1)
        player.ask(f"end {round - 1}", f"Round {round} of")
    for client in crowd:
        client.close()


with small_server():
    verbs = [line.split()[0] for line in Player().ask("help", "disconnect")[GREETING_LINES:]]

# These moves take no workers, so there's no end to the news that they make.
endless_news = "".join(f"gather {good}\nhaul {good}\nleave {good}\nlook\n" for good in RAW_GOODS)
endless_slips = "".join(f"gather {good}\nundo\n" for good in RAW_GOODS)

every_round = "".join(f"end {round}\n" for round in range(1, 29))

for lines in [f"{verb}\n" for verb in verbs] + ["mistake\n", endless_news, endless_slips, every_round]:
    print("the crowd sends", lines.split()[:2], flush=True)
    with small_server():
        play_in_a_crowd(lines)

for lines in ["look\n", f"offer {LONG_NAMES[1]} {LONG_TERMS}\nlook\n", f"accept {'9' * 240}\n"]:
    print("among open offers, the crowd sends", lines.split()[:1], flush=True)
    with small_server():
        play_in_a_crowd(lines, game_full_of_offers)

print("the crowd says nothing, and a newcomer takes one of its places", flush=True)
with small_server():
    crowd = [Player() for _ in range(CROWD // 4)]
    time.sleep(6)
    game_for_one()
