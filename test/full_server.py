#!/usr/bin/env python3
"""Fills a server that has 64 MB in each way that `new` can: with games, and with addresses that have
opened one. It plays all the games to the end at once, making them large, while the other connections
go to clients that never read. Neither they nor an earlier game may be refused anything."""
import asyncio
import contextlib
import itertools
import os
import re
import socket
import subprocess

PORT = int(os.environ["PORT"])
NO_ROOM = "No: the server has no room for another game.\n"
TOO_MANY = "No: your address has opened too many games today.\n"
NAMES = [letter * 12 for letter in "abcd"]
LONG_TERMS = "nothing for 1 charcoal, 1 berries, 1 sprouts, 1 stone, 1 straw, 1 glass"
CONNECTIONS = 256  # As many as 64 MB allows, which may take half of it.
ROOM_FOR_GAMES = 16 << 20  # The store refuses to add data once three quarters is in use.
LARGEST_GAME = 120 << 10  # With every recipe at every site, and the longest news and offers.
ADDRESSES = (f"127.{n >> 16}.{n >> 8 & 255}.{n & 255}" for n in itertools.count(1 << 16))


@contextlib.contextmanager
def server_with(memory, folder):
    server = subprocess.Popen(
        [os.environ["PROGRAM"], "--listen", f"127.0.0.1:{PORT}", "--data", folder],
        env={**os.environ, "STET_MEMORY": memory},
        stdout=subprocess.PIPE,
    )
    try:
        assert server.stdout.readline().startswith(b"listening on")
        yield
    finally:
        server.kill()
        server.wait()


class Client:
    """Each comes from an address of its own."""

    async def __aenter__(self):
        self.reader, self.writer = await asyncio.open_connection(
            "127.0.0.1", PORT, local_addr=(next(ADDRESSES), 0)
        )
        return self

    async def __aexit__(self, *_):
        self.writer.close()

    async def send(self, *lines):
        """Returns all that's said before the server gets to a last line, which isn't a command."""
        self.writer.write("".join(f"{line}\n" for line in [*lines, "over"]).encode())
        reply = (await self.reader.readuntil(b"No: that isn't a command")).decode()
        await self.reader.readline()
        assert not re.search("Trouble|couldn't save", reply), reply
        return reply.removesuffix("No: that isn't a command")

    async def play(self, *lines):
        reply = await self.send(*lines)
        assert "No:" not in reply, reply
        return reply


def seat_in(welcome):
    """Returns the line that resumes it."""
    return re.search(r"resume \w+ \w+", welcome)[0]


async def open_games():
    """Returns the first seat of each."""
    seats = []
    while True:
        async with Client() as client:
            for _ in range(10):
                reply = await client.send(f"new {NAMES[0]}")
                if reply.endswith(NO_ROOM):
                    return seats
                seats.append(seat_in(reply))


async def use_up_addresses():
    """Each is remembered for a day, though its game is removed at once."""
    for _ in range(5000):
        async with Client() as client:
            if NO_ROOM in await client.send("new eve", "retire"):
                return
    raise AssertionError("there's no end to the addresses that are remembered")


def slow_reader(seat):
    client = socket.socket()
    client.setsockopt(socket.SOL_SOCKET, socket.SO_RCVBUF, 1024)
    client.setsockopt(socket.IPPROTO_TCP, socket.TCP_MAXSEG, 536)
    client.bind((next(ADDRESSES), 0))
    client.connect(("127.0.0.1", PORT))
    client.setblocking(False)
    client.send((f"{seat}\n" + "look\n" * 20_000).encode())
    return client


async def play_to_the_end(first_seat):
    # A site keeps a record of each recipe that works there, so these leave a little of many goods.
    goods = ["berries", "stone", "clay"]
    moves = [f"{verb} {good}" for verb in ["gather", "haul 1", "leave 1"] for good in goods]
    offers = [f"offer {name} {LONG_TERMS}" for name in NAMES]
    async with Client() as client:
        code = first_seat.split()[1]
        seats = [first_seat] + [seat_in(await client.play(f"join {code} {n}")) for n in NAMES[1:]]
        await client.play("start 2")
        for round in range(14):
            for turn in range(4):
                await client.play(seats[(round + turn) % 4])
                await client.send(*moves, *offers)
                if (round, turn) == (13, 0):
                    await client.play(*[offers[0]] * 100)
                reply = await client.play(f"end {round + 1}")
        assert "The last dusk has passed." in reply, reply


async def crowd_out_a_game():
    with server_with("64M", "crowded"):
        async with Client() as ann, Client() as bo, Client() as cy:
            code = seat_in(await ann.play("new ann")).split()[1]
            await bo.play(f"join {code} bo", "start")

            # Cy gives up her game afterward, so that only the addresses can then run out.
            await cy.play("new cy")
            seats = await open_games()
            assert (len(seats) + 2) * LARGEST_GAME <= ROOM_FOR_GAMES, f"{len(seats)} games may not fit"
            assert len(seats) + 2 == 102, len(seats)
            await cy.play("retire")
            await use_up_addresses()

            crowd = [slow_reader(seats[n % len(seats)]) for n in range(CONNECTIONS - len(seats) - 4)]
            await asyncio.gather(*map(play_to_the_end, seats))
            assert "Offer 1: ann offers bo" in await ann.play("offer bo nothing for 1 wood")
            assert "no longer have a seat" in await ann.play("retire")
            for client in crowd:
                client.close()


async def move_to_a_smaller_server():
    """It keeps the games that are over its limit, and they can still be played."""
    with server_with("1G", "moved"):
        seats = await open_games()
        assert len(seats) == 1638, len(seats)

    with server_with("64M", "moved"):
        assert await open_games() == []
        async with Client() as client:
            for seat in seats:
                await client.play(seat)
        await play_to_the_end(seats[-1])


async def meet_both_limits():
    """An address that has had its games is told so, whether or not the server has room."""
    with server_with("64M", "limits"):
        async with Client() as first, Client() as second, Client() as third:
            for client, games in [(first, 50), (second, 50), (third, 2)]:
                await client.play(*["new ann"] * games)
            assert await first.send("new ann") == TOO_MANY
            assert await third.send("new ann") == NO_ROOM

            await first.play("retire")
            assert await first.send("new ann") == TOO_MANY
            assert (await third.play("new ann")).startswith("You are ann")


for scene in [crowd_out_a_game, move_to_a_smaller_server, meet_both_limits]:
    asyncio.run(asyncio.wait_for(scene(), 120))
