#!/usr/bin/env python3
"""Opens games on a server with 64 MB until it has no room for another. Then it plays them all to the
end, and checks that neither they nor an earlier game are refused anything."""
import asyncio
import itertools
import os
import re
import subprocess

PORT = int(os.environ["PORT"])
NO_ROOM = "No: the server has no room for another game.\n"
NAMES = [letter * 12 for letter in "abcd"]
LONG_TERMS = "nothing for 1 charcoal, 1 berries, 1 sprouts, 1 stone, 1 straw, 1 glass"
ADDRESSES = (f"127.{n >> 16}.{n >> 8 & 255}.{n & 255}" for n in itertools.count(1 << 16))


def start_server(memory):
    server = subprocess.Popen(
        [os.environ["PROGRAM"], "--listen", f"127.0.0.1:{PORT}", "--data", "games"],
        env={**os.environ, "STET_MEMORY": memory},
        stdout=subprocess.PIPE,
    )
    assert server.stdout.readline().startswith(b"listening on")
    return server


class Client:
    """Each comes from an address of its own."""

    async def __aenter__(self):
        self.reader, self.writer = await asyncio.open_connection(
            "127.0.0.1", PORT, local_addr=(next(ADDRESSES), 0)
        )
        return self

    async def __aexit__(self, *_):
        self.writer.close()

    async def send(self, *lines):
        """Returns all that's said before the server gets to a last line, which isn't a command."""
        self.writer.write("".join(f"{line}\n" for line in [*lines, "over"]).encode())
        reply = (await self.reader.readuntil(b"No: that isn't a command")).decode()
        await self.reader.readline()
        assert not re.search("Trouble|couldn't save", reply), reply
        return reply.removesuffix("No: that isn't a command")

    async def play(self, *lines):
        reply = await self.send(*lines)
        assert "No:" not in reply, reply
        return reply


def seat_in(welcome):
    """Returns the line that resumes it."""
    return re.search(r"resume \w+ \w+", welcome)[0]


async def open_games():
    """Returns the first seat of each."""
    seats = []
    while True:
        async with Client() as client:
            for _ in range(10):
                reply = await client.send(f"new {NAMES[0]}")
                if reply.endswith(NO_ROOM):
                    return seats
                seats.append(seat_in(reply))


async def play_to_the_end(first_seat):
    async with Client() as client:
        code = first_seat.split()[1]
        seats = [first_seat] + [seat_in(await client.play(f"join {code} {n}")) for n in NAMES[1:]]
        await client.play("start 2", *[f"offer {NAMES[0]} {LONG_TERMS}"] * 100)
        for round in range(14):
            for turn in range(4):
                reply = await client.play(seats[(round + turn) % 4], f"end {round + 1}")
        assert "The last dusk has passed." in reply, reply


async def play_all(seats):
    for first in range(0, len(seats), 128):
        await asyncio.gather(*map(play_to_the_end, seats[first : first + 128]))


async def main():
    server = start_server("64M")
    try:
        async with Client() as ann, Client() as bo:
            code = seat_in(await ann.play("new ann")).split()[1]
            await bo.play(f"join {code} bo", "start")

            await play_all(await open_games())
            assert "Offer 1: ann offers bo" in await ann.play("offer bo nothing for 1 wood")
            assert "no longer have a seat" in await ann.play("retire")
    finally:
        server.kill()


asyncio.run(asyncio.wait_for(main(), 240))
