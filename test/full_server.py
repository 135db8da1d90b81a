#!/usr/bin/env python3
"""Fills a server that has 64 MB in each way that `new` can: with games, and with addresses that have
opened one. It plays all the games to the end at once, making them large, while the other connections
go to clients that never read. Neither they nor an earlier game may be refused anything."""
import asyncio
import contextlib
import itertools

from harness import LONG_NAMES, LONG_TERMS, Client, code_of, run, running_server, seat_in, slow_reader

NO_ROOM = "No: the server has no room for another game.\n"
TOO_MANY = "No: your address has opened too many games today.\n"
CONNECTIONS = 256  # As many as 64 MB allows, which may take half of it.
ROOM_FOR_GAMES = 16 << 20  # The store refuses to add data once three quarters is in use.
LARGEST_GAME = 120 << 10  # With every recipe at every site, and the longest news and offers.
ADDRESSES = (f"127.{n >> 16}.{n >> 8 & 255}.{n & 255}" for n in itertools.count(1 << 16))


class Player(Client):
    async def attempt(self, *lines):
        """Returns all that's said before the server gets to a last line, which isn't a command."""
        self.send(*lines, "over")
        return "".join((await self.read_until("^No: that isn't a command"))[:-1])

    async def play(self, *lines):
        reply = await self.attempt(*lines)
        assert "No:" not in reply, reply
        return reply


@contextlib.asynccontextmanager
async def newcomer():
    """Each comes from an address of its own."""
    with contextlib.closing(await Player.connect(next(ADDRESSES))) as player:
        yield player


async def open_games():
    """Returns the first seat of each."""
    seats = []
    while True:
        async with newcomer() as client:
            for _ in range(10):
                reply = await client.attempt(f"new {LONG_NAMES[0]}")
                if reply.endswith(NO_ROOM):
                    return seats
                seats.append(seat_in(reply))


async def use_up_addresses():
    """Each is remembered for a day, though its game is removed at once."""
    for _ in range(5000):
        async with newcomer() as client:
            if NO_ROOM in await client.attempt("new eve", "retire"):
                return
    raise AssertionError("there's no end to the addresses that are remembered")


async def play_to_the_end(first_seat):
    # A site keeps a record of each recipe that works there, so these leave a little of many goods.
    goods = ["berries", "stone", "clay"]
    moves = [f"{verb} {good}" for verb in ["gather", "haul 1", "leave 1"] for good in goods]
    offers = [f"offer {name} {LONG_TERMS}" for name in LONG_NAMES]
    async with newcomer() as client:
        seats = [first_seat]
        for name in LONG_NAMES[1:]:
            seats.append(seat_in(await client.play(f"join {code_of(first_seat)} {name}")))
        await client.play("start 2")
        for round in range(14):
            for turn in range(4):
                await client.play(seats[(round + turn) % 4])
                await client.attempt(*moves, *offers)
                if (round, turn) == (13, 0):
                    await client.play(*[offers[0]] * 100)
                reply = await client.play(f"end {round + 1}")
        assert "The last dusk has passed." in reply, reply


async def crowd_out_a_game():
    with running_server("crowded", memory="64M"):
        async with newcomer() as ann, newcomer() as bo, newcomer() as cy:
            code = code_of(seat_in(await ann.play("new ann")))
            await bo.play(f"join {code} bo", "start")

            # Cy gives up her game afterward, so that only the addresses can then run out.
            await cy.play("new cy")
            seats = await open_games()
            assert (len(seats) + 2) * LARGEST_GAME <= ROOM_FOR_GAMES, f"{len(seats)} games may not fit"
            assert len(seats) + 2 == 102, len(seats)
            await cy.play("retire")
            await use_up_addresses()

            crowd = [
                slow_reader(seats[n % len(seats)], "look\n", next(ADDRESSES))
                for n in range(CONNECTIONS - len(seats) - 4)
            ]
            await asyncio.gather(*map(play_to_the_end, seats))
            assert "Offer 1: ann offers bo" in await ann.play("offer bo nothing for 1 wood")
            assert "no longer have a seat" in await ann.play("retire")
            for client in crowd:
                client.close()


async def move_to_a_smaller_server():
    """It keeps the games that are over its limit, and they can still be played."""
    with running_server("moved", memory="1G"):
        seats = await open_games()
        assert len(seats) == 1638, len(seats)

    with running_server("moved", memory="64M"):
        assert await open_games() == []
        async with newcomer() as client:
            for seat in seats:
                await client.play(seat)
        await play_to_the_end(seats[-1])


async def meet_both_limits():
    """An address that has had its games is told so, whether or not the server has room."""
    with running_server("limits", memory="64M"):
        async with newcomer() as first, newcomer() as second, newcomer() as third:
            for client, games in [(first, 50), (second, 50), (third, 2)]:
                await client.play(*["new ann"] * games)
            assert await first.attempt("new ann") == TOO_MANY
            assert await third.attempt("new ann") == NO_ROOM

            await first.play("retire")
            assert await first.attempt("new ann") == TOO_MANY
            assert (await third.play("new ann")).startswith("You are ann")


for scene in [crowd_out_a_game, move_to_a_smaller_server, meet_both_limits]:
    run(scene(), 120)
