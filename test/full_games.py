#!/usr/bin/env python3
"""Plays the largest games on the built server: as many as one address may open, all at once, each
with four players and four laps, as many offers as can be open, and slips that are taken back. Then it
kills and restarts the server, and checks that it kept the results."""
import asyncio

from harness import Client, code_of, run, running_server, seat_in

GAMES = 50
NAMES = ["ann", "bo", "cy", "di"]
CAMPS = ["observatory", "inn", "house", "hut", "tent"]


class Player(Client):
    forbidden = Client.forbidden + "|fell behind|isn't your turn"
    trades_heard = 0

    async def read_line(self):
        line = await super().read_line()
        self.trades_heard += " accepts offer " in line
        return line

    async def trade(self, name):
        """Answers the offers in the view, and asks each of the others for wood."""
        self.send("start")  # Its refusal marks the end of the view.
        pattern = rf"^Offer (\d+): \w+ offers {name} |that game has started"
        while number := (await self.wait_for(pattern))[1]:
            self.send(f"accept {number}")
        self.send(*(f"offer {other} nothing for 1 wood" for other in NAMES if other != name))

    async def slip(self, name, good):
        """Gathers a good that's in stock, takes that back, and tries to take back more."""
        self.send(f"gather {good}", "undo", "undo")
        await self.wait_for(f"^{name} takes back gathering 2 {good} ")
        assert (await self.wait_for("^No: .*|takes back"))[0].endswith("that you can take back.")

    async def results(self):
        return [(await self.wait_for(rf"^  {name}: (\d+) point.*")).group(0, 1) for name in NAMES]

    async def play(self, name):
        turns = 0
        while (await self.wait_for("your turn, with|The last dusk"))[0] != "The last dusk":
            turns += 1
            rear = await self.wait_for(r"^REAR +(\w+)")
            front = await self.wait_for(r"^FRONT \w+ offers (?:\d+ (\w+)|nothing)")
            await self.trade(name)
            if front[1]:
                await self.slip(name, front[1])
            self.send("leave wood", "leave straw", "leave adobe", "leave seed", "leave water")
            self.send(*(f"build {camp} at {rear[1]}" for camp in CAMPS))
            self.send(*(f"gather {good}" for good in ["wood", "seed", "water", "clay", "stone"]))
            self.send("haul wood", "undo", "haul wood", "haul straw", "haul seed", f"end {turns}")
        assert turns == 28, turns
        return await self.results()


async def play_game():
    players = [await Player.connect()]
    seat = seat_in(await players[0].ask(f"new {NAMES[0]}", "To come back"))
    for name in NAMES[1:]:
        players.append(await Player.connect())
        await players[-1].ask(f"join {code_of(seat)} {name}", "You are")

    players[0].send("start 4")
    results = await asyncio.gather(*(player.play(name) for player, name in zip(players, NAMES)))
    assert all(each == results[0] for each in results), results
    assert any(int(points) > 0 for _, points in results[0]), results
    assert len({player.trades_heard for player in players}) == 1 and players[0].trades_heard > 0
    return seat, results[0]


async def main():
    with running_server("games"):
        games = await asyncio.gather(*(play_game() for _ in range(GAMES)))

        # That address has had its games for the day, and another hasn't.
        for address, wanted in [("127.0.0.1", "No: your address"), ("127.0.0.2", "You are eve")]:
            latecomer = await Player.connect(address)
            latecomer.send("new eve")
            assert (await latecomer.wait_for("^(No:|You are).*"))[0].startswith(wanted)

    with running_server("games") as server:
        for seat, results in games:
            player = await Player.connect()
            player.send(seat)
            assert await player.results() == results

        server.terminate()
        assert server.wait(10) == 0


run(main(), 240)
