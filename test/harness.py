"""What the scripts here share: a way to start the built server, and clients to talk to it."""
import asyncio
import contextlib
import os
import re
import socket
import subprocess

ADDRESS = ("127.0.0.1", int(os.environ["PORT"]))

# These make the longest offers, and so the longest news and views.
LONG_NAMES = [letter * 12 for letter in "abcd"]
LONG_TERMS = "nothing for 1 charcoal, 1 berries, 1 sprouts, 1 stone, 1 straw, 1 glass"


@contextlib.contextmanager
def running_server(folder, memory=None, log=None):
    """Yields the process once it's listening, and kills it afterward."""
    server = subprocess.Popen(
        [os.environ["PROGRAM"], "--listen", "%s:%d" % ADDRESS, "--data", folder],
        env={**os.environ, "STET_MEMORY": memory} if memory else None,
        stdout=subprocess.PIPE,
        stderr=log,
    )
    try:
        assert server.stdout.readline().startswith(b"listening on")
        yield server
    finally:
        server.kill()
        server.wait()


def run(scene, seconds):
    asyncio.run(asyncio.wait_for(scene, seconds))


class Client:
    """One connection. Whatever it hears, it fails on a line that matches `forbidden`."""

    forbidden = "Trouble|couldn't save"

    @classmethod
    async def connect(cls, source="127.0.0.1"):
        client = cls()
        client.reader, client.writer = await asyncio.open_connection(*ADDRESS, local_addr=(source, 0))
        return client

    def close(self):
        self.writer.close()

    def send(self, *lines):
        self.writer.write("".join(f"{line}\n" for line in lines).encode())

    async def read_line(self):
        line = (await self.reader.readline()).decode()
        assert line, "the server hung up"
        assert not re.search(self.forbidden, line), line
        return line

    async def read_until(self, pattern):
        """Returns the lines as far as the first that matches."""
        lines = [await self.read_line()]
        while not re.search(pattern, lines[-1]):
            lines.append(await self.read_line())
        return lines

    async def wait_for(self, pattern):
        """Returns the match in the first line that has one."""
        return re.search(pattern, (await self.read_until(pattern))[-1])

    async def ask(self, line, pattern):
        """Returns the reply, as far as the line that matches."""
        self.send(line)
        return "".join(await self.read_until(pattern))


def seat_in(welcome):
    """Returns the line that resumes it."""
    return re.search(r"resume \w+ \w+", welcome)[0]


def code_of(seat):
    return seat.split()[1]


def slow_reader(seat, lines, source=None, may_be_turned_away=False):
    """Returns a socket that takes the seat, repeats the lines for 100 KB, and never reads."""
    client = socket.socket()
    # Small buffers in the kernel leave the unread replies with the server.
    client.setsockopt(socket.SOL_SOCKET, socket.SO_RCVBUF, 1024)
    client.setsockopt(socket.IPPROTO_TCP, socket.TCP_MAXSEG, 536)
    if source:
        client.bind((source, 0))
    client.connect(ADDRESS)
    client.setblocking(False)
    try:
        client.send(f"{seat}\n{lines * (100_000 // len(lines))}".encode())
    except ConnectionError:
        if not may_be_turned_away:
            raise
    return client
