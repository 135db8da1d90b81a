#!/usr/bin/env python3
"""Crowds a server that has little memory with clients that never read their replies, and checks that
a player who was already there can go on playing."""
import contextlib
import os
import socket
import subprocess
import tempfile
import time

ADDRESS = ("127.0.0.1", int(os.environ["PORT"]))
CROWD = 700


@contextlib.contextmanager
def small_server():
    with tempfile.TemporaryDirectory(dir=".") as folder:
        server = subprocess.Popen(
            [os.environ["PROGRAM"], "--listen", "%s:%d" % ADDRESS, "--data", folder],
            env={**os.environ, "STET_MEMORY": "32M"},
            stdout=subprocess.PIPE,
        )
        try:
            assert server.stdout.readline().startswith(b"listening on")
            yield
        finally:
            server.kill()
            server.wait()


class Player:
    def __init__(self):
        self.socket = socket.create_connection(ADDRESS, timeout=30)
        self.lines = self.socket.makefile()

    def ask(self, command, wanted):
        """Returns the reply, as far as the line that has the wanted text."""
        self.socket.sendall(f"{command}\n".encode())
        reply = []
        for line in self.lines:
            assert not line.startswith(("No:", "Trouble:")), line
            reply.append(line)
            if wanted in line:
                return reply
        raise AssertionError("the server hung up")


def slow_reader(text):
    client = socket.socket()
    # Small buffers in the kernel leave the unread replies with the server.
    client.setsockopt(socket.SOL_SOCKET, socket.SO_RCVBUF, 1024)
    client.setsockopt(socket.IPPROTO_TCP, socket.TCP_MAXSEG, 536)
    client.connect(ADDRESS)
    client.setblocking(False)
    with contextlib.suppress(ConnectionError):  # The server may turn it away.
        client.send(text.encode())
    return client


def play_in_a_crowd(text):
    player = Player()
    player.ask("new ann\nstart", "Round 1 of")
    crowd = [slow_reader(text) for _ in range(CROWD)]
    for round in range(2, 12):
        time.sleep(0.1)
        player.ask("end", f"Round {round} of")
    for client in crowd:
        client.close()


with small_server():
    play_in_a_crowd("help\n" * 4000)
