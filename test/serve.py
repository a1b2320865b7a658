#!/usr/bin/env python3
"""Runs the built server, and talks to it over real sockets."""
import concurrent.futures
import contextlib
import os
import socket
import subprocess
import time

PROGRAM = os.environ["PROGRAM"]
PORT = os.environ["PORT"]


@contextlib.contextmanager
def server(*flags):
    process = subprocess.Popen([PROGRAM, "--port", PORT, *flags], stdout=subprocess.PIPE, text=True)
    try:
        assert process.stdout.readline() == f"listening on 127.0.0.1:{PORT}\n"
        yield
        process.terminate()
        assert process.wait(10) == 0
    finally:
        process.kill()


class Client:
    def __init__(self):
        self.socket = socket.create_connection(("127.0.0.1", int(PORT)), timeout=60)
        self.lines = self.socket.makefile("r")
        self.notices = []

    def read(self):
        return self.lines.readline().rstrip("\n")

    def send(self, line):
        self.socket.sendall(f"{line}\n".encode())

    def ask(self, line):
        """Returns the first line of the reply, and keeps the notices that come before it."""
        self.send(line)
        while (reply := self.read()).startswith("READY"):
            self.notices.append(reply)
        return reply


def bad_flags_are_refused():
    for flags in ["--carriages", "0"], ["--carriages", "101"], ["--aisles", "0"], ["--aisles", "3"]:
        run = subprocess.run([PROGRAM, "--port", PORT, *flags], capture_output=True, timeout=10)
        assert run.returncode == 2, flags


def a_face_opens_by_the_real_clock():
    with server():
        client = Client()
        began = time.monotonic()
        assert client.ask("OPEN 3R") == "OK 1"
        assert client.read() == "READY 1 3R"
        assert time.monotonic() - began >= 4.75
        assert client.ask("GAPS") == "OK 0 0 0 900 0 0 0 0 900"


def fill_with_requests():
    """Has 25 clients make 20 requests each, all at once, for aisles 1 to 99."""
    clients = [Client() for _ in range(25)]
    for at, client in enumerate(clients):
        client.send("\n".join(f"OPEN {(at * 20 + n) % 99 + 1}R" for n in range(20)))
    replies = {client.read() for client in clients for _ in range(20)}
    assert replies == {f"OK {n}" for n in range(1, 501)}
    assert Client().ask("OPEN 1R") == "ERR too_many"
    return clients


def the_longest_report():
    with server("--carriages", "100", "--manual-clock"):
        player = Client()
        for n in range(1, 101):
            for verb in "LOCK", "BREAK", "GLITCH":
                assert player.ask(f"{verb} {n}") == "OK"
        clients = fill_with_requests()
        for client in clients:
            client.send("STATUS")
        for client in clients:
            assert client.read() == "OK 701"
            lines = [client.read() for _ in range(701)]
            assert all(line.count("broken:") == 100 for line in lines[201:])


def the_fullest_vault_serves_everyone():
    def serve(client):
        for _ in range(20):
            while not client.notices:
                assert client.ask("TICK 1000") == "OK"
            _, request, _ = client.notices.pop().split()
            assert client.ask(f"DONE {request}") == "OK"

    with server("--carriages", "100", "--manual-clock"):
        clients = fill_with_requests()
        with concurrent.futures.ThreadPoolExecutor(len(clients)) as pool:
            list(pool.map(serve, clients))
        assert clients[0].ask("REQUESTS") == "OK 0"


bad_flags_are_refused()
a_face_opens_by_the_real_clock()
the_longest_report()
the_fullest_vault_serves_everyone()
