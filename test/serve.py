#!/usr/bin/env python3
"""Runs the built server, and talks to it over real sockets."""
import concurrent.futures
import contextlib
import os
import socket
import subprocess
import time

PROGRAM = os.environ["PROGRAM"]
PORT = os.environ["PORT"]


@contextlib.contextmanager
def server(*flags):
    process = subprocess.Popen([PROGRAM, "--port", PORT, *flags], stdout=subprocess.PIPE, text=True)
    try:
        assert process.stdout.readline() == f"listening on 127.0.0.1:{PORT}\n"
        yield
        process.terminate()
        assert process.wait(10) == 0
    finally:
        process.kill()


class Client:
    def __init__(self):
        self.socket = socket.create_connection(("127.0.0.1", int(PORT)), timeout=60)
        self.lines = self.socket.makefile("r")
        self.notices = []

    def read(self):
        return self.lines.readline().rstrip("\n")

    def send(self, line):
        self.socket.sendall(f"{line}\n".encode())

    def ask(self, line):
        """Returns the first line of the reply, and keeps the notices that come before it."""
        self.send(line)
        while (reply := self.read()).startswith(("READY", "SECURED")):
            self.notices.append(reply)
        return reply


def bad_flags_are_refused():
    for flags in ["--carriages", "0"], ["--carriages", "101"], ["--aisles", "0"], ["--aisles", "3"]:
        run = subprocess.run([PROGRAM, "--port", PORT, *flags], capture_output=True, timeout=10)
        assert run.returncode == 2, flags


def a_face_opens_by_the_real_clock():
    with server():
        client = Client()
        began = time.monotonic()
        assert client.ask("OPEN 3R") == "OK 1"
        assert client.read() == "READY 1 3R"
        assert time.monotonic() - began >= 4.75
        assert client.ask("GAPS") == "OK 0 0 0 900 0 0 0 0 900"


def open_any_face(n):
    return f"OPEN {n % 99 + 1}R"


def fill_with_requests(request=open_any_face):
    """Has 25 clients make 20 requests each, all at once. None may be served yet."""
    clients = [Client() for _ in range(25)]
    for at, client in enumerate(clients):
        client.send("\n".join(request(at * 20 + n) for n in range(20)))
    replies = {client.read() for client in clients for _ in range(20)}
    assert replies == {f"OK {n}" for n in range(1, 501)}
    assert Client().ask("OPEN 1R") == "ERR too_many"
    return clients


def the_longest_report(request):
    with server("--carriages", "100", "--manual-clock"):
        player = Client()
        for n in range(1, 101):
            for verb in "LOCK", "BREAK", "GLITCH":
                assert player.ask(f"{verb} {n}") == "OK"
        clients = fill_with_requests(request)
        for client in clients:
            client.send("STATUS")
        for client in clients:
            assert client.read() == "OK 701"
            lines = [client.read() for _ in range(701)]
            assert all(line.count("broken:") == 100 for line in lines[201:])


def the_fullest_vault_serves_everyone():
    def serve(client):
        for _ in range(20):
            while not client.notices:
                assert client.ask("TICK 1000") == "OK"
            _, request, _ = client.notices.pop().split()
            assert client.ask(f"DONE {request}") == "OK"

    with server("--carriages", "100", "--manual-clock"):
        clients = fill_with_requests()
        with concurrent.futures.ThreadPoolExecutor(len(clients)) as pool:
            list(pool.map(serve, clients))
        assert clients[0].ask("REQUESTS") == "OK 0"


def the_fullest_vault_secures_every_section(request, gaps):
    with server("--carriages", "100", "--manual-clock"):
        player = Client()
        assert player.ask("GLITCH 50") == "OK"
        clients = fill_with_requests(request)
        assert player.ask("INSPECT 50") == "OK"
        assert player.ask("TICK 1000") == "OK"
        notices = {client.read() for client in clients for _ in range(20)}
        assert notices == {f"SECURED {n}" for n in range(1, 501)}
        assert player.ask("GAPS") == "OK " + " ".join(map(str, gaps))
        assert player.ask("REQUESTS") == "OK 0"


def the_fullest_vault_hurries_all_but_the_oldest(request):
    with server("--carriages", "100", "--manual-clock"):
        clients = fill_with_requests(request)
        for n in range(500, 1, -1):
            assert any(client.ask(f"HURRY {n}") == "OK" for client in clients)
        assert clients[0].ask("REQUESTS") == "OK 500"
        assert [int(clients[0].read().split()[1]) for _ in range(500)] == [*range(2, 501), 1]


def one_done_frees_the_fullest_vault():
    with server("--carriages", "100", "--manual-clock"):
        player = Client()
        assert player.ask("ENTER 100") == "OK"
        clients = [Client() for _ in range(25)]
        for n in range(500):
            assert clients[n // 20].ask("OPEN 100R" if n > 0 else "SECURE 100") == f"OK {n + 1}"
        assert clients[0].ask("DONE 1") == "OK"
        for n in range(1, 500):
            assert clients[n // 20].read() == f"READY {n + 1} 100R"


def the_fullest_vault_of_secures_waits_for_an_opening():
    with server("--carriages", "100", "--aisles", "1", "--manual-clock"):
        clients = [Client() for _ in range(25)]
        assert clients[0].ask("OPEN 1R") == "OK 1"
        assert clients[0].ask("TICK 1") == "OK"
        for n in range(1, 500):
            assert clients[n // 20].ask(f"SECURE {n % 98 + 2}") == f"OK {n + 1}"
        assert not any(client.notices for client in clients)
        assert clients[0].ask("TICK 115") == "OK"
        notices = {client.read() for client in clients for _ in range(20)}
        assert notices == {"READY 1 1R"} | {f"SECURED {n}" for n in range(2, 501)}


bad_flags_are_refused()
a_face_opens_by_the_real_clock()
the_longest_report(open_any_face)
the_longest_report(lambda n: "SECURE 0 99")
the_fullest_vault_serves_everyone()
the_fullest_vault_secures_every_section(lambda n: "SECURE 0 99", [0] * 100 + [1800])
the_fullest_vault_secures_every_section(
    lambda n: f"SECURE {n % 50 + 1} {99 - n % 49}", [900] + [0] * 99 + [900]
)
the_fullest_vault_hurries_all_but_the_oldest(open_any_face)
the_fullest_vault_hurries_all_but_the_oldest(lambda n: "SECURE 0 99")
one_done_frees_the_fullest_vault()
the_fullest_vault_of_secures_waits_for_an_opening()
