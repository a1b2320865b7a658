#!/usr/bin/env python3
"""Runs the built server, and talks to it over real sockets."""
import contextlib
import os
import socket
import subprocess

PROGRAM = os.environ["PROGRAM"]
PORT = os.environ["PORT"]


@contextlib.contextmanager
def server(*flags):
    process = subprocess.Popen([PROGRAM, "--port", PORT, *flags], stdout=subprocess.PIPE, text=True)
    try:
        assert process.stdout.readline() == f"listening on 127.0.0.1:{PORT}\n"
        yield
        process.terminate()
        assert process.wait(10) == 0
    finally:
        process.kill()


class Client:
    def __init__(self):
        self.socket = socket.create_connection(("127.0.0.1", int(PORT)), timeout=60)
        self.lines = self.socket.makefile("r")

    def read(self):
        return self.lines.readline().rstrip("\n")

    def ask(self, line):
        self.socket.sendall(f"{line}\n".encode())
        return self.read()


def bad_flags_are_refused():
    for flags in ["--carriages", "0"], ["--carriages", "101"], ["--aisles", "0"], ["--aisles", "3"]:
        run = subprocess.run([PROGRAM, "--port", PORT, *flags], capture_output=True, timeout=10)
        assert run.returncode == 2, flags


def the_default_vault():
    with server():
        assert Client().ask("GAPS") == "OK 900 0 0 0 0 0 0 0 900"


bad_flags_are_refused()
the_default_vault()
