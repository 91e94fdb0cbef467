#!/usr/bin/env python3
"""Runs the built server with little memory, where one person's connections must not keep anyone out."""
import contextlib
import json
import socket
import time

from harness import PORT, Client, Server, expect, promptly, token_of


def say_hello(name):
    connection = socket.socket()
    connection.setsockopt(socket.SOL_SOCKET, socket.SO_RCVBUF, 4096)
    connection.connect(("127.0.0.1", PORT))
    connection.sendall(json.dumps({"type": "hello", "token": token_of(name)}).encode() + b"\n")
    return connection


def keep_connections(name, tries):
    """Says hello that many times, and returns the connections that weren't turned away."""
    kept = []
    for _ in range(tries):
        connection = say_hello(name)
        with connection.makefile("rb") as lines:
            first = json.loads(lines.readline())
            if first["type"] == "welcome":
                kept.append(connection)
            else:
                expect((first, lines.read()), ({"type": "goodbye", "reason": "too_many_connections"}, b""))
                connection.close()
    return kept


def silent_connections():
    kept = keep_connections("bob", 128)
    expect(promptly(lambda: Client("ann")).ask("revoke", name="bob", label="price"), "done")
    expect(len(kept), 8)

    kept.pop().close()
    time.sleep(1)
    expect(len(keep_connections("bob", 2)), 1)


def slow_connections():
    di = Client("di")
    slow = keep_connections("di", 120)
    for _ in range(3):
        expect(di.edit("insert", at=0, text="😀" * 250_000), "done")
        for connection in slow:
            connection.recv(4096)

    expect(len(promptly(lambda: Client("ann")).screen), 750_000)
    expect(len(slow), 7)


def connections_that_talk_past_their_goodbye():
    connections = []
    for _ in range(200):
        connections.append(say_hello("cy"))
        assert b"try_later" not in connections[-1].recv(4096)
        for connection in connections:
            with contextlib.suppress(ConnectionError):
                connection.send(b" ")

    promptly(lambda: Client("ann"))


def connections_that_run_out_of_memory(advisers):
    """Di's deletion spans more hidden text than the server can work on, so it ends her connection."""
    expect(Client("di").edit("insert", at=0, text="ab"), "done")
    for name in advisers:
        adviser = Client(name)
        expect(adviser.span("hide", 1, 1, label=name), "done")
        expect(adviser.edit("insert", at=2, text="x" * 900_000), "done")

    for _ in range(9):
        di = Client("di")
        with contextlib.suppress(ConnectionResetError):
            raise AssertionError(di.span("delete", 0, len(di.screen)))


with Server("silent", stewards="ann", memory="256M"):
    silent_connections()
with Server("slow", memory="256M"):
    slow_connections()
with Server("talkative", memory="256M"):
    connections_that_talk_past_their_goodbye()

ADVISERS = [f"adviser{number}" for number in range(9)]
with Server("killed", {"di": [], **{name: [name] for name in ADVISERS}}, memory="256M"):
    connections_that_run_out_of_memory(ADVISERS)
