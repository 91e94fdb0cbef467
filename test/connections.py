#!/usr/bin/env python3
"""Runs the built server with little memory, where one person's connections must not keep anyone out."""
import contextlib
import json
import time

from harness import Client, Server, expect, promptly, say_hello, separate_advisers, write_secrets

SMALL_BUFFER = 4096  # The server soon stalls on a client with this, if it doesn't read.


def keep_connections(name, tries):
    """Says hello that many times, and returns the connections that weren't turned away."""
    kept = []
    for _ in range(tries):
        connection = say_hello(name, SMALL_BUFFER)
        with connection.makefile("rb") as lines:
            first = json.loads(lines.readline())
            if first["type"] == "welcome":
                kept.append(connection)
            else:
                expect((first, lines.read()), ({"type": "goodbye", "reason": "too_many_connections"}, b""))
                connection.close()
    return kept


def silent_connections():
    kept = keep_connections("bob", 128)
    expect(promptly(lambda: Client("ann")).ask("revoke", name="bob", label="price"), "done")
    expect(len(kept), 8)

    kept.pop().close()
    time.sleep(1)
    expect(len(keep_connections("bob", 2)), 1)


def slow_connections():
    di = Client("di")
    slow = keep_connections("di", 120)
    for _ in range(3):
        expect(di.edit("insert", at=0, text="😀" * 250_000), "done")
        for connection in slow:
            connection.recv(4096)

    expect(len(promptly(lambda: Client("ann")).screen), 750_000)
    expect(len(slow), 7)


def connections_that_talk_past_their_goodbye():
    connections = []
    for _ in range(200):
        connections.append(say_hello("cy", SMALL_BUFFER))
        assert b"try_later" not in connections[-1].recv(4096)
        for connection in connections:
            with contextlib.suppress(ConnectionError):
                connection.send(b" ")

    promptly(lambda: Client("ann"))


def connections_that_run_out_of_memory(advisers):
    """Di's deletion spans more hidden text than the server can work on, so it ends her connection."""
    write_secrets(advisers, ["x" * 900_000])
    for _ in range(9):
        di = Client("di")
        with contextlib.suppress(ConnectionResetError):
            raise AssertionError(di.span("delete", 0, len(di.screen)))


with Server("silent", stewards="ann", memory="256M"):
    silent_connections()
with Server("slow", memory="256M"):
    slow_connections()
with Server("talkative", memory="256M"):
    connections_that_talk_past_their_goodbye()

ADVISERS = separate_advisers(9)
with Server("killed", {"di": [], **ADVISERS}, memory="256M"):
    connections_that_run_out_of_memory(ADVISERS)
