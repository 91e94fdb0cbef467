#!/usr/bin/env python3
"""Runs the built server on real sockets, with many clients and with the largest report."""
import json
import os
import random
import socket
import subprocess
import time
from concurrent.futures import ThreadPoolExecutor

PORT = int(os.environ["PORT"])
MAX_VIEW = 1_000_000
CLEARANCES = {"ann": ["price", "names"], "bob": ["price"], "cy": ["names"], "di": []}


def token_of(name):
    return f"token-of-{name}-0123456789"


class Server:
    def __init__(self, folder, clearances=CLEARANCES):
        self.folder = folder
        self.clearances = clearances

    def __enter__(self):
        with open("people.json", "w") as file:
            json.dump(self.clearances, file)
        tokens = ",".join(f"{name}:{token_of(name)}" for name in self.clearances)
        self.process = subprocess.Popen(
            [os.environ["PROGRAM"], "--listen", f"127.0.0.1:{PORT}"]
            + ["--clearances", "people.json", "--data", self.folder],
            env={**os.environ, "TOKENS": tokens},
            stdout=subprocess.PIPE,
        )
        assert self.process.stdout.readline().startswith(b"listening on")

    def __exit__(self, *_):
        self.process.terminate()
        assert self.process.wait(30) == 0


class Client:
    def __init__(self, name):
        self.name = name
        self.socket = socket.create_connection(("127.0.0.1", PORT), timeout=60)
        self.lines = self.socket.makefile("rb")
        self.write(type="hello", token=token_of(name))
        assert self.read()["type"] == "welcome"
        assert self.read()["type"] == "view"

    def write(self, **message):
        self.socket.sendall(json.dumps(message, ensure_ascii=False).encode() + b"\n")

    def read(self):
        message = json.loads(self.lines.readline())
        if message["type"] == "view":
            self.screen, self.revision = list(message["text"]), message["revision"]
        elif message["type"] == "change":
            self.revision += 1
            assert message["revision"] == self.revision
            for splice in message["splices"]:
                self.screen[splice["at"] : splice["at"] + splice["delete"]] = splice["text"]
        elif message["type"] in ("done", "refused"):
            self.revision = message["revision"]
            assert 0 <= self.revision < 1 << 48
        return message

    def edit(self, kind, **fields):
        self.write(type=kind, revision=self.revision, **fields)
        while (message := self.read())["type"] not in ("done", "refused"):
            pass
        return message.get("reason", "done")

    def span(self, kind, start, end, **fields):
        return self.edit(kind, **{"from": start, "to": end}, **fields)

    def check_screen(self):
        # An answer comes after all the changes so far.
        expect(self.span("hide", 0, 0, label="nobody's"), "not_cleared")
        assert self.screen == Client(self.name).screen


def timed(what, action):
    start = time.monotonic()
    action()
    print(f"{what}: {time.monotonic() - start:.2f} s")


def expect(actual, expected):
    assert actual == expected, actual


def edit_at_random(client, seed):
    """Types digits only inside passages, which nobody releases, so di must never see one."""
    choose = random.Random(seed)
    for _ in range(50):
        at = choose.randint(0, len(client.screen))
        end = min(at + choose.randint(0, 4), len(client.screen))
        labels, move = CLEARANCES[client.name], choose.random()
        if move < 0.1 and labels:
            answer = client.span("hide", at, end, label=choose.choice(labels))
        elif move < 0.3:
            answer = client.span("delete", at, end)
        else:
            is_inside = client.screen[:at].count("⟦") > client.screen[:at].count("⟧")
            answer = client.edit("insert", at=at, text="123" if is_inside else "abc")
        assert answer in ("done", "conflict", "crosses_passage"), answer
        assert client.name != "di" or not set("123") & set(client.screen)


def many_clients():
    clients = [Client(name) for name in CLEARANCES for _ in range(10)]
    with ThreadPoolExecutor(len(clients)) as pool:
        timed("2,000 edits by 40 clients", lambda: list(pool.map(edit_at_random, clients, range(40))))
    for client in clients:
        client.check_screen()
    assert "1" in clients[0].screen


def largest_report():
    ann, di = Client("ann"), Client("di")
    for _ in range(4):
        expect(ann.edit("insert", at=0, text="🙂" * (MAX_VIEW // 4 - 50)), "done")

    def type_keys():
        for _ in range(198):
            expect(ann.edit("insert", at=len(ann.screen), text="x"), "done")

    timed("198 keystrokes at the end of the largest report", type_keys)
    timed("hiding it all", lambda: expect(ann.span("hide", 0, MAX_VIEW - 2, label="price"), "done"))
    expect(ann.edit("insert", at=0, text="x"), "too_large")
    di.check_screen()
    expect(di.screen, ["█"])
    timed("releasing it all", lambda: expect(ann.span("release", 0, MAX_VIEW), "done"))
    di.check_screen()
    expect(len(di.screen), MAX_VIEW - 2)

    with ThreadPoolExecutor(20) as pool:
        timed("20 sign-ins at once", lambda: list(pool.map(lambda _: Client("bob").revision, range(20))))


def after_restart():
    ann = Client("ann")
    expect(len(ann.screen), MAX_VIEW - 2)
    timed("deleting it all", lambda: expect(ann.span("delete", 0, MAX_VIEW - 2), "done"))
    expect(ann.screen, [])

    ann.write(type="insert", revision=ann.revision, at=0, text="x" * (1 << 20))
    expect(ann.read(), {"type": "goodbye", "reason": "too_long"})


def long_secrets(advisers):
    """Each adviser fills a passage of their own, so di's deletion spans over 64 MiB of saved text."""
    expect(Client("di").edit("insert", at=0, text="ab"), "done")
    for name in advisers:
        adviser = Client(name)
        expect(adviser.span("hide", 1, 1, label=name), "done")
        for _ in range(4):
            expect(adviser.edit("insert", at=2, text="🙂" * (MAX_VIEW // 4 - 50)), "done")

    di = Client("di")
    timed("deleting across them", lambda: expect(di.span("delete", 0, len(di.screen)), "done"))
    expect(di.screen, ["█"] * len(advisers))


def overfull_view():
    """The partner has every adviser's label, and so a view eleven times the limit on typing."""
    partner = Client("partner")
    assert len(partner.screen) > 10 * MAX_VIEW
    timed("hiding a little of it", lambda: expect(partner.span("hide", 1, 4, label="adviser0"), "done"))
    size = len(partner.screen)
    timed("hiding all of it", lambda: expect(partner.span("hide", 0, size, label="adviser0"), "done"))
    expect(partner.edit("insert", at=1, text="x"), "too_large")
    expect(Client("di").screen, ["█"])


with Server("busy"):
    many_clients()
with Server("large"):
    largest_report()
with Server("large"):
    after_restart()

ADVISERS = [f"adviser{number}" for number in range(11)]
SEPARATE = {"di": [], "partner": ADVISERS, **{name: [name] for name in ADVISERS}}
with Server("secrets", SEPARATE):
    long_secrets(ADVISERS)
with Server("secrets", SEPARATE):
    expect(Client("di").screen, ["█"] * len(ADVISERS))
    overfull_view()
