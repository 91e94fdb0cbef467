"""A server and a client on real sockets, for the scripts in this folder."""
import json
import os
import socket
import subprocess
import time

PORT = int(os.environ["PORT"])
MAX_VIEW = 1_000_000
CLEARANCES = {"ann": ["price", "names"], "bob": ["price"], "cy": ["names"], "di": []}


def token_of(name):
    return f"token-of-{name}-0123456789"


class Server:
    def __init__(self, folder, clearances=CLEARANCES, stewards=None, memory=None):
        self.folder = folder
        self.clearances = clearances
        self.options = ["--stewards", stewards] if stewards else []
        self.limit = {"STET_MEMORY": memory} if memory else {}

    def __enter__(self):
        with open("people.json", "w") as file:
            json.dump(self.clearances, file)
        tokens = ",".join(f"{name}:{token_of(name)}" for name in self.clearances)
        self.process = subprocess.Popen(
            [os.environ["PROGRAM"], "--listen", f"127.0.0.1:{PORT}"]
            + ["--clearances", "people.json", "--data", self.folder]
            + self.options,
            env={**os.environ, "TOKENS": tokens, **self.limit},
            stdout=subprocess.PIPE,
        )
        assert self.process.stdout.readline().startswith(b"listening on")

    def __exit__(self, *_):
        self.process.terminate()
        assert self.process.wait(30) == 0


def say_hello(name, receive_buffer=None):
    connection = socket.socket()
    connection.settimeout(60)
    if receive_buffer:
        connection.setsockopt(socket.SOL_SOCKET, socket.SO_RCVBUF, receive_buffer)
    connection.connect(("127.0.0.1", PORT))
    write_line(connection, type="hello", token=token_of(name))
    return connection


def write_line(connection, **message):
    connection.sendall(json.dumps(message, ensure_ascii=False).encode() + b"\n")


class Client:
    def __init__(self, name):
        self.name = name
        self.socket = say_hello(name)
        self.lines = self.socket.makefile("rb")
        assert (first := self.read())["type"] == "welcome", first
        assert self.read()["type"] == "view"

    def close(self):
        self.socket.shutdown(socket.SHUT_RDWR)

    def write(self, **message):
        write_line(self.socket, **message)

    def read(self):
        message = json.loads(self.lines.readline())
        if message["type"] == "view":
            self.screen, self.revision = list(message["text"]), message["revision"]
        elif message["type"] == "change":
            self.revision += 1
            assert message["revision"] == self.revision
            for splice in message["splices"]:
                self.screen[splice["at"] : splice["at"] + splice["delete"]] = splice["text"]
        elif message["type"] == "insiders":
            self.rows = message["rows"]
        elif message["type"] == "preview":
            self.previewed = message
        elif message["type"] in ("done", "refused"):
            self.revision = message["revision"]
            assert 0 <= self.revision < 1 << 48
        return message

    def edit(self, kind, **fields):
        return self.ask(kind, revision=self.revision, **fields)

    def ask(self, kind, **fields):
        self.write(type=kind, **fields)
        while (message := self.read())["type"] not in ("done", "refused"):
            pass
        return message.get("reason", "done")

    def span(self, kind, start, end, **fields):
        return self.edit(kind, **{"from": start, "to": end}, **fields)

    def copy_of(self, name):
        self.previewed = None
        expect(self.ask("preview", name=name), "done")
        return self.previewed

    def check_screen(self):
        # An answer comes after all the changes so far.
        expect(self.span("hide", 0, 0, label="nobody's"), "not_cleared")
        assert self.screen == Client(self.name).screen


def separate_advisers(count):
    """Returns that many people's clearances, each with just a label of their own name."""
    return {f"adviser{number}": [f"adviser{number}"] for number in range(count)}


def write_secrets(advisers, pastes):
    """Di writes two letters, and between them each adviser pastes these texts in a passage of their own."""
    expect(Client("di").edit("insert", at=0, text="ab"), "done")
    for name in advisers:
        adviser = Client(name)
        expect(adviser.span("hide", 1, 1, label=name), "done")
        for text in pastes:
            expect(adviser.edit("insert", at=2, text=text), "done")


def timed(what, action):
    start = time.monotonic()
    action()
    print(f"{what}: {time.monotonic() - start:.2f} s")


def promptly(action):
    start = time.monotonic()
    result = action()
    assert time.monotonic() - start < 10
    return result


def expect(actual, expected):
    assert actual == expected, actual
