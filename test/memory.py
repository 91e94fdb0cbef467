#!/usr/bin/env python3
"""Runs the built server with little memory, where deleted text must not keep anyone out (rule 15)."""
import random
import threading

from harness import Client, Server, expect, promptly


def every_mix(count):
    """p0 has no labels, the last person has them all, and the others have each other mix."""
    labels = [f"label{bit}" for bit in range(count)]
    return {f"p{mix}": [label for bit, label in enumerate(labels) if mix >> bit & 1] for mix in range(1 << count)}


class Reader(threading.Thread):
    """Keeps reading until the screen ends with an exclamation mark."""

    def __init__(self, name):
        super().__init__(daemon=True)
        self.client = Client(name)
        self.start()

    def run(self):
        while self.client.screen[-1:] != ["!"]:
            self.client.read()

    def last_screen(self):
        self.join()
        return "".join(self.client.screen)


def expect_steward_gets_in(steward, text):
    client = promptly(lambda: Client(steward))
    expect("".join(client.screen), text)
    expect(promptly(lambda: client.copy_of("p0"))["text"], text)
    expect(promptly(lambda: client.edit("insert", at=len(text), text="!")), "done")


def pasting_and_deleting(memory, labels, is_read):
    people = every_mix(labels)
    steward = list(people)[-1]
    with Server(f"pasted-{memory}-{is_read}", people, steward, memory):
        expect(Client(steward).edit("insert", at=0, text="Offer 4bn."), "done")
        readers = [Reader(name) for name in people if is_read]
        writer = Client("p0")
        for _ in range(20):
            expect(writer.edit("insert", at=0, text="x" * 50_000), "done")
            expect(writer.span("delete", 0, 50_000), "done")

        expect_steward_gets_in(steward, "Offer 4bn.")
        for reader in readers:
            expect(reader.last_screen(), "Offer 4bn.!")


def anything_that_is_deleted(memory, labels):
    """Anyone pastes any amount, in the open or in a passage, and deletes it whole or in parts."""
    choose = random.Random(labels)
    people = every_mix(labels)
    steward = list(people)[-1]
    with Server(f"deleted-{labels}", people, steward, memory):
        for size in choose.sample([1_000, 70_000, 140_000, 300_000, 530_000, 999_000], 6):
            name = choose.choice(list(people))
            writer, at = Client(name), 0
            if people[name] and choose.random() < 0.5:
                expect(writer.span("hide", 0, 0, label=choose.choice(people[name])), "done")
                at = 1

            pastes, cuts = choose.choice([1, 5]), choose.choice([1, 5])
            for _ in range(pastes):
                expect(writer.edit("insert", at=at, text="x" * (size // pastes)), "done")
            for _ in range(cuts):
                expect(writer.span("delete", at, at + size // cuts), "done")

            client = promptly(lambda: Client(steward))
            assert "x" not in client.screen and "x" not in promptly(lambda: client.copy_of(name))["text"]

        # There's room again for a late edit.
        expect(client.edit("insert", at=0, text="a"), "done")
        expect(writer.edit("insert", at=0, text="b"), "done")


for memory, labels in [("128M", 2), ("256M", 4), ("256M", 6), ("512M", 5)]:
    anything_that_is_deleted(memory, labels)

for is_read in [False, True]:
    pasting_and_deleting("256M", 4, is_read)
    pasting_and_deleting("1G", 7, is_read)
