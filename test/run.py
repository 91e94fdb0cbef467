#!/usr/bin/env python3
"""Runs the built server on real sockets, with many clients and with the largest report."""
import os
import random
import tarfile
import time
from concurrent.futures import ThreadPoolExecutor

from harness import CLEARANCES, MAX_VIEW, Client, Server, expect, separate_advisers, timed, write_secrets


# A person may have only eight connections, so these are the same four people five times over.
CROWD = {name + suffix: labels for suffix in ["", "2", "3", "4", "5"] for name, labels in CLEARANCES.items()}


def namesakes(name, count):
    names = [other for other in CROWD if other.startswith(name)]
    return [names[index % len(names)] for index in range(count)]


def edit_at_random(client, seed):
    """Types digits only inside passages, which nobody releases, so di must never see one."""
    choose = random.Random(seed)
    for _ in range(50):
        at = choose.randint(0, len(client.screen))
        end = min(at + choose.randint(0, 4), len(client.screen))
        labels, move = CROWD[client.name], choose.random()
        if move < 0.1 and labels:
            answer = client.span("hide", at, end, label=choose.choice(labels))
        elif move < 0.3:
            answer = client.span("delete", at, end)
        else:
            is_inside = client.screen[:at].count("⟦") > client.screen[:at].count("⟧")
            answer = client.edit("insert", at=at, text="123" if is_inside else "abc")
        assert answer in ("done", "conflict", "crosses_passage"), answer
        assert not client.name.startswith("di") or not set("123") & set(client.screen)


def many_clients():
    clients = [Client(name) for name in CROWD for _ in range(2)]
    with ThreadPoolExecutor(len(clients)) as pool:
        timed("2,000 edits by 40 clients", lambda: list(pool.map(edit_at_random, clients, range(40))))
    for client in clients:
        client.check_screen()
    assert "1" in clients[0].screen


def largest_report():
    ann, di = Client("ann"), Client("di")
    for _ in range(4):
        expect(ann.edit("insert", at=0, text="🙂" * (MAX_VIEW // 4 - 50)), "done")

    def type_keys():
        for _ in range(198):
            expect(ann.edit("insert", at=len(ann.screen), text="x"), "done")

    timed("198 keystrokes at the end of the largest report", type_keys)
    timed("hiding it all", lambda: expect(ann.span("hide", 0, MAX_VIEW - 2, label="price"), "done"))
    expect(ann.edit("insert", at=0, text="x"), "too_large")
    di.check_screen()
    expect(di.screen, ["█"])
    timed("releasing it all", lambda: expect(ann.span("release", 0, MAX_VIEW), "done"))
    di.check_screen()
    expect(len(di.screen), MAX_VIEW - 2)

    with ThreadPoolExecutor(20) as pool:
        timed("20 sign-ins at once", lambda: list(pool.map(lambda name: Client(name).revision, namesakes("bob", 20))))

        def preview(steward):
            assert Client(steward).copy_of("di")["text"] == "".join(di.screen)

        timed("20 sign-ins and previews at once", lambda: list(pool.map(preview, namesakes("ann", 20))))


def after_restart():
    ann = Client("ann")
    expect(len(ann.screen), MAX_VIEW - 2)
    timed("deleting it all", lambda: expect(ann.span("delete", 0, MAX_VIEW - 2), "done"))
    expect(ann.screen, [])

    ann.write(type="insert", revision=ann.revision, at=0, text="x" * (1 << 20))
    expect(ann.read(), {"type": "goodbye", "reason": "too_long"})


def long_secrets(advisers):
    """Each adviser fills a passage of their own, so di's deletion spans over 64 MiB of saved text."""
    write_secrets(advisers, ["🙂" * (MAX_VIEW // 4 - 50)] * 4)
    di = Client("di")
    timed("deleting across them", lambda: expect(di.span("delete", 0, len(di.screen)), "done"))
    expect(di.screen, ["█"] * len(advisers))


def overfull_view():
    """The partner has every adviser's label, and so a view eleven times the limit on typing."""
    partner = Client("partner")
    assert len(partner.screen) > 10 * MAX_VIEW
    timed("previewing it", lambda: partner.copy_of("partner"))
    assert partner.previewed["text"] == "".join(partner.screen)
    timed("hiding a little of it", lambda: expect(partner.span("hide", 1, 4, label="adviser0"), "done"))
    size = len(partner.screen)
    timed("hiding all of it", lambda: expect(partner.span("hide", 0, size, label="adviser0"), "done"))
    expect(partner.edit("insert", at=1, text="x"), "too_large")
    expect(Client("di").screen, ["█"])


def comings_and_goings():
    """Ann types a price only while bob is out, and his eight screens keep trying to release it."""
    ann = Client("ann")
    expect(ann.span("hide", 0, 0, label="price"), "done")

    def pry(bob):
        while "." not in bob.screen:
            bob.write(type="release", revision=bob.revision, **{"from": 0, "to": 3})
            while (message := bob.read())["type"] != "refused":
                assert message["type"] != "done" and "4" not in bob.screen

    with ThreadPoolExecutor(8) as pool:
        screens = [pool.submit(pry, Client("bob")) for _ in range(8)]
        try:
            for _ in range(100):
                expect(ann.ask("revoke", name="bob", label="price"), "done")
                expect(ann.edit("insert", at=1, text="4"), "done")
                expect(ann.span("delete", 1, 2), "done")
                expect(ann.edit("grant", name="bob", label="price"), "done")
        finally:
            ann.edit("insert", at=0, text=".")
        for screen in screens:
            screen.result()

    expect(ann.ask("insiders", label="price"), "done")
    expect([row["revoked_by"] for row in ann.rows], [None] + ["ann"] * 100 + [None])


def thousands_of_labels(labels):
    """Di starts with all but the last label, which Ann grants in a full view."""
    ann, di = Client("ann"), Client("di")
    expect(ann.edit("insert", at=0, text="x" * MAX_VIEW), "done")
    expect(ann.span("hide", 0, MAX_VIEW, label=labels[-1]), "done")
    expect(di.ask("insiders", label=labels[-1]), "not_cleared")
    timed("granting it", lambda: expect(ann.edit("grant", name="di", label=labels[-1]), "done"))
    expect(di.read()["clearance"], labels)
    expect(len(di.read()["text"]), MAX_VIEW + 2)
    timed("previewing it", lambda: expect(ann.copy_of("di")["clearance"], labels))
    expect(len(ann.previewed["text"]), MAX_VIEW + 2)


def now():
    return time.strftime("%Y-%m-%dT%H:%M:%SZ", time.gmtime(time.time()))


def report_from_before_lists(started):
    screens = ["".join(Client(name).screen) for name in CLEARANCES]
    expect(screens, ["Offer ⟦4bn⟧ for ⟦Acme⟧.", "Offer ⟦4bn⟧ for █.", "Offer █ for ⟦Acme⟧.", "Offer █ for █."])
    ann = Client("ann")
    expect(ann.ask("insiders", label="names"), "done")
    expect([row["name"] for row in ann.rows], ["ann", "cy"])
    assert all(started <= row["from"] <= now() and row["granted_by"] is None for row in ann.rows)


with Server("busy", CROWD):
    many_clients()
with Server("large", CROWD, stewards=",".join(namesakes("ann", 5))):
    largest_report()
with Server("large"):
    after_restart()

ADVISERS = separate_advisers(11)
SEPARATE = {"di": [], "partner": list(ADVISERS), **ADVISERS}
with Server("secrets", SEPARATE):
    long_secrets(ADVISERS)
with Server("secrets", SEPARATE, stewards="partner"):
    expect(Client("di").screen, ["█"] * len(ADVISERS))
    overfull_view()

with Server("advisers", stewards="ann"):
    timed("100 revokes and grants", comings_and_goings)

LABELS = [f"label{number}" for number in range(2_500)]
with Server("labels", {"ann": LABELS, "di": LABELS[:-1]}, stewards="ann"):
    thousands_of_labels(LABELS)

# This data folder was written by the last build that had no insider lists.
with tarfile.open(os.path.join(os.path.dirname(__file__), "before_lists.tar.xz")) as archive:
    archive.extractall("old")
STARTED = now()
with Server("old", {**CLEARANCES, "ann": ["price", "names", "bank"]}, stewards="ann,cy"):
    report_from_before_lists(STARTED)
