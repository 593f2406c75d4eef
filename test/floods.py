#!/usr/bin/env python3
"""Floods the admin port of a built broker that has little memory, while its devices carry on."""
import contextlib
import multiprocessing
import os
import selectors
import shutil
import socket
import time

from devices import *

CONNECTIONS, MEMORY_MB = 5_000, 300

os.environ["STET_MEMORY"] = f"{MEMORY_MB}M"
allow_most_files()
broker = Broker()
desk, probe, mast = Device(0), Device(1), Device(2)


def open_files():
    return len(os.listdir(f"/proc/{broker.process.pid}/fd"))


@contextlib.contextmanager
def farm(size):
    """Whatever happens meanwhile may take a quarter of the memory, and `list` has to work after it."""
    broker.start(*Admin.OPTION)
    try:
        for wave in waves(3, size):
            connect_all(wave)
        connect_all([desk, mast])
        subscribe_all([desk], b"lp", QOS_0 | SHORT_NAME)
        files, before_kb = open_files(), broker.status_kb("VmRSS")
        yield

        # The broker takes a moment to learn that the connections have closed.
        deadline = time.monotonic() + 30
        while open_files() > files + 10:
            assert time.monotonic() < deadline, "the broker kept connections that had closed"
            time.sleep(0.05)
        taken_kb = broker.status_kb("VmHWM") - before_kb
        assert taken_kb < MEMORY_MB * 1024 // 4, f"the flood took {taken_kb} KB"
        assert len(Admin().ask(b"list")) == size + 1
    finally:
        broker.kill()
        shutil.rmtree("data")


def flood(end, line, reopens, reads=False):
    """Each connection sends the line over and over."""
    selector = selectors.DefaultSelector()

    def open_one():
        connection = socket.socket()
        connection.setblocking(False)
        connection.setsockopt(socket.SOL_SOCKET, socket.SO_SNDBUF, 1 << 16)
        connection.connect_ex(("127.0.0.1", PORT + 1))
        selector.register(connection, selectors.EVENT_WRITE | (selectors.EVENT_READ if reads else 0))

    for _ in range(CONNECTIONS):
        open_one()
    lines = line * ((1 << 16) // len(line))
    while time.monotonic() < end:
        for key, events in selector.select(0.1):
            try:
                if events & selectors.EVENT_READ:
                    key.fileobj.recv(1 << 16)
                key.fileobj.send(lines)
            except BlockingIOError:
                pass
            except OSError:
                selector.unregister(key.fileobj)
                key.fileobj.close()
                if reopens:
                    open_one()


def expect_will(due):
    desk.expect(publish(b"lp", b"bye", QOS_0 | SHORT_NAME))
    assert due <= time.monotonic() < due + 1.5, f"the will was {time.monotonic() - due:.1f} s late"


def expect_usual_service(sleep, **how):
    """The flood lasts for three of the probe's sleeps, and its will is due halfway through."""
    connect_with_will([probe], lambda _: b"lp")
    began = time.monotonic()
    sleep_for(sleep, [probe])
    fork = multiprocessing.get_context("fork")
    others = [
        fork.Process(target=flood, args=[began + 3 * sleep], kwargs=how, daemon=True),
        fork.Process(target=expect_will, args=[began + 1.5 * sleep], daemon=True),
    ]
    for other in others:
        other.start()

    mast.socket.settimeout(5)
    for serial in range(1, 15 * sleep + 1):
        reading = publish(b"rr", b"%d" % serial, QOS_1 | SHORT_NAME | RETAIN, id=serial)
        mast.ask(reading, puback(b"rr", id=serial))
        time.sleep(max(began + serial / 5 - time.monotonic(), 0))

    for other in others:
        other.join()
        assert other.exitcode == 0


def lists_that_are_never_read_cost_the_devices_nothing():
    with farm(200):
        expect_usual_service(sleep=10, line=b"list\n", reopens=True)


def nor_does_any_other_flood():
    # The list of 250 devices is just short of being a long answer, and that of 2,000 is one.
    for size, line, reopens, reads in [
        (250, b"list\n", False, False),
        (2_000, b"list\n", True, False),
        (200, b"\n", False, True),
        (200, b"show device-0\nretire nobody\n", True, False),
    ]:
        with farm(size):
            expect_usual_service(sleep=1, line=line, reopens=reopens, reads=reads)


step(lists_that_are_never_read_cost_the_devices_nothing)
step(nor_does_any_other_flood)
