#!/usr/bin/env python3
"""Runs the largest `list`, `show` and `retire` that the quotas allow, with names that are escaped."""
import struct
import time

from devices import *

MAX_REMEMBERED = 20_000
NUMBERS, SUBSCRIPTIONS, MESSAGES = 65_534, 10_000, 50_000

broker = Broker()
desk, hoarder = Device(0), Device(1)


def longest_name(serial):
    return b"%255d" % serial


def escaped(name):
    return name.replace(b" ", b"%20")


def ask_many(device, count, kind, body, reply):
    for first in range(1, count + 1, WAVE):
        serials = range(first, min(first + WAVE, count + 1))
        for serial in serials:
            device.send(kind, body(serial))
        for _ in serials:
            got, rest = device.receive()
            assert (got, rest[-1]) == (reply, 0), f"{device.name} got {got} {rest}"


def a_device_takes_all_that_it_may():
    connect_all([desk, hoarder])
    ask_many(hoarder, NUMBERS, REGISTER, lambda n: b"\0\0\0\1" + longest_name(n), REGACK)
    ask_many(hoarder, SUBSCRIPTIONS, SUBSCRIBE, lambda n: b"\x20\0\1" + longest_name(n), SUBACK)
    ask_many(desk, 1, REGISTER, lambda n: b"\0\0\0\1" + longest_name(n), REGACK)
    ask_many(desk, MESSAGES + 3, PUBLISH, lambda _: b"\x20\0\1\0\2" + b"p" * 1024, PUBACK)


def it_is_shown():
    line, *rest = Admin().ask(b"show " + hoarder.name)
    assert line.endswith(b" waiting=50001 dropped=2"), line
    subscriptions = [b"sub 1 " + escaped(longest_name(n)) for n in range(1, SUBSCRIPTIONS + 1)]
    numbers = [b"number %d %s" % (n, escaped(longest_name(n))) for n in range(1, NUMBERS + 1)]
    assert rest == subscriptions + numbers + [b"ok"]


def it_is_retired():
    assert Admin().ask(b"retire " + hoarder.name) == [b"ok"]
    exchange([desk], lambda it: it.send(DISCONNECT), DISCONNECT)


def connect_many(serials, keep_alive):
    """Each takes the desk's address from the last."""
    fields = struct.pack(">BBH", CLEAN, 1, keep_alive)
    ask_many(desk, len(serials), CONNECT, lambda n: fields + longest_name(serials[n - 1]), CONNACK)


def a_whole_farm_is_lost_and_another_connects():
    connect_many(range(MAX_REMEMBERED), keep_alive=1)
    admin, deadline = Admin(), time.monotonic() + 60
    while admin.ask(b"list active") != [b"ok"]:
        assert time.monotonic() < deadline, "some devices were never lost"
        time.sleep(0.2)
    connect_many(range(MAX_REMEMBERED, MAX_REMEMBERED + MAX_SESSIONS), keep_alive=0)


def both_are_listed_and_the_retired_device_is_forgotten():
    *lines, _ = Admin().ask(b"list")
    assert [line.split()[1:3] for line in lines] == [
        [escaped(longest_name(n)), b"lost" if n < MAX_REMEMBERED else b"active"]
        for n in range(MAX_REMEMBERED + MAX_SESSIONS)
    ]
    assert Admin().ask(b"show " + hoarder.name) == [b"error unknown device"]


broker.start(*Admin.OPTION)
try:
    step(a_device_takes_all_that_it_may)
    step(it_is_shown)
    step(it_is_retired)
    step(a_whole_farm_is_lost_and_another_connects)
    step(both_are_listed_and_the_retired_device_is_forgotten)
finally:
    broker.kill()
