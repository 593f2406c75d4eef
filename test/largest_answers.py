#!/usr/bin/env python3
"""Runs the largest `list`, `show` and `retire` that the quotas allow, with names that are escaped."""
import time

from devices import *

MAX_REMEMBERED = 20_000
NUMBERS, SUBSCRIPTIONS, MESSAGES = 65_534, 10_000, 50_000

broker = Broker()
desk, hoarder = Device(0), Device(1)


def longest_name(serial):
    return b"%255d" % serial


def escaped(name):
    return name.replace(b" ", b"%20")


def a_device_takes_all_that_it_may():
    connect_all([desk, hoarder])
    hoarder.ask_many(range(1, NUMBERS + 1), lambda n: register(longest_name(n)), regack)
    hoarder.ask_many(
        range(1, SUBSCRIPTIONS + 1),
        lambda n: subscribe(longest_name(n), QOS_1),
        lambda n: suback(QOS_1, number=n),
    )
    desk.ask(register(longest_name(1)), regack(1))
    desk.ask_many(range(MESSAGES + 3), lambda _: publish(1, b"p" * 1024), lambda _: puback(1))


def it_is_shown():
    line, *rest = Admin().ask(b"show " + hoarder.name)
    assert line.endswith(b" waiting=50001 dropped=2"), line
    subscriptions = [b"sub 1 " + escaped(longest_name(n)) for n in range(1, SUBSCRIPTIONS + 1)]
    numbers = [b"number %d %s" % (n, escaped(longest_name(n))) for n in range(1, NUMBERS + 1)]
    assert rest == subscriptions + numbers + [b"ok"]


def it_is_retired():
    assert Admin().ask(b"retire " + hoarder.name) == [b"ok"]
    desk.ask(disconnect(), disconnect())


def connect_many(serials, keep_alive):
    """Each takes the desk's address from the last."""
    desk.ask_many(serials, lambda n: connect(longest_name(n), CLEAN, keep_alive), lambda _: connack())


def a_whole_farm_is_lost_and_another_connects():
    connect_many(range(MAX_REMEMBERED), keep_alive=1)
    admin, deadline = Admin(), time.monotonic() + 60
    while admin.ask(b"list active") != [b"ok"]:
        assert time.monotonic() < deadline, "some devices were never lost"
        time.sleep(0.2)
    connect_many(range(MAX_REMEMBERED, MAX_REMEMBERED + MAX_SESSIONS), keep_alive=0)


def both_are_listed_and_the_retired_device_is_forgotten():
    *lines, _ = Admin().ask(b"list")
    assert [line.split()[1:3] for line in lines] == [
        [escaped(longest_name(n)), b"lost" if n < MAX_REMEMBERED else b"active"]
        for n in range(MAX_REMEMBERED + MAX_SESSIONS)
    ]
    assert Admin().ask(b"show " + hoarder.name) == [b"error unknown device"]


broker.start(*Admin.OPTION)
try:
    step(a_device_takes_all_that_it_may)
    step(it_is_shown)
    step(it_is_retired)
    step(a_whole_farm_is_lost_and_another_connects)
    step(both_are_listed_and_the_retired_device_is_forgotten)
finally:
    broker.kill()
