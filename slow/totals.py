#!/usr/bin/env python3
"""Fills the built broker to its totals of topic numbers and subscriptions, with the longest names.

It takes about four minutes and 3 GB, so the gate doesn't run it. After `stet build`, run it in an
empty folder, with PROGRAM set to the whole path of tmp/main and PORT to a free port.
"""
import pathlib
import struct
import sys

sys.path.append(str(pathlib.Path(__file__).resolve().parent.parent / "test"))
from devices import *

MAX_NUMBERS, NUMBERS_EACH = 2_000_000, 65_534
MAX_SUBSCRIPTIONS, SUBSCRIPTIONS_EACH = 500_000, 10_000
CONGESTION = b"\1"

broker = Broker()
desk, latecomer = Device(0), Device(1)
hoarders = [Device(index) for index in range(2, 52)]


def topic(serial):
    return b"%0255d" % serial


def register(device, serial):
    device.send(REGISTER, b"\0\0\0\1" + topic(serial))


def expect_number(device, number):
    device.expect(REGACK, struct.pack(">H", number) + b"\0\1\0")


def subscribe(device, serial):
    device.subscribe(b"%0253d/#" % serial, flags=0)


def expect_subscribed(device, _serial=None):
    device.expect(SUBACK, b"\0\0\0\0\1\0")


def ask_many(device, count, ask, expect):
    for first in range(1, count + 1, WAVE):
        serials = range(first, min(first + WAVE, count + 1))
        for serial in serials:
            ask(device, serial)
        for serial in serials:
            expect(device, serial)


def everyone_connects():
    connect_all([desk, latecomer])
    connect_with_will(hoarders, lambda _: b"by", payload=lambda it: it.name)
    subscribe_all([desk], b"#", flags=0)


def the_numbers_are_all_given():
    left = MAX_NUMBERS
    for device in hoarders:
        count = min(left, NUMBERS_EACH)
        ask_many(device, count, register, expect_number)
        left -= count
        register(device, 0)
        device.expect(REGACK, b"\0\0\0\1" + CONGESTION)


def the_subscriptions_are_all_taken():
    left = MAX_SUBSCRIPTIONS - 1  # The desk has one.
    for device in hoarders:
        count = min(left, SUBSCRIPTIONS_EACH)
        ask_many(device, count, subscribe, expect_subscribed)
        left -= count
        subscribe(device, 0)
        device.expect(SUBACK, b"\0\0\0\0\1" + CONGESTION)


def only_what_needs_more_room_is_refused():
    register(latecomer, 1)
    latecomer.expect(REGACK, b"\0\0\0\1" + CONGESTION)
    subscribe(latecomer, 1)
    latecomer.expect(SUBACK, b"\0\0\0\0\1" + CONGESTION)

    register(hoarders[0], NUMBERS_EACH)
    expect_number(hoarders[0], NUMBERS_EACH)
    subscribe(hoarders[0], 1)
    expect_subscribed(hoarders[0])

    # The desk has no number for the first reading's topic, so it only gets the second.
    exchange([desk], lambda it: it.send(PINGREQ), PINGRESP)
    hoarders[0].send(PUBLISH, b"\0\0\1\0\0dropped")
    hoarders[0].send(PUBLISH, b"\2t1\0\0short")
    desk.expect(PUBLISH, b"\2t1\0\0short")


def the_broker_is_killed_and_started_again():
    broker.kill()
    broker.start()


def the_hoarders_are_lost_together_and_their_room_is_freed():
    sleep_for(1, hoarders)
    desk.socket.settimeout(600)  # It takes about a minute to remove all that they hold.
    wills = {desk.receive() for _ in hoarders}
    assert wills == {(PUBLISH, b"\2by\0\0" + it.name) for it in hoarders}

    register(latecomer, 1)
    expect_number(latecomer, 1)
    subscribe(latecomer, 1)
    expect_subscribed(latecomer)


broker.start()
try:
    step(everyone_connects)
    step(the_numbers_are_all_given)
    step(the_subscriptions_are_all_taken)
    step(only_what_needs_more_room_is_refused)
    step(the_broker_is_killed_and_started_again)
    step(only_what_needs_more_room_is_refused)
    step(the_hoarders_are_lost_together_and_their_room_is_freed)
finally:
    broker.kill()
