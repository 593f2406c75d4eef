#!/usr/bin/env python3
"""Fills the built broker to its totals of topic numbers and subscriptions, with the longest names.

It takes about four minutes and 3 GB, so the gate doesn't run it. After `stet build`, run it in an
empty folder, with PROGRAM set to the whole path of tmp/main and PORT to a free port.
"""
import pathlib
import sys

sys.path.append(str(pathlib.Path(__file__).resolve().parent.parent / "test"))
from devices import *

MAX_NUMBERS, NUMBERS_EACH = 2_000_000, 65_534
MAX_SUBSCRIPTIONS, SUBSCRIPTIONS_EACH = 500_000, 10_000

broker = Broker()
desk, latecomer = Device(0), Device(1)
hoarders = [Device(index) for index in range(2, 52)]


def topic(serial):
    return b"%0255d" % serial


def register_nth(serial):
    return register(topic(serial))


def subscribe_nth(serial):
    return subscribe(b"%0253d/#" % serial, QOS_0)


def everyone_connects():
    connect_all([desk, latecomer])
    connect_with_will(hoarders, lambda _: b"by", payload=lambda it: it.name)
    subscribe_all([desk], b"#", QOS_0)


def the_numbers_are_all_given():
    left = MAX_NUMBERS
    for device in hoarders:
        count = min(left, NUMBERS_EACH)
        device.ask_many(range(1, count + 1), register_nth, regack)
        left -= count
        device.ask(register_nth(0), regack(0, CONGESTION))


def the_subscriptions_are_all_taken():
    left = MAX_SUBSCRIPTIONS - 1  # The desk has one.
    for device in hoarders:
        count = min(left, SUBSCRIPTIONS_EACH)
        device.ask_many(range(1, count + 1), subscribe_nth, lambda _: suback(QOS_0))
        left -= count
        device.ask(subscribe_nth(0), suback(QOS_0, code=CONGESTION))


def only_what_needs_more_room_is_refused():
    latecomer.ask(register_nth(1), regack(0, CONGESTION))
    latecomer.ask(subscribe_nth(1), suback(QOS_0, code=CONGESTION))
    hoarders[0].ask(register_nth(NUMBERS_EACH), regack(NUMBERS_EACH))
    hoarders[0].ask(subscribe_nth(1), suback(QOS_0))

    # The desk has no number for the first reading's topic, so it only gets the second.
    desk.ask(pingreq(), pingresp())
    short = publish(b"t1", b"short", QOS_0 | SHORT_NAME)
    hoarders[0].send(publish(1, b"dropped", QOS_0))
    hoarders[0].send(short)
    desk.expect(short)


def the_broker_is_killed_and_started_again():
    broker.kill()
    broker.start()


def the_hoarders_are_lost_together_and_their_room_is_freed():
    sleep_for(1, hoarders)
    desk.socket.settimeout(600)  # It takes about a minute to remove all that they hold.
    wills = {desk.receive() for _ in hoarders}
    assert wills == {publish(b"by", it.name, QOS_0 | SHORT_NAME) for it in hoarders}

    latecomer.ask(register_nth(1), regack(1))
    latecomer.ask(subscribe_nth(1), suback(QOS_0))


broker.start()
try:
    step(everyone_connects)
    step(the_numbers_are_all_given)
    step(the_subscriptions_are_all_taken)
    step(only_what_needs_more_room_is_refused)
    step(the_broker_is_killed_and_started_again)
    step(only_what_needs_more_room_is_refused)
    step(the_hoarders_are_lost_together_and_their_room_is_freed)
finally:
    broker.kill()
