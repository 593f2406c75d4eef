#!/usr/bin/env python3
"""Runs the built broker with a full farm, and with its largest packets."""
import time

from devices import *

LONGEST_TOPIC = b"all/" + b"t" * 251
LARGEST_PAYLOAD = b"p" * 1024
broker = Broker()
desk = Device(0)


def a_real_silence_is_announced_on_time():
    connect_all([desk])
    subscribe_all([desk], b"lost/+")

    probe = Device(1)
    connect_with_will([probe], lambda _: b"lost/probe")
    began = time.monotonic()
    sleep_for(1, [probe])

    assert desk.read_message() == (b"lost/probe", b"bye")
    assert time.monotonic() - began >= 1.5
    probe.socket.close()


def the_largest_datagrams_do_no_harm():
    desk.socket.send(b"\xff" * 65_507)
    desk.send(REGISTER, b"\0\0\0\1" + b"t" * 65_499)
    desk.expect(REGACK, b"\0\0\0\1\3")


def a_full_farm_reports_and_sleeps():
    for wave in waves(1, MAX_SESSIONS):
        connect_all(wave)
        exchange(wave, lambda it: it.send(REGISTER, b"\0\0\0\1soil/" + it.name), REGACK, b"\0\1\0\1\0")
        reading = bytes([QOS_1 | RETAIN]) + b"\0\1\0\2"
        exchange(wave, lambda it: it.send(PUBLISH, reading + it.name), PUBACK, b"\0\1\0\2\0")
        subscribe_all(wave, b"all/#")
        sleep_for(3_600, wave)

    for wave in waves(MAX_SESSIONS, MAX_SESSIONS + 1):
        exchange(wave, Device.connect, CONNACK, b"\1")


def the_largest_message_is_held_for_every_device():
    desk.send(REGISTER, b"\0\0\0\1" + LONGEST_TOPIC)
    desk.expect(REGACK, b"\0\2\0\1\0")
    desk.send(PUBLISH, b"\x20\0\2\0\2" + LARGEST_PAYLOAD)
    desk.expect(PUBACK, b"\0\2\0\2\0")


def the_broker_is_killed_and_started_again():
    broker.kill()
    broker.start()


def every_device_wakes_to_its_message():
    for wave in waves(1, MAX_SESSIONS):
        introduction = b"\0\2\0\1" + LONGEST_TOPIC
        exchange(wave, lambda it: it.send(PINGREQ, it.name), REGISTER, introduction)
        message = b"\x20\0\2\0\2" + LARGEST_PAYLOAD
        exchange(wave, lambda it: it.send(REGACK, b"\0\2\0\1\0"), PUBLISH, message)
        exchange(wave, lambda it: it.send(PUBACK, b"\0\2\0\2\0"), PINGRESP)


def a_wildcard_subscriber_is_introduced_to_a_thousand_topics():
    subscribe_all([desk], b"soil/+", flags=0)
    for name in sorted(b"device-%d" % index for index in range(1, MAX_SESSIONS))[:1000]:
        assert desk.read_message() == (b"soil/" + name, name)


def sigterm_stops_it_cleanly():
    broker.stop_cleanly()


broker.start()
try:
    step(a_real_silence_is_announced_on_time)
    step(the_largest_datagrams_do_no_harm)
    step(a_full_farm_reports_and_sleeps)
    step(the_largest_message_is_held_for_every_device)
    step(the_broker_is_killed_and_started_again)
    step(every_device_wakes_to_its_message)
    step(a_wildcard_subscriber_is_introduced_to_a_thousand_topics)
    step(sigterm_stops_it_cleanly)
finally:
    broker.kill()
