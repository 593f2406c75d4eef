#!/usr/bin/env python3
"""Runs the built broker with a full farm, and with its largest packets."""
import time

from devices import *

LONGEST_TOPIC = b"all/" + b"t" * 251
LARGEST_PAYLOAD = b"p" * 1024
broker = Broker()
desk = Device(0)


def a_real_silence_is_announced_on_time():
    connect_all([desk])
    subscribe_all([desk], b"lost/+")

    probe = Device(1)
    connect_with_will([probe], lambda _: b"lost/probe")
    began = time.monotonic()
    sleep_for(1, [probe])

    assert desk.read_message() == (b"lost/probe", b"bye")
    assert time.monotonic() - began >= 1.5
    probe.socket.close()


def the_largest_datagrams_do_no_harm():
    desk.socket.send(b"\xff" * 65_507)
    desk.ask(register(b"t" * 65_499), regack(0, NOT_SUPPORTED))


def a_full_farm_reports_and_sleeps():
    for wave in waves(1, MAX_SESSIONS):
        connect_all(wave)
        exchange(wave, lambda it: register(b"soil/" + it.name), regack(1))
        exchange(wave, lambda it: publish(1, it.name, QOS_1 | RETAIN), puback(1))
        subscribe_all(wave, b"all/#")
        sleep_for(3_600, wave)

    for wave in waves(MAX_SESSIONS, MAX_SESSIONS + 1):
        exchange(wave, lambda it: connect(it.name), connack(CONGESTION))


def the_largest_message_is_held_for_every_device():
    desk.ask(register(LONGEST_TOPIC), regack(2))
    desk.ask(publish(2, LARGEST_PAYLOAD), puback(2))


def the_broker_is_killed_and_started_again():
    broker.kill()
    broker.start()


def every_device_wakes_to_its_message():
    for wave in waves(1, MAX_SESSIONS):
        exchange(wave, lambda it: pingreq(it.name), register(LONGEST_TOPIC, number=2))
        exchange(wave, lambda _: regack(2), publish(2, LARGEST_PAYLOAD))
        exchange(wave, lambda _: puback(2), pingresp())


def a_wildcard_subscriber_is_introduced_to_a_thousand_topics():
    subscribe_all([desk], b"soil/+", QOS_0)
    for name in sorted(b"device-%d" % index for index in range(1, MAX_SESSIONS))[:1000]:
        assert desk.read_message() == (b"soil/" + name, name)


def sigterm_stops_it_cleanly():
    broker.stop_cleanly()


broker.start()
try:
    step(a_real_silence_is_announced_on_time)
    step(the_largest_datagrams_do_no_harm)
    step(a_full_farm_reports_and_sleeps)
    step(the_largest_message_is_held_for_every_device)
    step(the_broker_is_killed_and_started_again)
    step(every_device_wakes_to_its_message)
    step(a_wildcard_subscriber_is_introduced_to_a_thousand_topics)
    step(sigterm_stops_it_cleanly)
finally:
    broker.kill()
