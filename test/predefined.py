#!/usr/bin/env python3
"""Gives a full farm new numbers in the built broker, while most numbers are predefined."""
import random
import shutil
import struct
import time

from devices import *

DEVICES, HIGHEST_NUMBER = 19_900, 65_534

broker = Broker()
mast = Device(0)


def start_with(numbers):
    with open("topics", "w") as file:
        file.writelines(f"{number} bin/{number - 1}/m\n" for number in numbers)
    broker.start("--predefined", "topics")


def subscribe_farm():
    for wave in waves(1, DEVICES + 1):
        connect_all(wave, flags=0)
        subscribe_all(wave, b"notice/#")


def publish_promptly(topic):
    connect_all([mast])
    mast.send(REGISTER, b"\0\0\0\1" + topic)
    number = mast.receive()[1][:2]
    began = time.monotonic()
    mast.send(PUBLISH, bytes([QOS_1]) + number + b"\0\2tonight")
    mast.expect(PUBACK, number + b"\0\2\0")
    took = time.monotonic() - began
    assert took < 3, f"the PUBACK took {took:.1f} s"


def expect_introductions(topic, number):
    """Each device connects again to have its introduction repeated, and refuses it."""
    for wave in waves(1, DEVICES + 1):
        for device in wave:
            device.connect(flags=0)
        for device in wave:
            while device.receive() != (CONNACK, b"\0"):
                pass
            kind, body = device.receive()
            assert (kind, body[:2], body[4:]) == (REGISTER, struct.pack(">H", number), topic), body
            device.send(REGACK, body[:4] + b"\3")
        exchange(wave, lambda it: it.send(PINGREQ), PINGRESP)


def the_first_notice_is_prompt_with_the_lowest_numbers_predefined():
    for last in [20_000, 60_000]:
        start_with(range(1, last + 1))
        subscribe_farm()
        publish_promptly(b"notice/frost")
        expect_introductions(b"notice/frost", last + 1)
        broker.kill()
        shutil.rmtree("data")


def so_is_each_notice_wherever_the_few_free_numbers_are():
    rng, last = random.Random(2), 0  # With this seed, the numbers also go round the end.
    for serial in range(3):
        free = set(rng.sample(range(1, HIGHEST_NUMBER + 1), 3))  # Each session comes to hold three.
        start_with(number for number in range(1, HIGHEST_NUMBER + 1) if number not in free)
        subscribe_farm()
        publish_promptly(b"notice/%d" % serial)
        last = min([number for number in free if number > last] or free)
        expect_introductions(b"notice/%d" % serial, last)
        broker.kill()


try:
    step(the_first_notice_is_prompt_with_the_lowest_numbers_predefined)
    step(so_is_each_notice_wherever_the_few_free_numbers_are)
finally:
    broker.kill()
