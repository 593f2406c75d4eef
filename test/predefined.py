#!/usr/bin/env python3
"""Gives a full farm new numbers in the built broker, while most numbers are predefined."""
import random
import shutil
import time

from devices import *

DEVICES, HIGHEST_NUMBER = 19_900, 65_534

broker = Broker()
mast = Device(0)


def start_with(numbers):
    with open("topics", "w") as file:
        file.writelines(f"{number} bin/{number - 1}/m\n" for number in numbers)
    broker.start("--predefined", "topics")


def subscribe_farm():
    for wave in waves(1, DEVICES + 1):
        connect_all(wave, PERSISTENT)
        subscribe_all(wave, b"notice/#")


def publish_promptly(topic):
    connect_all([mast])
    mast.send(register(topic))
    number, _, _ = read_regack(mast.receive())
    began = time.monotonic()
    mast.ask(publish(number, b"tonight"), puback(number))
    took = time.monotonic() - began
    assert took < 3, f"the PUBACK took {took:.1f} s"


def expect_introductions(topic, number):
    """Each device connects again to have its introduction repeated, and refuses it."""
    for wave in waves(1, DEVICES + 1):
        for device in wave:
            device.send(connect(device.name, PERSISTENT))
        for device in wave:
            while device.receive() != connack():
                pass
            given, id, name = read_register(device.receive())
            assert (given, name) == (number, topic), (given, name)
            device.send(regack(number, NOT_SUPPORTED, id))
        exchange(wave, lambda _: pingreq(), pingresp())


def the_first_notice_is_prompt_with_the_lowest_numbers_predefined():
    for last in [20_000, 60_000]:
        start_with(range(1, last + 1))
        subscribe_farm()
        publish_promptly(b"notice/frost")
        expect_introductions(b"notice/frost", last + 1)
        broker.kill()
        shutil.rmtree("data")


def so_is_each_notice_wherever_the_few_free_numbers_are():
    rng, last = random.Random(2), 0  # With this seed, the numbers also go round the end.
    for serial in range(3):
        free = set(rng.sample(range(1, HIGHEST_NUMBER + 1), 3))  # Each session comes to hold three.
        start_with(number for number in range(1, HIGHEST_NUMBER + 1) if number not in free)
        subscribe_farm()
        publish_promptly(b"notice/%d" % serial)
        last = min([number for number in free if number > last] or free)
        expect_introductions(b"notice/%d" % serial, last)
        broker.kill()


try:
    step(the_first_notice_is_prompt_with_the_lowest_numbers_predefined)
    step(so_is_each_notice_wherever_the_few_free_numbers_are)
finally:
    broker.kill()
