#!/usr/bin/env python3
"""Gives a full farm new numbers in the built broker, while most numbers are predefined."""
import shutil
import struct
import time

from devices import *

DEVICES = 19_900
WAVE = 100  # devices that talk at once

broker = Broker()
mast = Device(0)


def waves():
    for start in range(1, DEVICES + 1, WAVE):
        wave = [Device(index) for index in range(start, start + WAVE)]
        yield wave
        for device in wave:
            device.socket.close()


def start_with(numbers):
    with open("topics", "w") as file:
        file.writelines(f"{number} bin/{number - 1}/m\n" for number in numbers)
    broker.start("--predefined", "topics")


def subscribe_all():
    for wave in waves():
        exchange(wave, Device.connect, CONNACK, b"\0")
        exchange(wave, lambda it: it.subscribe(b"notice/#"), SUBACK, b"\x20\0\0\0\1\0")


def publish_promptly(topic):
    exchange([mast], Device.connect, CONNACK, b"\0")
    mast.send(REGISTER, b"\0\0\0\1" + topic)
    number = mast.receive()[1][:2]
    began = time.monotonic()
    mast.send(PUBLISH, bytes([QOS_1]) + number + b"\0\2tonight")
    mast.expect(PUBACK, number + b"\0\2\0")
    took = time.monotonic() - began
    assert took < 3, f"the PUBACK took {took:.1f} s"


def expect_introductions(topic, number):
    """The devices weren't listening, so each connects again to have its introduction repeated."""
    for wave in waves():
        for device in wave:
            device.connect(flags=0)
        for device in wave:
            while device.receive() != (CONNACK, b"\0"):
                pass
            kind, body = device.receive()
            assert (kind, body[:2], body[4:]) == (REGISTER, struct.pack(">H", number), topic), body


def the_first_notice_is_prompt_with_the_lowest_numbers_predefined():
    for last in [20_000, 60_000]:
        start_with(range(1, last + 1))
        subscribe_all()
        publish_promptly(b"notice/frost")
        expect_introductions(b"notice/frost", last + 1)
        broker.kill()
        shutil.rmtree("data")


try:
    step(the_first_notice_is_prompt_with_the_lowest_numbers_predefined)
finally:
    broker.kill()
