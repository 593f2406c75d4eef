#!/usr/bin/env python3
"""Runs the built broker at its largest sizes, over real sockets.

The packets are put together here from the protocol, and share no code with the broker's.
The test runner sets PROGRAM and PORT.
"""
import os
import socket
import struct
import subprocess
import time

PORT = int(os.environ["PORT"])
MAX_SESSIONS = 20_000
WAVE = 100  # devices that talk at once

CONNECT, CONNACK, WILLTOPICREQ, WILLTOPIC, WILLMSGREQ, WILLMSG = 4, 5, 6, 7, 8, 9
REGISTER, REGACK, PUBLISH, PUBACK = 0x0A, 0x0B, 0x0C, 0x0D
SUBSCRIBE, SUBACK, PINGREQ, PINGRESP, DISCONNECT = 0x12, 0x13, 0x16, 0x17, 0x18
QOS_1, RETAIN, WILL, CLEAN = 0x20, 0x10, 0x08, 0x04


class Device:
    """Each index has a loopback address of its own, so a device can be closed and opened again."""

    def __init__(self, index):
        self.index = index
        self.name = b"device-%d" % index
        self.topics = {}
        self.socket = socket.socket(socket.AF_INET, socket.SOCK_DGRAM)
        self.socket.bind((f"127.1.{index // 250}.{index % 250 + 1}", PORT))
        self.socket.connect(("127.0.0.1", PORT))
        self.socket.settimeout(60)

    def send(self, kind, body=b""):
        size = len(body) + 2
        length = bytes([size]) if size < 256 else struct.pack(">BH", 1, size + 2)
        self.socket.send(length + bytes([kind]) + body)

    def receive(self):
        datagram = self.socket.recv(65_536)
        start = 3 if datagram[0] == 1 else 1
        return datagram[start], datagram[start + 1 :]

    def expect(self, kind, body=b""):
        packet = self.receive()
        assert packet == (kind, body), f"{self.name} got {packet}, and not {(kind, body)}"

    def connect(self, flags=CLEAN):
        self.send(CONNECT, struct.pack(">BBH", flags, 1, 0) + self.name)

    def subscribe(self, topic_filter, flags=QOS_1):
        self.send(SUBSCRIBE, struct.pack(">BH", flags, 1) + topic_filter)

    def read_message(self):
        """Accepts any introduction, and returns the next message's topic and payload."""
        kind, body = self.receive()
        while kind == REGISTER:
            assert self.topics.setdefault(body[:2], body[4:]) == body[4:], "a number was reused"
            self.send(REGACK, body[:4] + b"\0")
            kind, body = self.receive()
        assert kind == PUBLISH, f"{self.name} got {kind} {body}"
        if body[0] & QOS_1:
            self.send(PUBACK, body[1:5] + b"\0")
        return self.topics[body[1:3]], body[5:]


def waves(first, end):
    for start in range(first, end, WAVE):
        wave = [Device(index) for index in range(start, min(start + WAVE, end))]
        yield wave
        for device in wave:
            device.socket.close()


def exchange(wave, send, kind, body=b""):
    for device in wave:
        send(device)
    for device in wave:
        device.expect(kind, body)


def start_broker():
    global broker
    command = [os.environ["PROGRAM"], "--listen", f"127.0.0.1:{PORT}", "--data", "data"]
    broker = subprocess.Popen(command, stdout=subprocess.PIPE)
    assert broker.stdout.readline().startswith(b"listening on"), "the broker didn't start"


def step(action):
    began = time.monotonic()
    action()
    print(f"{time.monotonic() - began:5.1f} s  {action.__name__}", flush=True)


LONGEST_TOPIC = b"all/" + b"t" * 251
LARGEST_PAYLOAD = b"p" * 1024
desk = Device(0)


def a_real_silence_is_announced_on_time():
    exchange([desk], Device.connect, CONNACK, b"\0")
    desk.subscribe(b"lost/+")
    desk.expect(SUBACK, b"\x20\0\0\0\1\0")

    probe = Device(1)
    probe.connect(CLEAN | WILL)
    probe.expect(WILLTOPICREQ)
    probe.send(WILLTOPIC, b"\0lost/probe")
    probe.expect(WILLMSGREQ)
    probe.send(WILLMSG, b"bye")
    probe.expect(CONNACK, b"\0")
    began = time.monotonic()
    probe.send(DISCONNECT, b"\0\1")
    probe.expect(DISCONNECT)

    assert desk.read_message() == (b"lost/probe", b"bye")
    assert time.monotonic() - began >= 1.5
    probe.socket.close()


def the_largest_datagrams_do_no_harm():
    desk.socket.send(b"\xff" * 65_507)
    desk.send(REGISTER, b"\0\0\0\1" + b"t" * 65_499)
    desk.expect(REGACK, b"\0\0\0\1\3")


def a_full_farm_reports_and_sleeps():
    for wave in waves(1, MAX_SESSIONS):
        exchange(wave, Device.connect, CONNACK, b"\0")
        exchange(wave, lambda it: it.send(REGISTER, b"\0\0\0\1soil/" + it.name), REGACK, b"\0\1\0\1\0")
        reading = bytes([QOS_1 | RETAIN]) + b"\0\1\0\2"
        exchange(wave, lambda it: it.send(PUBLISH, reading + it.name), PUBACK, b"\0\1\0\2\0")
        exchange(wave, lambda it: it.subscribe(b"all/#"), SUBACK, b"\x20\0\0\0\1\0")
        exchange(wave, lambda it: it.send(DISCONNECT, b"\x0e\x10"), DISCONNECT)

    for wave in waves(MAX_SESSIONS, MAX_SESSIONS + 1):
        exchange(wave, Device.connect, CONNACK, b"\1")


def the_largest_message_is_held_for_every_device():
    desk.send(REGISTER, b"\0\0\0\1" + LONGEST_TOPIC)
    desk.expect(REGACK, b"\0\2\0\1\0")
    desk.send(PUBLISH, b"\x20\0\2\0\2" + LARGEST_PAYLOAD)
    desk.expect(PUBACK, b"\0\2\0\2\0")


def the_broker_is_killed_and_started_again():
    broker.kill()
    broker.wait()
    start_broker()


def every_device_wakes_to_its_message():
    for wave in waves(1, MAX_SESSIONS):
        introduction = b"\0\2\0\1" + LONGEST_TOPIC
        exchange(wave, lambda it: it.send(PINGREQ, it.name), REGISTER, introduction)
        message = b"\x20\0\2\0\2" + LARGEST_PAYLOAD
        exchange(wave, lambda it: it.send(REGACK, b"\0\2\0\1\0"), PUBLISH, message)
        exchange(wave, lambda it: it.send(PUBACK, b"\0\2\0\2\0"), PINGRESP)


def a_wildcard_subscriber_is_introduced_to_a_thousand_topics():
    desk.subscribe(b"soil/+", flags=0)
    desk.expect(SUBACK, b"\0\0\0\0\1\0")
    for name in sorted(b"device-%d" % index for index in range(1, MAX_SESSIONS))[:1000]:
        assert desk.read_message() == (b"soil/" + name, name)


def sigterm_stops_it_cleanly():
    broker.terminate()
    assert broker.wait(timeout=30) == 0


try:
    start_broker()
    step(a_real_silence_is_announced_on_time)
    step(the_largest_datagrams_do_no_harm)
    step(a_full_farm_reports_and_sleeps)
    step(the_largest_message_is_held_for_every_device)
    step(the_broker_is_killed_and_started_again)
    step(every_device_wakes_to_its_message)
    step(a_wildcard_subscriber_is_introduced_to_a_thousand_topics)
    step(sigterm_stops_it_cleanly)
finally:
    broker.kill()
