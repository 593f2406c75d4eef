"""What the scripts share: devices on real sockets, and the built broker.

The test runner sets PROGRAM and PORT.
"""
import contextlib
import os
import resource
import signal
import socket
import subprocess
import time

from packets import *

PORT = int(os.environ["PORT"])
MAX_SESSIONS = 20_000
WAVE = 100  # packets that are on their way at once, which a socket's buffer has room for


class Device:
    """Each index has a loopback address of its own, so a device can be closed and opened again."""

    def __init__(self, index):
        self.index = index
        self.name = b"device-%d" % index
        self.topics = {}
        self.socket = socket.socket(socket.AF_INET, socket.SOCK_DGRAM)
        self.socket.bind((f"127.1.{index // 250}.{index % 250 + 1}", PORT))
        self.socket.connect(("127.0.0.1", PORT))
        self.socket.settimeout(60)

    def send(self, packet):
        self.socket.send(encode(packet))

    def receive(self):
        return decode(self.socket.recv(65_536))

    def expect(self, expected):
        packet = self.receive()
        assert packet == expected, f"{self.name} got {packet}, and not {expected}"

    def ask(self, request, reply):
        self.send(request)
        self.expect(reply)

    def ask_many(self, serials, request, reply):
        """Both the request and its reply are functions of a serial. They go a wave at a time."""
        for wave in in_waves(serials):
            for serial in wave:
                self.send(request(serial))
            for serial in wave:
                self.expect(reply(serial))

    def read_message(self):
        """Accepts any introduction, and returns the next message's topic and payload."""
        packet = self.receive()
        while packet[0] == REGISTER:
            number, id, topic = read_register(packet)
            assert self.topics.setdefault(number, topic) == topic, "a number was reused"
            self.send(regack(number, id=id))
            packet = self.receive()
        flags, number, id, payload = read_publish(packet)
        if flags & QOS_1:
            self.send(puback(number, id))
        return self.topics[number], payload


def in_waves(items):
    return (items[start : start + WAVE] for start in range(0, len(items), WAVE))


def waves(first, end):
    """Yields the devices with these indexes a wave at a time, so that few sockets are open."""
    for indexes in in_waves(range(first, end)):
        wave = [Device(index) for index in indexes]
        yield wave
        for device in wave:
            device.socket.close()


def exchange(devices, request, reply):
    """The request is a function of the device, and each gets the same reply."""
    for wave in in_waves(devices):
        for device in wave:
            device.send(request(device))
        for device in wave:
            device.expect(reply)


def connect_all(devices, flags=CLEAN):
    exchange(devices, lambda it: connect(it.name, flags), connack())


def connect_with_will(devices, topic, payload=lambda _: b"bye", flags=QOS_0, keep_alive=0):
    """The topic and payload are functions of the device. Returns a time just before the CONNACKs."""
    exchange(devices, lambda it: connect(it.name, CLEAN | WILL, keep_alive), willtopicreq())
    exchange(devices, lambda it: willtopic(topic(it), flags), willmsgreq())
    began = time.monotonic()
    exchange(devices, lambda it: willmsg(payload(it)), connack())
    return began


def subscribe_all(devices, topic_filter, flags=QOS_1):
    """The filter has to be one that gets no number, such as a wildcard or a short name."""
    exchange(devices, lambda _: subscribe(topic_filter, flags), suback(flags & QOS_1))


def sleep_for(seconds, devices):
    exchange(devices, lambda _: disconnect(seconds), disconnect())


def allow_most_files():
    _, most = resource.getrlimit(resource.RLIMIT_NOFILE)
    resource.setrlimit(resource.RLIMIT_NOFILE, (most, most))


class Admin:
    """A connection to the admin port."""

    OPTION = ("--admin", f"127.0.0.1:{PORT + 1}")

    def __init__(self):
        self.socket = socket.create_connection(("127.0.0.1", PORT + 1), timeout=60)
        self.lines = self.socket.makefile("rb")

    def ask(self, command):
        self.socket.sendall(command + b"\n")
        return self.read_answer()

    def read_answer(self):
        answer = []
        for line in self.lines:
            answer.append(line[:-1])
            if line == b"ok\n" or line.startswith(b"error"):
                return answer
        raise AssertionError("the broker closed the connection")

    def close(self):
        self.lines.close()
        self.socket.close()


class Broker:
    def start(self, *options, program=(os.environ["PROGRAM"],)):
        command = [*program, "--listen", f"127.0.0.1:{PORT}", "--data", "data"]
        self.process = subprocess.Popen([*command, *options], stdout=subprocess.PIPE)
        assert self.process.stdout.readline().startswith(b"listening on"), "the broker didn't start"

    @contextlib.contextmanager
    def held_up(self):
        self.process.send_signal(signal.SIGSTOP)
        os.waitpid(self.process.pid, os.WUNTRACED)
        yield
        self.process.send_signal(signal.SIGCONT)

    def status_kb(self, name):
        with open(f"/proc/{self.process.pid}/status") as status:
            return next(int(line.split()[1]) for line in status if line.startswith(name))

    def stop_cleanly(self):
        self.process.terminate()
        assert self.process.wait(timeout=30) == 0

    def kill(self):
        self.process.kill()
        self.process.wait()


def step(action):
    began = time.monotonic()
    action()
    print(f"{time.monotonic() - began:5.1f} s  {action.__name__}", flush=True)
