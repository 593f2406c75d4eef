"""What the scripts share: devices on real sockets, and the built broker.

The packets are put together here from the protocol, and share no code with the broker's.
The test runner sets PROGRAM and PORT.
"""
import contextlib
import os
import resource
import signal
import socket
import struct
import subprocess
import time

PORT = int(os.environ["PORT"])
MAX_SESSIONS = 20_000
WAVE = 100  # packets that are on their way at once, which a socket's buffer has room for

CONNECT, CONNACK, WILLTOPICREQ, WILLTOPIC, WILLMSGREQ, WILLMSG = 4, 5, 6, 7, 8, 9
REGISTER, REGACK, PUBLISH, PUBACK = 0x0A, 0x0B, 0x0C, 0x0D
SUBSCRIBE, SUBACK, PINGREQ, PINGRESP, DISCONNECT = 0x12, 0x13, 0x16, 0x17, 0x18
QOS_1, RETAIN, WILL, CLEAN = 0x20, 0x10, 0x08, 0x04
SHORT_NAME = 0x02


class Device:
    """Each index has a loopback address of its own, so a device can be closed and opened again."""

    def __init__(self, index):
        self.index = index
        self.name = b"device-%d" % index
        self.topics = {}
        self.socket = socket.socket(socket.AF_INET, socket.SOCK_DGRAM)
        self.socket.bind((f"127.1.{index // 250}.{index % 250 + 1}", PORT))
        self.socket.connect(("127.0.0.1", PORT))
        self.socket.settimeout(60)

    def send(self, kind, body=b""):
        size = len(body) + 2
        length = bytes([size]) if size < 256 else struct.pack(">BH", 1, size + 2)
        self.socket.send(length + bytes([kind]) + body)

    def receive(self):
        datagram = self.socket.recv(65_536)
        start = 3 if datagram[0] == 1 else 1
        return datagram[start], datagram[start + 1 :]

    def expect(self, kind, body=b""):
        packet = self.receive()
        assert packet == (kind, body), f"{self.name} got {packet}, and not {(kind, body)}"

    def connect(self, flags=CLEAN, keep_alive=0):
        self.send(CONNECT, struct.pack(">BBH", flags, 1, keep_alive) + self.name)

    def subscribe(self, topic_filter, flags=QOS_1):
        self.send(SUBSCRIBE, struct.pack(">BH", flags, 1) + topic_filter)

    def read_message(self):
        """Accepts any introduction, and returns the next message's topic and payload."""
        kind, body = self.receive()
        while kind == REGISTER:
            assert self.topics.setdefault(body[:2], body[4:]) == body[4:], "a number was reused"
            self.send(REGACK, body[:4] + b"\0")
            kind, body = self.receive()
        assert kind == PUBLISH, f"{self.name} got {kind} {body}"
        if body[0] & QOS_1:
            self.send(PUBACK, body[1:5] + b"\0")
        return self.topics[body[1:3]], body[5:]


def waves(first, end):
    """Yields the devices with these indexes a wave at a time, so that few sockets are open."""
    for start in range(first, end, WAVE):
        wave = [Device(index) for index in range(start, min(start + WAVE, end))]
        yield wave
        for device in wave:
            device.socket.close()


def exchange(devices, send, kind, body=b""):
    """Has each device send a request, a wave at a time, and expects its reply."""
    for start in range(0, len(devices), WAVE):
        wave = devices[start : start + WAVE]
        for device in wave:
            send(device)
        for device in wave:
            device.expect(kind, body)


def connect_all(devices, flags=CLEAN):
    exchange(devices, lambda it: it.connect(flags), CONNACK, b"\0")


def connect_with_will(devices, topic, payload=lambda _: b"bye", flags=0, keep_alive=0):
    """The topic and payload are functions of the device. Returns a time just before the CONNACKs."""
    exchange(devices, lambda it: it.connect(CLEAN | WILL, keep_alive), WILLTOPICREQ)
    exchange(devices, lambda it: it.send(WILLTOPIC, bytes([flags]) + topic(it)), WILLMSGREQ)
    began = time.monotonic()
    exchange(devices, lambda it: it.send(WILLMSG, payload(it)), CONNACK, b"\0")
    return began


def subscribe_all(devices, topic_filter, flags=QOS_1):
    """The filter has to be one that gets no number, such as a wildcard or a short name."""
    granted = bytes([flags & QOS_1]) + b"\0\0\0\1\0"
    exchange(devices, lambda it: it.subscribe(topic_filter, flags), SUBACK, granted)


def sleep_for(seconds, devices):
    exchange(devices, lambda it: it.send(DISCONNECT, struct.pack(">H", seconds)), DISCONNECT)


def allow_most_files():
    _, most = resource.getrlimit(resource.RLIMIT_NOFILE)
    resource.setrlimit(resource.RLIMIT_NOFILE, (most, most))


class Admin:
    """A connection to the admin port."""

    OPTION = ("--admin", f"127.0.0.1:{PORT + 1}")

    def __init__(self):
        self.socket = socket.create_connection(("127.0.0.1", PORT + 1), timeout=60)
        self.lines = self.socket.makefile("rb")

    def ask(self, command):
        self.socket.sendall(command + b"\n")
        return self.read_answer()

    def read_answer(self):
        answer = []
        for line in self.lines:
            answer.append(line[:-1])
            if line == b"ok\n" or line.startswith(b"error"):
                return answer
        raise AssertionError("the broker closed the connection")

    def close(self):
        self.lines.close()
        self.socket.close()


class Broker:
    def start(self, *options):
        command = [os.environ["PROGRAM"], "--listen", f"127.0.0.1:{PORT}", "--data", "data"]
        self.process = subprocess.Popen([*command, *options], stdout=subprocess.PIPE)
        assert self.process.stdout.readline().startswith(b"listening on"), "the broker didn't start"

    @contextlib.contextmanager
    def held_up(self):
        self.process.send_signal(signal.SIGSTOP)
        os.waitpid(self.process.pid, os.WUNTRACED)
        yield
        self.process.send_signal(signal.SIGCONT)

    def status_kb(self, name):
        with open(f"/proc/{self.process.pid}/status") as status:
            return next(int(line.split()[1]) for line in status if line.startswith(name))

    def stop_cleanly(self):
        self.process.terminate()
        assert self.process.wait(timeout=30) == 0

    def kill(self):
        self.process.kill()
        self.process.wait()


def step(action):
    began = time.monotonic()
    action()
    print(f"{time.monotonic() - began:5.1f} s  {action.__name__}", flush=True)
