"""A farm whose devices have wills and wake together, for test/overflow.py and slow/wakings.py."""
import contextlib
import select
import shutil
import time

from devices import *


@contextlib.contextmanager
def fresh_farm(size):
    """Yields a broker, a desk that watches for wills, and this many devices that each have one."""
    allow_most_files()
    shutil.rmtree("data", ignore_errors=True)
    desk, *devices = [Device(index) for index in range(size + 1)]
    broker = Broker()
    broker.start()
    try:
        connect_all([desk])
        subscribe_all([desk], b"lost/#")
        connect_with_will(devices, lambda it: b"lost/" + it.name, flags=QOS_1)
        yield broker, desk, devices
    finally:
        broker.kill()
        for device in [desk, *devices]:
            device.socket.close()


def ping(device):
    device.send(pingreq(device.name))


def wake(devices):
    exchange(devices, lambda it: pingreq(it.name), pingresp())


def hears_by(device, deadline):
    poll = select.poll()
    poll.register(device.socket, select.POLLIN)
    return bool(poll.poll(max(deadline - time.monotonic(), 0) * 1000))


def expect_no_will(desk, until):
    assert not hears_by(desk, until), f"the desk got {desk.read_message()}"


def unanswered(devices):
    """Reads the replies to a ping from each device, and returns those that got none."""
    deadline = time.monotonic() + 0.5
    left = []
    for device in devices:
        if hears_by(device, deadline):
            device.expect(pingresp())
        else:
            left.append(device)
    return left


def wake_together(broker, devices):
    with broker.held_up():
        for device in devices:
            ping(device)
        time.sleep(1)
