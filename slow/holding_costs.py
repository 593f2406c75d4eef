#!/usr/bin/env python3
"""Checks that holding messages takes at most 2% more instructions than in an earlier build.

That's too fine to time, so valgrind counts them. It takes about ten minutes. Run it as
slow/totals.py says, with EARLIER_PROGRAM set to the whole path of the build to compare with.
"""
import itertools
import pathlib
import shutil
import subprocess
import sys

sys.path.append(str(pathlib.Path(__file__).resolve().parent.parent / "test"))
from devices import *

MOST_GROWTH = 0.02
FARM_SIZE = 300  # With only 200, the store reads rows so cheaply that needless reads don't show.
VALGRIND = ["valgrind", "--tool=callgrind", "--callgrind-out-file=counts", "--quiet"]

# A run of messages is a list of their topics.
ORDER, READING = [b"valve/set"], [b"weather/1"]
STATIONS = [b"weather/%d" % number for number in range(1, 18)]  # one more than a sleeper is held

HELD = {"2 orders": ORDER * 2, "16 orders": ORDER * 16, "16 readings": STATIONS[1:]}
THEN = {"17 orders": ORDER * 17, "17 readings": READING * 17, "17 topics' readings": STATIONS}


def active(_, fill):
    fill()  # They never answer, so their messages wait.


def left(devices, fill):
    exchange(devices, lambda _: disconnect(), disconnect())
    fill()


def asleep(devices, fill):
    sleep_for(3_600, devices)
    fill()


def collecting(devices, fill):
    asleep(devices, fill)
    for device in devices:
        device.send(pingreq(device.name))
        device.receive()  # It never answers.


def count_instructions(program, phase, held, then):
    """Counts those for `then`. The phase gets the devices ready, and calls `fill` for `held`."""
    shutil.rmtree("data", ignore_errors=True)
    mast, *devices = [Device(index) for index in range(FARM_SIZE + 1)]
    numbers = {topic: number for number, topic in enumerate(dict.fromkeys(held + then), start=1)}

    def publish_all(topics):
        for serial, topic in enumerate(topics):
            mast.ask(publish(numbers[topic], b"%04d" % serial), puback(numbers[topic]))

    broker = Broker()
    broker.start(program=[*VALGRIND, program])
    try:
        connect_all([mast, *devices], PERSISTENT)
        exchange(devices, lambda _: subscribe(b"valve/set", QOS_1), suback(QOS_1, number=1))
        subscribe_all(devices, b"weather/#", QOS_0)
        for topic, number in numbers.items():
            mast.ask(register(topic), regack(number))

        phase(devices, lambda: publish_all(held))

        # What it took to get here would hide a difference, and varies with how packets are batched.
        zero = ["callgrind_control", "--zero", str(broker.process.pid)]
        subprocess.run(zero, check=True, capture_output=True)
        publish_all(then)
        broker.stop_cleanly()
    finally:
        broker.kill()
        for device in [mast, *devices]:
            device.socket.close()

    with open("counts") as counts:
        return next(int(line.split()[1]) for line in counts if line.startswith("summary:"))


def has_grown(title, *load):
    earlier = count_instructions(os.environ["EARLIER_PROGRAM"], *load)
    now = count_instructions(os.environ["PROGRAM"], *load)
    growth = now / earlier - 1
    print(f"{earlier / 1e6:6.0f} M {now / 1e6:6.0f} M {growth:+6.1%}  {title}", flush=True)
    return growth > MOST_GROWTH


loads = [
    ("collecting with 15 orders, then 200 readings", collecting, ORDER * 15, READING * 200),
    ("asleep with 16 orders, then 200 orders", asleep, ORDER * 16, ORDER * 200),
    ("asleep with 15 orders, then 200 readings", asleep, ORDER * 15, READING * 200),
]

for phase, held, then in itertools.product([active, left, asleep, collecting], HELD, THEN):
    loads.append((f"{phase.__name__} with {held}, then {then}", phase, HELD[held], THEN[then]))

grown = [title for title, *load in loads if has_grown(title, *load)]
assert not grown, f"{len(grown)} of the {len(loads)} loads cost more than they did"
