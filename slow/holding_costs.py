#!/usr/bin/env python3
"""Checks that holding messages takes at most 2% more instructions than in an earlier build.

That's too fine to time, so valgrind counts them. It takes a few minutes. Run it as slow/totals.py
says, with EARLIER_PROGRAM set to the whole path of the build to compare with.
"""
import pathlib
import shutil
import sys

sys.path.append(str(pathlib.Path(__file__).resolve().parent.parent / "test"))
from devices import *

MOST_GROWTH = 0.02
VALGRIND = ["valgrind", "--tool=callgrind", "--callgrind-out-file=counts", "--quiet"]

# A run of messages is a list of their topics.
ORDER, READING = [b"valve/set"], [b"weather/1"]


def asleep(devices, fill):
    sleep_for(3_600, devices)
    fill()


def collecting(devices, fill):
    asleep(devices, fill)
    for device in devices:
        device.send(pingreq(device.name))
        device.receive()  # It never answers.


def count_instructions(program, farm_size, phase, held, then):
    """The phase is a function that gets the devices into it, and calls `fill` to publish `held`."""
    shutil.rmtree("data", ignore_errors=True)
    mast, *devices = [Device(index) for index in range(farm_size + 1)]
    numbers = {topic: number for number, topic in enumerate(dict.fromkeys(held + then), start=1)}

    def publish_all(topics):
        for serial, topic in enumerate(topics):
            mast.ask(publish(numbers[topic], b"%04d" % serial), puback(numbers[topic]))

    broker = Broker()
    broker.start(program=[*VALGRIND, program])
    try:
        connect_all([mast, *devices], PERSISTENT)
        exchange(devices, lambda _: subscribe(b"valve/set", QOS_1), suback(QOS_1, number=1))
        subscribe_all(devices, b"weather/#", QOS_0)
        for topic, number in numbers.items():
            mast.ask(register(topic), regack(number))

        phase(devices, lambda: publish_all(held))
        publish_all(then)
        broker.stop_cleanly()
    finally:
        broker.kill()
        for device in [mast, *devices]:
            device.socket.close()

    with open("counts") as counts:
        return next(int(line.split()[1]) for line in counts if line.startswith("summary:"))


def has_grown(title, *load):
    earlier = count_instructions(os.environ["EARLIER_PROGRAM"], *load)
    now = count_instructions(os.environ["PROGRAM"], *load)
    growth = now / earlier - 1
    print(f"{earlier / 1e6:6.0f} M {now / 1e6:6.0f} M {growth:+6.1%}  {title}", flush=True)
    return growth > MOST_GROWTH


loads = [
    ("300 collect 15 orders, then 200 readings", 300, collecting, ORDER * 15, READING * 200),
    ("300 sleep on 16 orders, then 200 more", 300, asleep, ORDER * 16, ORDER * 200),
    ("300 sleep on 15 orders, then 200 readings", 300, asleep, ORDER * 15, READING * 200),
]

grown = [title for title, *load in loads if has_grown(title, *load)]
assert not grown, f"{len(grown)} of the {len(loads)} loads cost more than they did"
