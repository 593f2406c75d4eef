#!/usr/bin/env python3
"""Replaces and drops held readings in the built broker, for a full farm and in the longest outbox."""
from devices import *

MAX_BACKLOG, HELD = 50_000, 16

broker = Broker()
mast, valve = Device(0), Device(1)


def topic(number):
    return b"all/%0251d" % number


def payload(serial):
    return b"%01024d" % serial


def report(readings):
    """Takes pairs of a topic's number and a serial. The subscribers take them at QoS 0."""
    mast.ask_many(readings, lambda it: publish(it[0], payload(it[1])), lambda it: puback(it[0]))


def start_listening(devices):
    connect_all(devices)
    subscribe_all(devices, b"all/#", QOS_0)


def expect_on_waking(device, readings):
    device.send(pingreq(device.name))
    for number, serial in readings:
        assert device.read_message() == (topic(number), payload(serial))
    device.expect(pingresp())


def one_reading_replaces_the_longest_backlog():
    connect_all([mast])
    for number in range(1, HELD + 2):
        mast.ask(register(topic(number)), regack(number))

    # The valve doesn't answer its introduction, so the first reading stays under way.
    start_listening([valve])
    report([(1, 0)])
    report([(1, serial) for serial in range(1, MAX_BACKLOG + 1)])
    valve.send(disconnect(sleep=3_600))
    while valve.receive() != disconnect():
        pass

    assert Admin().ask(b"list asleep")[0].endswith(b" waiting=50001 dropped=0")
    report([(1, MAX_BACKLOG + 1)])
    assert Admin().ask(b"list asleep")[0].endswith(b" waiting=2 dropped=0")
    expect_on_waking(valve, [(1, 0), (1, MAX_BACKLOG + 1)])


def a_full_farm_sleeps_with_full_outboxes():
    for wave in waves(2, MAX_SESSIONS):
        start_listening(wave)
        sleep_for(3_600, wave)
    report([(number, 0) for number in range(1, HELD + 1)])


def each_has_its_oldest_reading_replaced():
    report([(1, 1)])


def none_has_dropped_any():
    *lines, _ = Admin().ask(b"list asleep")
    assert len(lines) == MAX_SESSIONS - 1
    assert all(line.endswith(b" waiting=16 dropped=0") for line in lines)
    latest = [(number, 0) for number in range(2, HELD + 1)] + [(1, 1)]
    expect_on_waking(Device(MAX_SESSIONS - 1), latest)


def each_has_its_oldest_reading_dropped():
    report([(HELD + 1, 0)])
    *lines, _ = Admin().ask(b"list asleep")
    assert sum(line.endswith(b" waiting=16 dropped=1") for line in lines) == MAX_SESSIONS - 2
    latest = [(number, 0) for number in range(3, HELD + 1)] + [(1, 1), (HELD + 1, 0)]
    expect_on_waking(Device(MAX_SESSIONS - 2), latest)


broker.start(*Admin.OPTION)
try:
    step(one_reading_replaces_the_longest_backlog)
    step(a_full_farm_sleeps_with_full_outboxes)
    step(each_has_its_oldest_reading_replaced)
    step(none_has_dropped_any)
    step(each_has_its_oldest_reading_dropped)
finally:
    broker.kill()
