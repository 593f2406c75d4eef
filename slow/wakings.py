#!/usr/bin/env python3
"""Has a large farm wake together in the ways that test/overflow.py has no time for.

It takes over two minutes and 15,000 sockets. Run it as slow/totals.py says.
"""
import pathlib
import sys
import time

sys.path.append(str(pathlib.Path(__file__).resolve().parent.parent / "test"))
from watched_farm import *


def those_that_got_no_answer_only_repeat_their_ping_after_10_s():
    with fresh_farm(4_000) as (broker, desk, devices):
        began = time.monotonic()
        sleep_for(10, devices)
        expect_no_will(desk, began + 8)
        wake_together(broker, devices)
        missed = unanswered(devices)
        assert missed, "the socket didn't overflow"

        expect_no_will(desk, began + 16)
        wake(list(set(devices) - set(missed)))
        expect_no_will(desk, began + 18)
        wake(missed)
        expect_no_will(desk, began + 26)


def fifteen_thousand_wake_at_once_with_no_hold_up():
    with fresh_farm(15_000) as (_, desk, devices):
        began = time.monotonic()
        sleep_for(10, devices)
        expect_no_will(desk, began + 8)
        for device in devices:
            ping(device)
        print(f"{len(unanswered(devices))} got no answer")

        for at in range(16, 56, 8):
            expect_no_will(desk, began + at)
            wake(devices)


def a_dead_device_is_announced_once_though_the_socket_keeps_overflowing():
    with fresh_farm(4_001) as (broker, desk, [dead, *devices]):
        began = time.monotonic()
        sleep_for(10, [dead, *devices])
        for at in range(8, 48, 8):
            expect_no_will(desk, began + at)
            wake_together(broker, devices)
            missed = unanswered(devices)
            assert missed, "the socket didn't overflow"
            wake(missed)

        expect_no_will(desk, began + 45)
        assert hears_by(desk, began + 46) and desk.read_message() == (b"lost/" + dead.name, b"bye")
        expect_no_will(desk, began + 55)


step(those_that_got_no_answer_only_repeat_their_ping_after_10_s)
step(fifteen_thousand_wake_at_once_with_no_hold_up)
step(a_dead_device_is_announced_once_though_the_socket_keeps_overflowing)
