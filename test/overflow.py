#!/usr/bin/env python3
"""Overflows the built broker's socket, and expects no device to be announced for it."""
import os
import pathlib
import sys
import time

from watched_farm import *


def devices_that_wake_together_are_not_announced():
    with fresh_farm(4_000) as (broker, desk, devices):
        began = time.monotonic()
        sleep_for(10, devices)
        expect_no_will(desk, began + 8)
        wake_together(broker, devices)

        expect_no_will(desk, began + 16)
        assert unanswered(devices), "the socket didn't overflow"
        wake(devices)
        expect_no_will(desk, began + 18)


def nor_is_one_that_wakes_behind_large_junk():
    with fresh_farm(1) as (broker, desk, [probe]):
        began = time.monotonic()
        sleep_for(10, [probe])
        expect_no_will(desk, began + 8)
        with broker.held_up():
            for size in [60_000] * 100 + [1] * 100:
                desk.socket.send(bytes(size))
            ping(probe)
            time.sleep(1)

        expect_no_will(desk, began + 16)
        assert unanswered([probe]), "the socket didn't overflow"
        wake([probe])


def whatever_the_size_of_the_datagrams_that_filled_the_socket():
    """Linux rounds what it charges for a datagram, and most of these are just past a step."""
    with fresh_farm(1) as (broker, desk, [probe]):
        for size in [0, 200, 650, 1_700, 3_750, 7_850, 16_100, 65_507]:
            sleep_for(1, [probe])
            with broker.held_up():
                for _ in range(min(3_000, 2_200_000 // max(size, 1))):
                    desk.socket.send(bytes(size))
                for _ in range(100):
                    desk.socket.send(b"")  # These take up whatever room is left.
                ping(probe)

            expect_no_will(desk, time.monotonic() + 2)
            assert unanswered([probe]), f"the socket didn't overflow at {size} bytes"


if int(pathlib.Path("/proc/sys/net/core/rmem_max").read_text()) < 1_048_576:
    pathlib.Path(os.environ["SKIP_FILE"]).write_text("net.core.rmem_max is below what README.md asks for")
    sys.exit()

step(devices_that_wake_together_are_not_announced)
step(nor_is_one_that_wakes_behind_large_junk)
step(whatever_the_size_of_the_datagrams_that_filled_the_socket)
