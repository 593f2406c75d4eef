#!/usr/bin/env python3
"""Runs the built broker's admin port with a full farm, and with connections that stall or flood."""
import os
import threading
import time

from devices import *

os.environ["STET_MEMORY"] = "300M"  # Unread lists could soon fill this.
broker = Broker()
desk, probe = Device(0), Device(1)
desk.name = b"desk"


def a_full_farm_is_listed():
    connect_all([desk, probe])
    subscribe_all([desk], b"lost/#")
    for wave in waves(2, MAX_SESSIONS):
        connect_all(wave)

    *lines, end = Admin().ask(b"list")
    names = [desk.name] + sorted(b"device-%d" % index for index in range(1, MAX_SESSIONS))
    assert [line.split()[1] for line in lines] == names and end == b"ok"


def retiring_a_device_makes_room_for_another():
    extra = Device(MAX_SESSIONS)
    extra.ask(connect(extra.name), connack(CONGESTION))
    assert Admin().ask(b"retire device-2") == [b"ok"]
    connect_all([extra])


def a_browser_is_answered_once_and_hung_up_on():
    browser = Admin()
    browser.socket.sendall(b"POST / HTTP/1.1\r\nHost: farm\r\n\r\n" + b"retire desk\r\n" * 10_000)
    assert browser.lines.read() == b"error bad command\n"
    browser.close()
    show_desk()


def within_a_second(action):
    began = time.monotonic()
    action()
    assert time.monotonic() - began < 1, f"{action.__name__} was held up"


def ping():
    desk.ask(pingreq(), pingresp())


def show_desk():
    admin = Admin()
    assert admin.ask(b"show desk")[0].startswith(b"device desk active")
    admin.close()


def expect_usual_service():
    began = connect_with_will([probe], lambda _: b"lost/probe", keep_alive=2)
    while time.monotonic() < began + 1:
        within_a_second(ping)
        within_a_second(show_desk)
        time.sleep(0.05)
    assert desk.read_message() == (b"lost/probe", b"bye")
    assert 3 <= time.monotonic() - began < 4.5


def connections_that_stall_or_flood_hold_nobody_up():
    unread, unfinished, busy = Admin(), Admin(), Admin()
    unread.socket.sendall(b"list\n" * 1000)
    unfinished.socket.sendall(b"show de")
    is_done, sizes = threading.Event(), []

    def keep_listing():
        while not is_done.is_set():
            sizes.append(len(busy.ask(b"list")))

    reader = threading.Thread(target=keep_listing, daemon=True)
    reader.start()
    expect_usual_service()
    assert reader.is_alive()
    is_done.set()
    reader.join()

    assert set(sizes) == {MAX_SESSIONS + 1}
    assert unfinished.ask(b"sk")[-1] == b"ok"
    for _ in range(10):
        assert len(unread.read_answer()) == MAX_SESSIONS + 1
    unread.close()


def nor_do_more_unread_lists_than_there_is_memory_for():
    crowd = [Admin() for _ in range(200)]
    for admin in crowd:
        admin.socket.sendall(b"list\n" * 10)
    for _ in range(3):
        expect_usual_service()
    assert len(Admin().ask(b"list")) == MAX_SESSIONS + 1

    peak_kb = broker.status_kb("VmHWM")
    assert peak_kb < 150_000, f"the broker took {peak_kb} KB"

    # This comes with those connections still open.
    broker.stop_cleanly()


broker.start(*Admin.OPTION)
try:
    step(a_full_farm_is_listed)
    step(retiring_a_device_makes_room_for_another)
    step(a_browser_is_answered_once_and_hung_up_on)
    step(connections_that_stall_or_flood_hold_nobody_up)
    step(nor_do_more_unread_lists_than_there_is_memory_for)
finally:
    broker.kill()
