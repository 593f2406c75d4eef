# Field sensor datagram broker
An MQTT-SN 1.2 broker over UDP, for sensors that can only afford tiny packets. It gives each device
two-byte topic numbers, introduces a topic before using its number, holds messages for devices that
sleep, and publishes a device's parting message (its *will*) when it overstays its silence. Sessions
are on disk before any reply is sent, so they outlast a crash or a power failure.

It has QoS -1, 0, 1 and 2, the wildcards `+` and `#`, retained messages, short names and predefined
numbers. It answers SEARCHGW, but doesn't broadcast ADVERTISE or unwrap a forwarder's packets.

**Run it only on a network that you trust.** The protocol has no sign-in, and a forged address could
be used to flood someone else.

## Running it

    stet build
    echo '900 bin/1/moisture' > topics.txt
    tmp/main --listen 127.0.0.1:1883 --data data --predefined topics.txt

`--data` and `--predefined` are optional. Each line of the predefined file is a number and its topic,
or a comment that starts with `#`. SIGTERM stops the broker.

In another bash shell, connect, subscribe to `bin/#`, and publish `14%` under the number 900:

    exec 3<> /dev/udp/127.0.0.1/1883
    ask() {
      printf "$1" | dd obs=1500 status=none >&3
      dd bs=1500 count=1 status=none <&3 | od -An -tx1 -w32
    }
    ask '\x0a\x04\x04\x01\x00\x3cdesk'         # CONNACK   03 05 00
    ask '\x0a\x12\x00\x00\x01bin/#'            # SUBACK    08 13 00 00 00 00 01 00
    ask '\x0a\x0c\x61\x03\x84\x00\x0014%%'     # REGISTER  14 0a 00 01 00 01, and the topic's name
    ask '\x07\x0b\x00\x01\x00\x01\x00'         # PUBLISH   0a 0c 00 00 01 00 00 31 34 25

NOTES.md has the timings, the quotas, and what was decided where the protocol is silent.

## What's proved
The proofs about numbers assume that the store's tables work as documented.
- **No unknown numbers.** A message is only sent under a number that its session's records show as
  given for that topic on this connection, or as predefined and used by the device, or else under
  its own two-letter name. That those records follow what the device was told, and that the message
  goes to that device's address, are only tested.
- **One topic for each number.** Each operation on the numbering leaves every number with the topic
  that it had, apart from ending a session, which clears only that session's numbers. The number
  that a topic is assigned is that topic's. The rule is also checked on every change before it's
  saved, along with the fact that numbers only go when their session ends.
- **Never lost early.** A sleeping device is allowed at least the sleep that it declared. Its timer
  isn't overdue until that has passed, and is overdue once half as much again has. Restarting the
  timer at each packet, restart and failure, and publishing the will once, are only tested.
- Reading a datagram can't panic.

## What's only tested
Everything else, including the packets' layout, wildcard matching, order and QoS under loss, the
holding of messages, and recovery from crashes and a full disk. Generated runs are judged by a
simulated device that keeps its own table of numbers, and test/farm.py runs the built broker with
20,000 devices. A panic while handling a packet drops only that packet, which is not tested.

## The code
- **server** is the loop: it reads a batch, saves its changes, and then replies. **silences** and
  **retries** are its timers.
- **broker** passes each event to **connections**, **wills**, **requests** or **delivery**, which
  have the protocol's rules, and return what to send as **effects**.
- **state** is what's saved: **sessions**, **numbering**, **subscriptions**, **outboxes** and
  **retained**.
- **packets**, **topics**, **messages** and **predefined** are the formats.
