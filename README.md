# Field sensor datagram broker
This broker passes readings and orders between a farm's devices, such as soil probes, valves and the desk
that watches them. A device publishes a message on a topic, such as `valve/set`, and the broker sends it
to each device that has subscribed to that topic. They speak MQTT-SN 1.2 over UDP, which is made for
devices that can only afford tiny packets.

- It gives each device two-byte numbers for its topics, and introduces a topic before using its number.
- It holds messages for a device that sleeps, and hands them over when the device wakes.
- It publishes a device's parting message, its *will*, when the device stays silent for too long.
- It saves each change before it replies, so sessions and messages outlast a crash or a power failure.

A message's *QoS* says how hard the broker tries. At 0 it's sent once, at 1 it's repeated until it's
acknowledged, and at 2 it also arrives only once. QoS -1 lets a sensor publish without connecting. The
broker has all four, as well as the wildcards `+` and `#`, retained messages, short names and predefined
numbers. It answers SEARCHGW, but doesn't broadcast ADVERTISE or unwrap a forwarder's packets.

**Run it only on a network that you trust.** The protocol has no sign-in, so anyone who can reach the
port may use any client id and any topic, and a forged address could be used to flood someone else.

## Running it
Build the broker and start it. It runs until it gets SIGTERM.

    stet build
    tmp/main --listen 127.0.0.1:1883

| Option | What it does |
|-|-|
| `--listen HOST:PORT` | Sets the UDP address that devices send to |
| `--data DIR` | Names the folder that holds the sessions, which is `data` by default |
| `--predefined FILE` | Reads topic numbers that devices know beforehand |
| `--admin HOST:PORT` | Opens a port for the roll call, which is described below |

Each line of the predefined file is a number and its topic, such as `900 bin/1/moisture`, or a comment
that starts with `#`. On a real farm, set Linux's `net.core.rmem_max` to at least 1048576, or the
socket's buffer can overflow without the broker knowing.

### An example: a valve wakes to its order
Paste this into another bash shell. It plays two devices, and prints the broker's reply to each packet,
which is shown at the end of the line.

    exec 3<> /dev/udp/127.0.0.1/1883 4<> /dev/udp/127.0.0.1/1883
    ask() {
      printf "$2" | dd obs=1500 status=none >&$1
      dd bs=1500 count=1 status=none <&$1 | od -An -tx1
    }
    valve() { ask 3 "$1"; }
    desk() { ask 4 "$1"; }

    # The valve connects, subscribes to valve/set at QoS 1, and goes to sleep for an hour.
    valve '\x0b\x04\x04\x01\x00\x00valve'       # CONNACK     03 05 00
    valve '\x0e\x12\x20\x00\x01valve/set'       # SUBACK      08 13 20 00 01 00 01 00
    valve '\x04\x18\x0e\x10'                    # DISCONNECT  02 18

    # The desk connects, is given the number 1 for valve/set, and publishes "close" under it.
    desk '\x0a\x04\x04\x01\x00\x00desk'         # CONNACK     03 05 00
    desk '\x0f\x0a\x00\x00\x00\x01valve/set'    # REGACK      07 0b 00 01 00 01 00
    desk '\x0c\x0c\x20\x00\x01\x00\x02close'    # PUBACK      07 0d 00 01 00 02 00

    # The valve wakes and gets "close", which is the last five bytes. It accepts, and is asleep again.
    valve '\x07\x16valve'                       # PUBLISH     0c 0c 20 00 01 00 01 63 6c 6f 73 65
    valve '\x07\x0d\x00\x01\x00\x01\x00'        # PINGRESP    02 17

    # Both say goodbye, so the example can be run again.
    valve '\x02\x18'                            # DISCONNECT  02 18
    desk '\x02\x18'                             # DISCONNECT  02 18

NOTES.md has the timings, the quotas, and what was decided where the protocol is silent.

## What a sleeping device is held
A device *wakes* by sending a PINGREQ with its client id. It then *collects* its messages, and a PINGRESP
sends it back to sleep. It's held the latest message on each topic at QoS 0, and every one at QoS 1 or 2,
up to 16 in all. A message is held at the lower of its own QoS and the subscription's, and so is a will.
- A new message replaces those held at QoS 0 under the same whole topic name, whoever published them and
  even if they're from before the sleep. It goes to the back of the queue.
- If there are then more than 16, those held at QoS 0 are dropped, oldest first, even if that takes the
  new one. Only when there are none does the oldest other message go. These count in `dropped` and in
  the log, and those that were replaced don't.
- **Messages held at QoS 1 or 2 are never replaced,** since the broker has acknowledged them. To get
  only the latest reading, subscribe at QoS 0, whatever QoS it's published at.
- A message that's under way is left to finish, and isn't one of the 16.
- While a device collects, the messages that it woke for aren't replaced. Later ones replace only each
  other, and wait for its next waking. But they count towards the 16, so they can push out those that it
  hasn't collected yet.
- A retained message that it gets by subscribing in its sleep may be older than what's held. So that
  only replaces earlier retained messages, and those with the same payload.

Nothing is replaced for a device that's joining, active, left or lost.

## The roll call, and retiring a device
`--admin HOST:PORT` opens a TCP port for commands. Without it, the same records are still kept.

**Anyone who reaches this port can retire devices.** It has no sign-in, so keep it on 127.0.0.1 or
behind a firewall. It hangs up on an HTTP request, so that a web page can't post commands to it.

    tmp/main --listen 127.0.0.1:1883 --data data --admin 127.0.0.1:1884

In another bash shell, connect a device named `probe`, look at it, and retire it:

    exec 3<> /dev/udp/127.0.0.1/1883 4<> /dev/tcp/127.0.0.1/1884
    printf '\x0b\x04\x04\x01\x00\x3cprobe' >&3
    dd bs=1500 count=1 status=none <&3 > /dev/null
    admin() {
      echo "$1" >&4
      while read -r line <&4 && echo "$line" && [[ $line != ok && $line != error* ]]; do :; done
    }
    admin 'show probe'      # device probe active silent=0 since=- waiting=0 dropped=0, and ok
    admin 'retire probe'    # ok
    admin 'list retired'    # device probe retired silent=- since=(the time) waiting=0 dropped=0, and ok

| Command | What it does |
|-|-|
| `list` | Gives a line for each device that isn't retired, in the byte order of client ids |
| `list STATE` | Gives just those in that state |
| `show ID` | Gives the device's line, any `will TOPIC`, and each `sub QOS FILTER` and `number N TOPIC` |
| `retire ID` | Ends its session without publishing its will, and frees all that it held |

A command ends in LF or CRLF. Its answer shows one moment and ends with `ok`, or is just
`error unknown device`, `error bad command` or `error not saved`. A line over 1,024 bytes also closes
the connection, and so does one of three words whose last begins with `HTTP/`. In ids, topics and
filters, a space, `%` or an ASCII control character is written as `%` and two capital hex digits, as in
`show bin%207%25`.

    device ID STATE silent=S since=T waiting=W dropped=D

- STATE is `joining` (sending its will), `active`, `asleep` (also while collecting), `left` (a
  persistent session that said goodbye), `lost` (it overstayed) or `retired`. A clean session that
  says goodbye is forgotten.
- S is the whole seconds since its last packet, or `-` if it has gone, or is unheard since the broker
  started. All the rest outlasts a crash.
- T is when it became left, lost or retired, in UTC, or else `-`.
- W counts its undelivered messages, and D those that quotas have cost this session.

Data from before the roll call opens as it is, but going back to that build takes a backup.

## Limits
### False alarms and late wills
When the socket may have overflowed, the broker logs that and gives every device one extension, which
is as long again as its silence and at least 30 s. A device that woke in time can still be announced if:
- the network loses its waking, or its extension also passes with nothing heard.
- a late copy of a shorter sleep arrives, since any late datagram but a CONNECT counts as new.
- its next packet after a late CONNECT isn't a waking, even if it's a QoS -1 reading or the answer to a
  message, and it then sleeps on past its keep-alive without declaring a new sleep.
- it sleeps for under 7 s, and the broker restarts before it has repeated a waking that was missed.

A will can also come late, or not at all:
- Overflows delay it by one extension at most. But each restart, failed save or pause of over 5 s starts
  every silence again, so those can put it off without limit.
- A dead device isn't announced while another sends QoS -1 readings from its address, so give each
  device an address and port of its own.
- Nor is a sleeper with a keep-alive of 0 that dies after a late CONNECT, so give sleepers a keep-alive.

### A CONNECT that comes late
A CONNECT may be a late copy of an earlier one, and the broker can't tell. So it doesn't cut a sleep
short. The device counts as active, but if it has sent nothing but CONNECTs since, a PINGREQ with its
client id is a waking. It collects its messages and is asleep again, for its sleep or its keep-alive,
whichever number is larger.
- QoS 0 messages before that waking can be missed, since they're sent while it isn't listening.
- If any other packet comes first, the device stays active, and its pings collect nothing.
- **A device that means to stay active should ping without its id.**
- A clean CONNECT still empties the session. The device's wakings get PINGRESP as usual, so it can't tell
  that its orders and subscriptions have gone. Have sleepers connect without the clean flag.
- One with the will flag leaves the device joining, and its pings get DISCONNECT. That also cuts off an
  active listener, which is then announced. Have it answer any WILLTOPICREQ, or ping now and then and
  connect again when it gets DISCONNECT.

### Topic numbers
- **A device at a sleeper's old address can have its reading filed under the sleeper's topic,** as may
  happen behind a router. Have each device ping with its id when it wakes, before it publishes.
- A number counts as given once its REGACK or SUBACK is sent. If that's lost, or a late REGACK passes for
  a new one, a device can be sent a number that it never received. It can refuse that and be introduced
  to it, but a QoS 0 message is lost.
- If you change a predefined number's topic, a session that has used it keeps the old topic, while QoS -1
  readings go to the new one. Add a new number instead.
- A newly predefined number is refused in a session that was once given that number. Predefine high
  numbers, since the broker gives them out from 1, or have the device connect clean.

### Messages
- Readings that a sleeper is held at QoS 1 or 2 can push out its order, even on a topic that it has
  refused. Have it subscribe to readings at QoS 0.
- The broker never gives up on a message while its device says "congestion", or accepts its number and
  then refuses it, so later messages wait. A device can answer "not supported" to be rid of it.
- **A sleeper that answers a message with "congestion" is kept awake.** It gets the message every 10 s,
  and no PINGRESP. It should declare a new sleep instead, and will get the message when it next wakes.
- **QoS 0 messages that have waited can swamp their listener,** since they go out all at once. Those that
  its socket loses aren't counted. Publish and subscribe at QoS 1, which sends one at a time.
- A sleeper that subscribes again can get a held reading, and then an older retained one. It can tell
  that one by its retain flag.
- If a device restarts before its PUBREL, an identical QoS 2 reading with the same id is taken for a
  repeat and dropped. Put a time or a count in the payload.
- After it restarts, the broker doesn't speak first, so a device that only listens gets nothing more
  until it sends something. Give listeners a keep-alive, and have them ping.
- A repeated goodbye gets no answer, so a device shouldn't keep waiting for one.

### A large farm or a small machine
- **A full farm that answers at once gets a notice slowly,** since the answers overflow the socket. One
  message took three minutes to reach 20,000 devices. Have each put off its answers by a random time of
  up to 1 s, with which it took 3 s.
- **A fast sensor with a full farm of sleepers can hold back wills.** With 20,000 subscribers, ten readings
  a second kept the broker behind for as long as they lasted. Keep such a topic to one a second.
- **With little memory, waiting messages can use it up before any quota does.** At 512 MB, 34,800 readings
  of 1 KB for ten offline sessions stopped further readings and new devices, and so did 14 for a full farm
  of sleepers. The log says so. Give the broker more memory, and retire devices that won't come back.
- Sessions don't expire, so a scrapped device can keep one of the 20,000 places, and 50,000 waiting
  messages. Ten such outboxes leave every device room for only 16, so a healthy listener loses most of a
  burst. Retire scrapped devices.
- Beside its sessions, the broker remembers the latest 20,000 devices that were retired, or lost with a
  clean session. An earlier one is forgotten, and its numbers then start at 1 again.
- Among many retained topics, subscribing is slow if a `+` comes early in the filter. Put it last.

### The admin port
Retiring a device that has filled all of its quotas holds the broker up for about half a second. Long
answers that aren't being read share a 16th of the memory limit, and beyond that their connections are
ended.

Admin connections share an eighth of the memory limit, at 160 KB each. That's 240 with
`STET_MEMORY=300M`, and about 800 for each GB, with a few to spare for other addresses. They can also
only take three quarters of the process's file descriptors. Beyond either limit a new one is reset with
no answer, so a flood can keep an operator out. Places come free a moment after their connections
close. The kernel's buffers aren't counted, so in a container set `STET_MEMORY` below its own limit.

## What's proved
`stet prove` shows that everything in this section holds for every input, assuming that the store's
tables work as documented. The proofs are about what the broker decides to save and to send. They stop
at the network, the disk and the clock, so none of them says that a message arrives.

**A device is only sent numbers that it has been given.**
- A message only goes out under a number that's on record as known to that device for that topic, or
  under its own two-letter name.
- A number only goes on that record when the device accepts its introduction, is sent it in a REGACK or
  a SUBACK, or uses a predefined number itself.
- Refusing a message for its number takes the number off the record. Connecting again takes off all but
  the predefined ones.

**A number keeps its topic.** No operation on a session's numbers gives one of them another topic, and
only ending the session frees them. The broker also checks this on every change before it's saved. A
QoS -1 reading has no session, so this says nothing about its predefined number.

**Messages go to their session's own address,** and never while its device is asleep or in answer to a
DISCONNECT. No two sessions share an address. Once a device has given its client id at an address, no
other device's session is there.

**A device's timer allows it the whole of its sleep.**
- Any packet from the device's address, and a waking from any address, marks its timer to be started
  again. The marked timers start again once the replies have been sent.
- A timer that's started again allows at least the sleep that was declared, even if CONNECTs have arrived
  since, and isn't overdue within that time. With no overflow, it's overdue after one and a half times
  what it allows.
- A possible overflow extends every running timer, and any number of them add just one extension.
- A will is only published for an overdue timer. Handling that timer publishes a connected device's will
  once, and no more can be published until it has connected again.

**Subscribers are queued their messages, in order.**
- A published message is queued, with its own topic and payload, for just the sessions that have a
  matching filter. An offline session may skip those at QoS 0.
- A device's queue hands out the message that's under way, and then its oldest.
- Sending a QoS 1 or 2 message leaves it under way, unless it's counted as dropped or the broker finds
  its topic refused. A topic is only marked as refused by a REGACK that says "invalid topic" or "not
  supported". Acting on "congestion" leaves every message and number as it was.
- A queue drops nothing while it has room. That's 50,000 messages, or 16 for a sleeping device, or 16
  for any device once 500,000 are waiting in all. It never drops so many that fewer than 16 are left.

**A sleeper's orders come first.**
- A new message replaces those that a sleeper is held at QoS 0 on its topic, with the exceptions under
  "What a sleeping device is held". It removes no others, unless they're counted as dropped.
- Queueing a message never costs a sleeper one at QoS 1 or 2 while one at QoS 0 is left waiting.
- A waking leaves the device collecting all that it's held, or else asleep with nothing left for it. That
  holds after a late CONNECT too, unless the device is joining.

**The roll call shows who is lost, and retiring costs nobody else.**
- A connected device is marked as lost when its overdue timer is handled, and at no other time. Once it's
  lost and has no address, no packet or timer clears the mark but its own CONNECT, unless it's forgotten
  because 20,000 others are remembered. The state that's worked out for its line is `lost` just if it has
  the mark.
- Retiring a device frees its session, messages, subscriptions, numbers and will. Every other session
  keeps just what it had, so no will is published.
- Of the admin port's commands, only `retire` changes what's saved. Once a line is taken for an HTTP
  request, nothing more on that connection is carried out.

**Reading a datagram can't panic,** and nor can writing any packet that the broker sends. A packet that's
written reads back the same, if its name or payload is at most 65,000 bytes.

**The totals hold.** Adding a number never takes them over 2,000,000, or a subscription over 500,000.

## What's only tested
Everything else is only tested, by `stet test --scripts`. That includes:
- **Delivery:** that a waiting message gets sent and repeated, and that only the right answer ends it.
  Which readings are accepted and acknowledged, telling QoS 2 repeats, publishing at QoS -1, finding
  retained messages, looking up a refused topic, and dropping no more than a quota needs.
- **Time:** that every datagram is read and every mark is acted on before a timer is judged, and that
  each overdue timer is handled promptly. Noticing an overflow, starting the timers after a restart, a
  stall or a failed save, and the extra minute for a device that's collecting.
- **Wills and late CONNECTs:** which will a device has on record, and that its own next packet, if it
  isn't a waking, ends the sleep that a CONNECT interrupted.
- **Failures:** recovery from a crash, a power failure, a full disk or a panic.
- **The admin port:** reading commands, telling an HTTP request, the states other than `lost`, each
  line's counts, times and text, which device is forgotten first, and that its numbers carry on until
  then. That admin connections don't hold up the devices.
- **Packets:** that their layout is the protocol's, which is compared with bytes worked out by hand.
- **Speed and memory,** on the loopback address. The broker allows for a network card that takes up to
  4.5 KB for a small datagram, but that hasn't been tried.

| Where | What it tries |
|-|-|
| src/main.tests, src/scenes/ | The real broker on a simulated network, disk and clock. There's a file for each subject, and steps.tests has what they share |
| src/broker.tests | Generated runs, in which devices keep their own tables of numbers as they lose packets, restart, sleep and move |
| src/sleepers.tests, src/roll_call.tests, src/numbering.tests | Generated runs, compared with plain models of what's held, each device's state and the next free number |
| test/farm.py, test/sleepers.py, test/predefined.py | The built broker with 20,000 devices, the largest messages, and up to 65,531 predefined numbers |
| test/admin.py, test/floods.py, test/largest_answers.py | Its admin port, with connections that stall or flood, and with the largest answers |
| test/overflow.py | Its real socket, as 4,000 wakings or junk of many sizes overflow it |
| slow/wakings.py | Longer runs of those wakings, with up to 15,000 devices |
| slow/holding_costs.py | The instructions that holding messages takes, compared with an earlier build's, for devices that are active, left, asleep or collecting |
| slow/totals.py | 2,000,000 numbers and 500,000 subscriptions. With the longest names they take 2.6 GB, and ending all of those sessions at once holds the broker up for up to a minute |

The scripts build their own packets in test/packets.py, and share test/devices.py. Those in slow/ take
minutes and have to be run by hand, as their first lines explain.

## The code
- **server** is the loop: it reads a batch, saves its changes, and then replies. **silences** and
  **retries** are its timers, and **backlog** tells it when the socket may have overflowed.
- **broker** passes each event to **connections**, **wills**, **requests** or **delivery**, which
  have the protocol's rules, and return what to send as **effects**.
- **admin** serves the admin port beside that loop. **roll_call** writes its answers from a snapshot,
  and it retires a device by a change of its own.
- **state** is what's saved: **sessions**, **numbering**, **subscriptions**, **outboxes**,
  **retained**, and **former** for the lost and retired devices that have no session.
- **packets**, **topics**, **messages**, **predefined**, **commands** and **names** are the formats.
- src/proofs/ has the proof that the subscriptions' index misses no filter. The other claims are
  beside their code, and those about every event are on `broker.handle`.
