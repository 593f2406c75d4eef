# Reviews

## 2027-01-09, at fb73feb
Four bugs were seen in the built broker, on real sockets. Devices are persistent unless it says otherwise.

*Since mended: bugs 1, 2 and 4, and every case below in which readings at QoS 0 push out an order. The
owner has decided that the rest need no change.*

### Bugs, worst first
**1. A device that says "congestion" to an introduction loses acknowledged messages, with no trace.**
- Input: `valve` subscribes to `valve/#` at QoS 1, and sleeps. `close` is published on `valve/set` at
  QoS 1, and acknowledged. The valve wakes, and answers the REGISTER with code 1, "congestion". Another
  order is published, and it wakes again.
- Right: the introduction is tried again, and both orders arrive. NOTES.md says "The broker never gives
  up on a message while its device says "congestion"", and so does README.md under Limits. The line in
  NOTES.md on refusing a REGISTER doesn't say that being busy counts, though a test in
  src/delivery.tests treats it so.
- Seen: each waking ends in PINGRESP with no order. Its line has `waiting=0 dropped=0`, and nothing is
  logged. The same happens to an active device, and connecting again doesn't bring the messages back.

**2. After a late copy of its CONNECT, a sleeping device's wakings never collect its messages.**
- Input: `valve` connects with a keep-alive of 60, subscribes to `valve/set` at QoS 1, and sleeps for
  75 s. A copy of its CONNECT arrives. `close` is published at QoS 1. Every 73 s the valve sends a PINGREQ
  with its id, and it only listens from then until PINGRESP, as a sleeping device does.
- Right: it gets `close` before a PINGRESP. Rule 5 only excuses a refusal or a quota, and NOTES.md
  expects such a device to go on waking. It says that the device "counts as active meanwhile", but
  neither it nor README.md says that its orders stop.
- Seen: three wakings in a row got just PINGRESP, and its line stayed at `active` and `waiting=1`. The
  order was sent five or six times in each sleep, while the valve wasn't listening. It's never
  announced either, so nobody is warned.

**3. Readings that a sleeping device will never be sent push out its order.**
- Input: `valve` subscribes to `valve/set` at QoS 1 and `weather/#` at QoS 0. It refuses the
  introductions of 16 weather topics with "not supported", and sleeps. `close` is published at QoS 1,
  and then one reading on each of those topics. With `weather/#` at QoS 1, 16 readings at QoS 1 on one
  refused topic do the same.
- Right: it wakes to `close`. NOTES.md says that it "gets nothing" on a refused topic, so the order is
  the only message that it's due.
- Seen: its line ends with `waiting=16 dropped=1`. It wakes, and gets just PINGRESP.

**4. With many predefined numbers, one message stops the broker for minutes.**
- Input: the predefined file has the numbers 1 to 20,000, as in `1 bin/0/m`, which is one for each device
  of a full farm. 19,998 devices connect and subscribe to `notice/#` at QoS 1. The first message that any
  of them is due is published, on `notice/frost` at QoS 1.
- Right: it takes under a second. It took 0.33 s with the same topics numbered from 40,000.
- Seen: no PUBACK, and no answer to another device's ping, for 64 to 73 s in three runs. Every silence
  then started again. With 5,000 devices and numbers it took 6 s. With the numbers 1 to 60,000 it took
  196 s, and then the change failed ("it took too long"), so the message was never acknowledged or sent.

### For the owner to decide
Each of these was seen. They follow from NOTES.md or README.md, but could hurt a user.
- **Readings at QoS 1 still push out an order.** The ticket's first case, with `weather/#` and its
  readings at QoS 1, still gives `waiting=16 dropped=45` and no `close`. This is NOTES.md's open question.
- **So can stale QoS 0 readings from before a sleep.** `close` and 60 wind readings wait behind an
  unanswered introduction, and the valve sleeps with `waiting=62`. One rain reading then drops 46,
  including `close`, and keeps 15 wind readings. README.md's "the latest message on each topic" promises more.
- **So can a waking that's cut short.** A valve is held an order and readings on 9 topics, and misses
  the first packet of its waking. One new reading on each topic drops the order, and keeps 8 stale ones.
- **A late copy of a clean CONNECT silently cuts a sleeper off.** Its held order and its subscriptions
  go. Its wakings still get PINGRESP, so it has no reason to subscribe again.
- **Scrapped sessions can cost a healthy listener its readings.** With 10 offline sessions holding 50,000
  each, a burst of 100 at QoS 1 on another topic reached an active listener as 17. At that total, one
  more message also cut an outbox of 50,000 to 16.
- **Wills that don't come.** A dead device isn't announced while another sends QoS -1 from its address.
  Nor is a sleeper with a keep-alive of 0, after a late CONNECT.
- **A false alarm.** A device with a keep-alive of 2 s sleeps for 600 s. After a late CONNECT and one
  QoS -1 reading, it's announced within seconds.
- **One number, two topics.** After 900 is changed in the predefined file, a device that had used it
  publishes on the old topic at QoS 0, and on the new one at QoS -1.
- **An acknowledged QoS 2 reading is dropped** if its device restarted before a PUBREL, and sends the
  same value under the same id.
- **A stale reading can come last.** A sleeper that subscribes again gets a held reading, and then the
  older retained one.

### Also tried, with nothing wrong
- 30 random runs of 700 steps against a separate model, with wildcards, odd names, retained messages,
  each QoS, naps, moves, goodbyes and kills. Each ended with 20,000 junk packets.
- Wills around naps, a retirement, a restart and an overflow. Eight QoS 2 publishers at once.
- The longest ids, topics and payloads, all 65,534 numbers, and empty and 65,507-byte datagrams.
- On the admin port, odd ids, lines that are cut short or too long, and several forms of HTTP.
- Data that's cut short, damaged, missing, linked or in use, and odd predefined files.
- 19,900 devices that each subscribe to their own `farm/+/N/set`, among 50,000 retained topics. That took
  45 s in all, against 1 s with the `+` at the end.

## 2027-01-09, at b1c7e59
This looked where the review above didn't: at scarce memory, a failing disk, old data, and a full farm
that answers at once. Two more bugs were seen in the built broker, on real sockets. The code hasn't
changed, so the four above still stand.

*Since mended: bug 1. The owner has decided that the rest need no change.*

### Bugs, worst first
**1. With little memory, admin connections that flood hold back wills and cost devices their replies.**
- Input: the broker has `STET_MEMORY=300M`, as in test/admin.py, and about 200 devices. `probe` has a
  will, declares a 10 s sleep, and dies. For the next 30 s, 5,000 admin connections each send `list` over
  and over, and read nothing. Another device publishes at QoS 1 five times a second.
- Right: the will comes at 15 s, and every reading is acknowledged. Rule 9 says that no admin connection
  that stalls or floods changes what a device is sent or holds back its will.
- Seen: in three runs of four, a reading got no PUBACK and the will came at 18, 22 or 29 s. The log has
  `a change failed ("the work ran out of memory"), so every device's silence starts again`. When the
  connections that the broker ended were opened again, 13 readings went unanswered. The will then came at
  44 s, which is a whole silence after the flood's end.
- It also happened with 10,000 connections at 512M, with 14,000 at 1G, and with 5,000 at 300M that sent
  empty lines and read the answers. It didn't with 4,000 at 300M, or with 5,000 at 24G.

**2. One message to a full farm takes three minutes if the devices answer promptly.**
- Input: 19,998 active devices subscribe to `notice/#` at QoS 1, and each answers every packet at once.
  One message is published on `notice/frost` at QoS 1. There are no predefined numbers, and
  `net.core.rmem_max` is four times what README.md asks for.
- Right: they all have it within seconds. They did in 3 s when each put off its answers by a random time
  of up to 1 s, so the broker can keep up.
- Seen: about 3,000 had it after 1 s, and about as many more every 10 s. Some 3,000 waited until 112 s,
  and the last 100 until 172 s, in both runs. The log only says that the socket may have overflowed.
- It took 52 s with subscriptions at QoS 0, 31 s with answers put off by up to 0.1 s, and 11 s with
  5,000 devices.

### For the owner to decide
Each of these was seen. They follow from NOTES.md or README.md, or neither covers them.
- **A reading can be acknowledged and filed under another device's topic.** Sleepers A and B each have
  the number 1. B comes up at A's old address, as it may behind a router, and publishes before it pings.
  Its reading goes out on `soil/A`.
- **On a small machine, memory runs out before the quotas do.** At 512M, ten scrapped sessions and 34,800
  readings of 1 KB stopped all further readings and a new device's CONNECT. The log says so, and it worked
  again after a restart, once one had collected its messages and one was retired. With a full farm of
  sleepers, the 14th such message got no PUBACK. README.md doesn't say what memory waiting messages need.
- **A fast sensor can stop every will.** With 19,990 sleepers on `weather/#`, ten wind readings a second
  kept the broker behind for the whole minute. A ping took 18 s, and a will that was due at 15 s never
  came. One reading a second was fine.
- **A late copy of a CONNECT with the will flag cuts off an active listener.** A display with a keep-alive
  of 0 ignored the WILLTOPICREQ that it hadn't asked for. It got no more readings, and was announced at 90 s.
- **A congested sleeper is kept awake.** While it answers a message with "congestion", it gets that
  message every 10 s and no PINGRESP. It was still waiting after 100 s, on its battery.
- **Readings that have waited can swamp their listener.** 5,000 at QoS 0 waited behind one introduction,
  and were then sent all at once. The listener's socket took 2,792, and its line had `dropped=0`.
- **A newly predefined number doesn't work for devices that were once given it.** After `1 bin/1` is added
  to the file, a persistent device that had registered any topic is refused under the predefined number 1,
  even after connecting again.
- **A repeated goodbye gets no answer,** so a device that missed the first reply can't get another.

### Also tried, with nothing wrong
- Data from the builds at 29c82aa and 09c7ab1, with devices that were asleep, offline, joining or partway
  through QoS 2. Those builds then refuse the newer data, and leave it whole.
- Writes that fail and later work, during a reading, a move, a goodbye, a CONNECT and a `retire`.
- Twelve kills during heavy writes. 19,990 devices lost together, whose wills each came once at QoS 2
  through seven kills.
- 50,000 retained messages for one subscriber, and one message for a full farm, with the longest topics
  and with payloads of random bytes or zeros.
- Ids and topics with control characters, a byte order mark or U+10FFFF, through restarts and wildcards.
- On the admin port, 2,000 connections that flood with ample memory, more connections than file
  descriptors on one core, and a caller that half closes. A second broker on the same UDP port.
