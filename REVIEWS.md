# Reviews

## 2027-01-09, at fb73feb
Four bugs were seen in the built broker, on real sockets. Devices are persistent unless it says otherwise.

### Bugs, worst first
**1. A device that says "congestion" to an introduction loses acknowledged messages, with no trace.**
- Input: `valve` subscribes to `valve/#` at QoS 1, and sleeps. `close` is published on `valve/set` at
  QoS 1, and acknowledged. The valve wakes, and answers the REGISTER with code 1, "congestion". Another
  order is published, and it wakes again.
- Right: the introduction is tried again, and both orders arrive. NOTES.md says "The broker never gives
  up on a message while its device says "congestion"", and so does README.md under Limits. The line in
  NOTES.md on refusing a REGISTER doesn't say that being busy counts, though a test in
  src/delivery.tests treats it so.
- Seen: each waking ends in PINGRESP with no order. Its line has `waiting=0 dropped=0`, and nothing is
  logged. The same happens to an active device, and connecting again doesn't bring the messages back.

**2. After a late copy of its CONNECT, a sleeping device's wakings never collect its messages.**
- Input: `valve` connects with a keep-alive of 60, subscribes to `valve/set` at QoS 1, and sleeps for
  75 s. A copy of its CONNECT arrives. `close` is published at QoS 1. Every 73 s the valve sends a PINGREQ
  with its id, and it only listens from then until PINGRESP, as a sleeping device does.
- Right: it gets `close` before a PINGRESP. Rule 5 only excuses a refusal or a quota, and NOTES.md
  expects such a device to go on waking. It says that the device "counts as active meanwhile", but
  neither it nor README.md says that its orders stop.
- Seen: three wakings in a row got just PINGRESP, and its line stayed at `active` and `waiting=1`. The
  order was sent five or six times in each sleep, while the valve wasn't listening. It's never
  announced either, so nobody is warned.

**3. Readings that a sleeping device will never be sent push out its order.**
- Input: `valve` subscribes to `valve/set` at QoS 1 and `weather/#` at QoS 0. It refuses the
  introductions of 16 weather topics with "not supported", and sleeps. `close` is published at QoS 1,
  and then one reading on each of those topics. With `weather/#` at QoS 1, 16 readings at QoS 1 on one
  refused topic do the same.
- Right: it wakes to `close`. NOTES.md says that it "gets nothing" on a refused topic, so the order is
  the only message that it's due.
- Seen: its line ends with `waiting=16 dropped=1`. It wakes, and gets just PINGRESP.

**4. With many predefined numbers, one message stops the broker for minutes.**
- Input: the predefined file has the numbers 1 to 20,000, as in `1 bin/0/m`, which is one for each device
  of a full farm. 19,998 devices connect and subscribe to `notice/#` at QoS 1. The first message that any
  of them is due is published, on `notice/frost` at QoS 1.
- Right: it takes under a second. It took 0.33 s with the same topics numbered from 40,000.
- Seen: no PUBACK, and no answer to another device's ping, for 64 to 73 s in three runs. Every silence
  then started again. With 5,000 devices and numbers it took 6 s. With the numbers 1 to 60,000 it took
  196 s, and then the change failed ("it took too long"), so the message was never acknowledged or sent.

### For the owner to decide
Each of these was seen. They follow from NOTES.md or README.md, but could hurt a user.
- **Readings at QoS 1 still push out an order.** The ticket's first case, with `weather/#` and its
  readings at QoS 1, still gives `waiting=16 dropped=45` and no `close`. This is NOTES.md's open question.
- **So can stale QoS 0 readings from before a sleep.** `close` and 60 wind readings wait behind an
  unanswered introduction, and the valve sleeps with `waiting=62`. One rain reading then drops 46,
  including `close`, and keeps 15 wind readings. README.md's "the latest message on each topic" promises more.
- **So can a waking that's cut short.** A valve is held an order and readings on 9 topics, and misses
  the first packet of its waking. One new reading on each topic drops the order, and keeps 8 stale ones.
- **A late copy of a clean CONNECT silently cuts a sleeper off.** Its held order and its subscriptions
  go. Its wakings still get PINGRESP, so it has no reason to subscribe again.
- **Scrapped sessions can cost a healthy listener its readings.** With 10 offline sessions holding 50,000
  each, a burst of 100 at QoS 1 on another topic reached an active listener as 17. At that total, one
  more message also cut an outbox of 50,000 to 16.
- **Wills that don't come.** A dead device isn't announced while another sends QoS -1 from its address.
  Nor is a sleeper with a keep-alive of 0, after a late CONNECT.
- **A false alarm.** A device with a keep-alive of 2 s sleeps for 600 s. After a late CONNECT and one
  QoS -1 reading, it's announced within seconds.
- **One number, two topics.** After 900 is changed in the predefined file, a device that had used it
  publishes on the old topic at QoS 0, and on the new one at QoS -1.
- **An acknowledged QoS 2 reading is dropped** if its device restarted before a PUBREL, and sends the
  same value under the same id.
- **A stale reading can come last.** A sleeper that subscribes again gets a held reading, and then the
  older retained one.

### Also tried, with nothing wrong
- 30 random runs of 700 steps against a separate model, with wildcards, odd names, retained messages,
  each QoS, naps, moves, goodbyes and kills. Each ended with 20,000 junk packets.
- Wills around naps, a retirement, a restart and an overflow. Eight QoS 2 publishers at once.
- The longest ids, topics and payloads, all 65,534 numbers, and empty and 65,507-byte datagrams.
- On the admin port, odd ids, lines that are cut short or too long, and several forms of HTTP.
- Data that's cut short, damaged, missing, linked or in use, and odd predefined files.
- 19,900 devices that each subscribe to their own `farm/+/N/set`, among 50,000 retained topics. That took
  45 s in all, against 1 s with the `+` at the end.
