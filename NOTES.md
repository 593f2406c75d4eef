# Notes

## Open questions about the spec
None.

## Rules that must always hold
1. A device is never sent a topic number that it hasn't been given or agreed on beforehand. (A reply
   may repeat the number in the device's own packet.)
2. Two topics never share a number within one session, through naps and restarts.
3. A device that wakes within its declared sleep is never announced as lost, short of the false alarms
   in README.md's Limits. A CONNECT alone never brings forward the end of an acknowledged sleep. One
   waking that the broker had no room for never gets a device announced, if it repeats it after 10 s
   or wakes in time again.
4. A device that overstays its silence has its parting message published, once. Overflows delay that
   by one extension at most.
5. A reading that the broker has acknowledged reaches its QoS 1 and 2 subscribers, in order and
   under its own topic, unless they refuse it or a quota is reached. Saying "congestion" is no refusal,
   and never costs a device a QoS 1 or 2 message, short of a quota. A sleeper's quota never drops such
   a message while one at QoS 0 waits.
6. A message is only ever replaced by a newer one on its own topic, and only for a device that's
   asleep.
7. After a CONNECT with no flags, a sleeper's wakings still collect its orders.
8. No datagram, however malformed, stops the broker.
9. Looking changes nothing. No `list` or `show`, and no admin connection that stalls or floods,
   changes what a device is sent or holds back its will.
10. While a device is remembered, it shows as lost from the moment that it overstays until it connects
    or is retired, and at no other time.
11. Retiring a device never announces it, and costs no other device a message, a subscription or a
    number.
12. Nothing that follows an HTTP request's first line on an admin connection is carried out.

## Other rules
### Sessions
- A scrapped device with a persistent session, or with a keep-alive of 0, keeps its place until it's
  retired, or a clean session with its id ends.
- A clean session ends when its device is lost. A device that's only remembered takes no session's place.
- A device that connects again is told its old numbers afresh, since it may have forgotten them.

### Numbers
- A clean session's numbers carry on from those of the session that it replaces, so they needn't
  start at 1. So do those of a lost or retired device that's remembered. A number from the old session
  is then refused, and not taken for another topic.
- A predefined number is never assigned, and is only sent to a device that has used it in this session.
- A two-byte topic goes out as a short name, unless the device knows a number for it. If it refuses
  the short name at QoS 1 or 2, it's introduced to a number.
- A device that refuses a REGISTER gets nothing on that topic until it connects again, or registers
  or subscribes to the topic by name. A short name, or a predefined number that it uses, still goes.
- "Congestion" isn't a refusal, though the other codes are. An active device gets the same REGISTER
  10 s after it says so. One that's collecting gets PINGRESP at once, and the REGISTER when it next
  wakes.

### Silence and sleep
- A keep-alive or a sleep may run over by half, up to 30 s, or by a tenth if that's more. Any packet
  from the device's address starts it again, even one that needs no session. A keep-alive of 0 has no
  limit, and a sleep of 0 is a goodbye.
- A sleep counts once the broker has acknowledged it.
- A CONNECT from a sleeping device, clean or not, starts its silence again. It's allowed that sleep if
  that's longer than its keep-alive, even through a restart of the broker.
- A device that's collecting its messages gets an extra minute, and one that's sending its will gets
  at least a minute.
- A silence only gets an extension if the socket may have overflowed since it began, and "as long again"
  includes the tolerance. A silence that starts again starts afresh. After a stall or a failed save, it
  lasts until 11 s after the overflow if that's later. A restart forgets the overflow.
- The socket may have overflowed if 1 MiB is read before it's next empty, with each datagram counted
  as twice its size and 2,304 bytes. That's about 450 small ones, or 8 of the largest. The devices
  that were heard among them get the extension too. It's logged at most once a minute.
- A sleeping device may publish or subscribe, and still counts as asleep.
- A PINGREQ with a client id moves that session to the sender's address. A device that was lost, or
  isn't known, is sent DISCONNECT.
- A will lasts until it's replaced or removed, its session ends, or the device connects clean without
  one. WILLMSGUPD is refused if there's no will.

### Delivery
- Each device gets one packet at a time that needs an answer. An unanswered packet is repeated every
  10 s, five times, and then once a minute while the device is connected and active. One that's
  collecting its messages only gets the five. Hearing from a device brings back the 10 s repeats.
- Overlapping subscriptions give one copy, at their highest QoS. A topic that starts with `$` isn't
  special.
- A QoS 2 message is a repeat if it has the id, topic and payload of one of its device's latest 64 that
  haven't been released.
- A message that's answered with "not supported" is finished. Neither it nor one on a refused topic counts
  as dropped.
- A persistent session collects QoS 1 and 2 messages while it's offline.
- A request that can't be saved gets no reply, and nor does a malformed datagram.

### The roll call and retiring
- A command's words have one space between them. An id has one spelling, which is the one that `list`
  gives, and any other is a bad command. The 1,024 bytes don't include the line's ending.
- An HTTP request's line is a bad command wherever it comes. Any ASCII whitespace may part its three
  words, and they needn't be UTF-8.
- A connection may stay idle, or leave an answer unread, for as long as it likes. Only an unread answer
  of over 16 KB counts as long. If a new one needs the room, it's the earlier ones that are ended, since
  rule 9 comes first.
- Ids and filters are sorted by their own bytes, before they're escaped.
- `silent` counts from the last packet that the broker handled, so not from one that it couldn't save.
- `dropped` counts the messages that were pushed out of the session's outbox, and those that there
  was no number for. It lasts as long as the session, so a clean CONNECT starts it again.
- A device whose will is refused while it's joining counts as having said goodbye.
- An offline session from before the roll call shows as `left since=-`, even if it was lost.
- Retiring works in any state, and sends the device nothing. What it has published stays. It has to
  connect again for anything but QoS -1, which needs no session.
- Retiring a lost device that's only remembered makes it the latest of the 20,000. Retiring a device
  again changes nothing.
- After `error not saved`, the device may still turn out to be retired, if the disk failed partway.
  It's safe to ask again.

### Sizes and quotas
| What | Limit | Beyond it |
|-|-|-|
| A client id, a topic or a filter | 255 bytes of UTF-8 | "not supported" |
| A payload | 1,024 bytes | "not supported" |
| Sessions | 20,000 | "congestion" |
| Subscriptions | 10,000 each, 500,000 in all | "congestion" |
| Topic numbers | 65,534 each, less the predefined ones, and 2,000,000 in all | "congestion", or a message that needs one is dropped |
| Waiting messages, unless asleep | 50,000 each, or 16 once there are 500,000 in all | the next message drops the oldest, down to the limit |
| Retained topics | 50,000 | the message is delivered but not retained |

Dropped messages are counted in the log, at most once a minute. The broker exits with 2 for a bad
setting, 3 if its data is in use, 4 if that's damaged, and 1 for any other failure.
