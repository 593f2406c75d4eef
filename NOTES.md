# Notes

## Open questions about the spec
- **Whose restarts?** Both are covered. Sessions are saved, so they outlast the broker's restart. A
  device that connects again is told its old numbers afresh, since it may have forgotten them.
- **How many is "a few messages"?** The newest 16 for each sleeping device.
- **Who may connect?** MQTT-SN 1.2 has no sign-in and the spec asks for none, so anyone who can
  reach the port may use any client id and any topic.

## Rules that must always hold
1. A device is never sent a topic number that it hasn't been given or agreed on beforehand.
2. Two topics never share a number within one session, through naps and restarts.
3. A device that wakes within its declared sleep is never announced as lost.
4. A device that overstays its silence has its parting message published, once.
5. A reading that the broker has acknowledged reaches its subscribers, in order and under its own
   topic, unless their queue overflows.
6. No datagram, however malformed, stops the broker.
