"""MQTT-SN's packets, put together from the protocol. They share no code with the broker's.

A packet is its kind and its body. A topic's label is a number, or the two bytes of a short name.
"""
import struct

CONNECT, CONNACK, WILLTOPICREQ, WILLTOPIC, WILLMSGREQ, WILLMSG = 4, 5, 6, 7, 8, 9
REGISTER, REGACK, PUBLISH, PUBACK = 0x0A, 0x0B, 0x0C, 0x0D
SUBSCRIBE, SUBACK, PINGREQ, PINGRESP, DISCONNECT = 0x12, 0x13, 0x16, 0x17, 0x18

QOS_0, QOS_1, RETAIN, WILL, CLEAN, PERSISTENT, SHORT_NAME = 0, 0x20, 0x10, 0x08, 0x04, 0, 0x02
ACCEPTED, CONGESTION, INVALID_TOPIC, NOT_SUPPORTED = range(4)
PROTOCOL_ID = 1


def encode(packet):
    kind, body = packet
    size = len(body) + 2
    length = bytes([size]) if size < 256 else struct.pack(">BH", 1, size + 2)
    return length + bytes([kind]) + body


def decode(datagram):
    start = 3 if datagram[0] == 1 else 1
    return datagram[start], datagram[start + 1 :]


def two_bytes(field):
    return field if isinstance(field, bytes) else struct.pack(">H", field)


def connect(client_id, flags=CLEAN, keep_alive=0):
    return CONNECT, struct.pack(">BBH", flags, PROTOCOL_ID, keep_alive) + client_id


def connack(code=ACCEPTED):
    return CONNACK, bytes([code])


def willtopicreq():
    return WILLTOPICREQ, b""


def willtopic(topic, flags):
    return WILLTOPIC, bytes([flags]) + topic


def willmsgreq():
    return WILLMSGREQ, b""


def willmsg(payload):
    return WILLMSG, payload


def register(topic, number=0, id=1):
    return REGISTER, struct.pack(">HH", number, id) + topic


def regack(number, code=ACCEPTED, id=1):
    return REGACK, struct.pack(">HHB", number, id, code)


def publish(label, payload, flags=QOS_1, id=None):
    """The id is 2 by default, or 0 at QoS 0."""
    if id is None:
        id = 2 if flags & QOS_1 else 0
    return PUBLISH, bytes([flags]) + two_bytes(label) + two_bytes(id) + payload


def puback(label, id=2):
    return PUBACK, two_bytes(label) + struct.pack(">HB", id, ACCEPTED)


def subscribe(topic_filter, flags, id=1):
    return SUBSCRIBE, struct.pack(">BH", flags, id) + topic_filter


def suback(qos, number=0, code=ACCEPTED, id=1):
    return SUBACK, struct.pack(">BHHB", qos, number, id, code)


def pingreq(client_id=b""):
    return PINGREQ, client_id


def pingresp():
    return PINGRESP, b""


def disconnect(sleep=None):
    return DISCONNECT, b"" if sleep is None else two_bytes(sleep)


def read_register(packet):
    """Returns its number, id and topic."""
    kind, body = packet
    assert kind == REGISTER, f"{packet} isn't a REGISTER"
    return *struct.unpack(">HH", body[:4]), body[4:]


def read_regack(packet):
    """Returns its number, id and code."""
    kind, body = packet
    assert kind == REGACK, f"{packet} isn't a REGACK"
    return struct.unpack(">HHB", body)


def read_publish(packet):
    """Returns its flags, number, id and payload."""
    kind, body = packet
    assert kind == PUBLISH, f"{packet} isn't a PUBLISH"
    return *struct.unpack(">BHH", body[:5]), body[5:]
