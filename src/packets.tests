test "what's written reads back the same" (packet: Packet) {
  expect decode(encode(packet)) == packet
}

test "a datagram whose length is wrong isn't a packet" {
  expect decode([3, 0x05, 0]) == :connect_ack(:accepted)
  expect decode([1, 0, 5, 0x05, 0]) == :connect_ack(:accepted)

  expect decode([]) is none
  expect decode([0]) is none
  expect decode([1, 0]) is none
  expect decode([2, 0x05, 0]) is none
  expect decode([4, 0x05, 0]) is none
  expect decode([4, 0x05, 0, 0]) is none
}

test "a packet too long for a one-byte length gets three" {
  expect encode(:will_message(List.filled(253, u8(7))))[..3] == [255, 0x09, 7]
  expect encode(:will_message(List.filled(254, u8(7))))[..5] == [1, 1, 2, 0x09, 7]
}

test "reserved values aren't accepted" {
  expect decode([7, 0x0c, 0x03, 0, 1, 0, 0]) is none  // a fourth kind of label
  expect decode([6, 0x12, 0x60, 0, 1, 'a']) is none   // a subscription at QoS -1
  expect decode([7, 0x04, 0, 2, 0, 60, 'a']) is none  // another protocol
  expect decode([7, 0x0b, 0, 1, 0, 1, 4]) is none     // a fifth return code
  expect decode([2, 0x03]) is none
}

fn expect_layout(bytes: [u8], packet: Packet) {
  expect decode(bytes) == packet
  expect encode(packet) == bytes
}

// The bytes are worked out by hand from section 5.4 of the protocol.
test "each packet has the protocol's layout" {
  will = WillTopic { name: "w", qos: :at_least_once, retain: true }
  expect_layout([3, 0x01, 2], :search_gateway(2))
  expect_layout([3, 0x02, 9], :gateway_info(9))
  expect_layout([7, 0x04, 0x08, 1, 1, 4, 'p'], :connect(Connect {
    client_id: "p",
    keep_alive: 260,
    is_clean: false,
    has_will: true,
  }))

  expect_layout([3, 0x05, 1], :connect_ack(:congestion))
  expect_layout([2, 0x06], :will_topic_request)
  expect_layout([4, 0x07, 0x30, 'w'], :will_topic(will))
  expect_layout([2, 0x07], :will_topic(none))
  expect_layout([2, 0x08], :will_message_request)
  expect_layout([3, 0x09, 'm'], :will_message("m"))
  expect_layout([7, 0x0a, 1, 2, 0, 3, 't'], :register(258, 3, "t"))
  expect_layout([7, 0x0b, 1, 2, 0, 3, 3], :register_ack(258, 3, :not_supported))
  expect_layout([8, 0x0c, 0, 1, 2, 0, 0, 'x'], :publish(Publish {
    label: :number(258),
    payload: "x",
  }))

  expect_layout([7, 0x0c, 0xd2, 'a', 'b', 0, 5], :publish(Publish {
    label: :short_name(['a', 'b']),
    payload: [],
    qos: :exactly_once,
    id: 5,
    retain: true,
    is_duplicate: true,
  }))

  expect_layout([8, 0x0c, 0x61, 0, 4, 0, 0, 'x'], :publish_unconnected(:predefined(4), "x", false))
  expect_layout([7, 0x0d, 0, 1, 0, 2, 2], :publish_ack(1, 2, :invalid_topic))
  expect_layout([4, 0x0e, 0, 2], :publish_complete(2))
  expect_layout([4, 0x0f, 0, 2], :publish_received(2))
  expect_layout([4, 0x10, 0, 2], :publish_release(2))
  expect_layout([6, 0x12, 0x20, 0, 2, '#'], :subscribe(2, :filter("#"), :at_least_once))
  expect_layout([7, 0x12, 0x01, 0, 2, 0, 4], :subscribe(2, :predefined(4), :at_most_once))
  expect_layout([8, 0x13, 0x40, 0, 1, 0, 2, 0], :subscribe_ack(1, 2, :exactly_once, :accepted))
  expect_layout([7, 0x14, 0x02, 0, 2, 'a', 'b'], :unsubscribe(2, :short_name(['a', 'b'])))
  expect_layout([4, 0x15, 0, 2], :unsubscribe_ack(2))
  expect_layout([3, 0x16, 'p'], :ping("p"))
  expect_layout([2, 0x17], :ping_response)
  expect_layout([2, 0x18], :disconnect(none))
  expect_layout([4, 0x18, 1, 4], :disconnect(260))
  expect_layout([4, 0x1a, 0x30, 'w'], :will_topic_update(will))
  expect_layout([3, 0x1b, 0], :will_topic_response(:accepted))
  expect_layout([3, 0x1c, 'm'], :will_message_update("m"))
  expect_layout([3, 0x1d, 0], :will_message_response(:accepted))
}
