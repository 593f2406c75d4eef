test "what's written reads back the same" (packet: Packet) {
  expect decode(encode(packet)) == packet
}

test "a datagram whose length is wrong isn't a packet" {
  expect decode([3, 0x05, 0]) == :connect_ack(:accepted)
  expect decode([1, 0, 5, 0x05, 0]) == :connect_ack(:accepted)

  expect decode([]) is none
  expect decode([0]) is none
  expect decode([1, 0]) is none
  expect decode([2, 0x05, 0]) is none
  expect decode([4, 0x05, 0]) is none
  expect decode([4, 0x05, 0, 0]) is none
}
