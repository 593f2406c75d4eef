import ./farm { Farm, connect_packet }

test "a device that looks for a gateway is answered" {
  var farm = Farm()
  expect farm.send("probe", :search_gateway(1)) == [:gateway_info(1)]
}

test "a ping is answered only while the device is connected" {
  var farm = Farm()
  expect farm.send("probe", :ping([])) == [:disconnect(none)]
  farm.connect("probe", is_clean: each(true, false))
  expect farm.send("probe", :ping([])) == [:ping_response]
  expect farm.send("probe", :disconnect(none)) == [:disconnect(none)]
  expect farm.send("probe", :ping([])) == [:disconnect(none)]
}

test "the broker's own packets get no reply from a stranger's address" {
  var farm = Farm()
  packet = each<packets.Packet>(:disconnect(none), :gateway_info(1), :connect_ack(:accepted))
  expect farm.send("other broker", packet).is_empty()
}

test "a client id has to be text of 1 to 255 bytes" {
  var farm = Farm()
  farm.connect("x".repeat(255))
  client_id = each<List<u8>>([], [0xff], List.filled(256, u8('x')))
  request = Connect { client_id, keep_alive: 60, is_clean: true, has_will: false }
  expect farm.send("probe", :connect(request)) == [:connect_ack(:not_supported)]
}

test "a device that connects from a new address leaves the old one" {
  var farm = Farm()
  farm.connect("probe")
  expect farm.send("moved", connect_packet("probe", each(true, false))) == [:connect_ack(:accepted)]
  expect farm.send("probe", :ping([])) == [:disconnect(none)]
  expect farm.send("moved", :ping([])) == [:ping_response]
}

test "a full broker refuses new devices, but not the ones that it knows" {
  var farm = Farm()
  farm.connect("probe")
  for i in 1..sessions.max_sessions { _ = farm.state.sessions.start("other-{i}") }

  expect farm.send("late", connect_packet("late")) == [:connect_ack(:congestion)]
  farm.connect("probe")
}
