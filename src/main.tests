// These tests run the real main on a simulated network, disk and clock.
import server/scenarios { checkpoint, power_loss, send_sigterm, start, udp_connect_to, write_bytes }
import ./farm { connect_packet }
import ./packets { Packet }

with scenarios

// Each of the devices gets a UDP port of its own.
fn with_broker(devices: [Str], scene: fn()) {
  scenarios.run(main, settings: ["--listen", "127.0.0.1:8090"], () => {
    for device in devices { udp_connect_to(device, 8090) }
    scene()
  })
}

// Sends a datagram, unless it's empty, and returns the next one that arrives in time.
fn exchange(device: Str, datagram: [u8], limit: Duration = 200ms) -> List<u8> {
  write_bytes(device, datagram, limit).bytes()
}

test "a device connects, and a datagram that isn't a packet gets no reply" {
  with_broker(["probe"], () => {
    expect exchange("probe", "GET / HTTP/1.1\r\n").is_empty()
    expect exchange("probe", [8, 0x04, 0x04, 1, 0, 60, 'p', '1']) == [3, 0x05, 0]
    expect exchange("probe", [6, 0x04, 0x04, 1, 0, 60]) == [3, 0x05, 3]
  })
}

fn send(device: Str, packet: Packet) -> Packet? {
  packets.decode(exchange(device, packets.encode(packet)))
}

fn connect(device: Str) {
  expect send(device, connect_packet(device)) == :connect_ack(:accepted)
}

test "a device keeps its session and its numbers through a power failure" {
  with_broker(["probe"], () => {
    connect("probe")
    expect send("probe", :register(0, 1, "soil/1")) == :register_ack(1, 1, :accepted)

    power_loss()
    start([])
    expect send("probe", :register(0, 2, "soil/2")) == :register_ack(2, 2, :accepted)
    expect send("probe", :register(0, 3, "soil/1")) == :register_ack(1, 3, :accepted)
  })
}

test "a shutdown is prompt and clean" {
  with_broker([], () => {
    since = checkpoint()
    send_sigterm()
    expect since.exit_codes() == [0] and checkpoint().at - since.at < 1000
  })
}
