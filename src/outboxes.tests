fn message(serial: Int) -> Message {
  Message { topic: "soil/1", payload: u16(serial).be_bytes(), qos: :at_least_once, retain: false }
}

test "an outbox that overflows loses its oldest messages, but not the one being sent" {
  session = SessionId(1)
  var outboxes = Outboxes()
  outboxes.set_flight(session, Flight { message: message(0) })
  quota = Quota { room: 2, order: :any_qos }
  expect [1, 2, 3, 4].map(serial => outboxes.push(session, message(serial), quota)) == [0, 0, 1, 1]
  expect outboxes.undelivered(session) == 3 and outboxes.dropped(session) == 2

  for serial in [0, 3, 4] {
    expect outboxes.take_next(session, 4)?.message == message(serial)
  }

  expect outboxes.is_empty(session)
}

test "a long outbox is cut back by its oldest messages, or by those at QoS 0 first" {
  (order, left) = each((DropOrder.any_qos, [4, 5, 6, 7]), (:qos_0_first, [0, 3, 6, 7]))
  session = SessionId(1)
  var outboxes = Outboxes()
  for serial in 0..8 {
    sent = message(serial).limited_to(if serial % 3 == 0 { :at_least_once } else { :at_most_once })
    _ = outboxes.push(session, sent, Quota { room: if serial < 7 { 9 } else { 4 }, order })
  }

  expect outboxes.waiting.all().values().map(held => Int(held.payload[1])) == left
  expect outboxes.dropped(session) == 4
}

test "message ids go round without using 0" {
  var outboxes = Outboxes()
  outboxes.last_ids.put(SessionId(1), LastId { id: 0xfffe })
  expect outboxes.new_id(SessionId(1)) == 0xffff and outboxes.new_id(SessionId(1)) == 1
}

test "once the outboxes are full between them, a long one is cut back to make room" {
  set_time_limit(120s)
  var outboxes = Outboxes()
  for i in 0..max_total_backlog {
    _ = outboxes.push(SessionId(i % 10), message(0), usual_quota)
  }

  excess = usual_quota.room + 1 - few_messages
  expect outboxes.push(SessionId(10), message(0), usual_quota) == 0
  expect outboxes.push(SessionId(0), message(0), usual_quota) == excess
  expect outboxes.push(SessionId(0), message(0), usual_quota) == 0
  expect [0, 1].map(id => outboxes.dropped(SessionId(id))) == [excess, 0]
}
