// What the admin port shows of the devices. All of it only reads the State.
import time
import ./former { FormerDevice }
import ./names { escape }
import ./sessions { Departure, Session, SessionId }
import ./state { State }

pub type Status = joining | active | asleep | left | lost | retired

data Device {
  client_id: Text,
  status: Status,
  silent: Duration? = none,
  since: Moment? = none,
  waiting: Int = 0,
  dropped: Int = 0,
}

table status_after(reason: sessions.Reason) -> Status {
  :left    => :left
  :lost    => :lost
  :retired => :retired
}

fn status_of(session: Session) -> Status {
  if session.departure is some(departure) { return status_after(departure.reason) }
  match session.phase {
    :awaiting_will_topic | :awaiting_will_message(_) => :joining
    :active => :active
    :asleep(_) | :collecting(_, _) => :asleep
    :offline => :left  // It went before departures were recorded.
  }
}

fn with_session(state: State, id: SessionId, now: MonotonicTime) -> Device {
  claim (result.status is :lost) == state.sessions.is_lost(id)

  session = state.sessions.get(id)
  heard = if session.phase is :offline { none } else { state.sessions.last_heard(id) }
  Device {
    client_id: session.client_id,
    status: status_of(session),
    silent: heard.map(at => now - at),
    since: session.departure?.at,
    waiting: state.outboxes.undelivered(id),
    dropped: state.outboxes.dropped(id),
  }
}

fn without_session(client_id: Str, device: FormerDevice) -> Device {
  claim (result.status is :lost) == (device.departure.reason is :lost)

  Departure { reason, at } = device.departure
  Device { client_id, status: status_after(reason), since: at }
}

fn find(state: State, client_id: Str, now: MonotonicTime) -> Device? {
  if state.sessions.named(client_id) is some(id) { return with_session(state, id, now) }
  without_session(client_id, try state.former.find(client_id))
}

fn Device.line(self) -> Text {
  silent = @silent.map(length => "{length.seconds()}") else "-"
  since = @since.map(at => time.Timestamp.of(at.round_down(1s)).format_fixed(0)) else "-"
  counts = "waiting={@waiting} dropped={@dropped}"
  "device {escape(@client_id)} {@status.name} silent={silent} since={since} {counts}\n"
}

// Returns a line for each device with this status, or else for each that isn't retired.
pub fn list(state: State, wanted: Status?, now: MonotonicTime) -> Text {
  var devices = state.sessions.ids().map(id => with_session(state, id, now))
  devices += state.former.all().map(((client_id, device)) => without_session(client_id, device))
  devices.retain(device => if wanted is none {
    device.status != :retired
  } else {
    device.status == wanted
  })

  devices.sort_by(device => device.client_id[..])

  var lines = ""
  for device in devices { lines.add(device.line()) }
  lines
}

// Returns the lines about one device, or none if it isn't known.
pub fn show(state: State, client_id: Str, now: MonotonicTime) -> Text? {
  var lines = (try find(state, client_id, now)).line()
  id = state.sessions.named(client_id) else return lines
  if state.wills.get(id) is some(will) { lines.add("will {escape(will.topic)}\n") }
  for (filter, qos) in state.subscriptions.of_session(id) {
    lines.add("sub {qos.level} {escape(filter)}\n")
  }

  for (number, topic) in state.numbering.assigned_in(id) {
    lines.add("number {number} {escape(topic)}\n")
  }

  lines
}
