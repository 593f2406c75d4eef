// Which devices the broker knows, and where each one is.
import net
import server/store
import ./messages { Message }
import ./packets { MessageId, Seconds }

pub const max_sessions = 20_000

// The protocol lets a device have one at a time, so the oldest of this many has been abandoned.
const max_unreleased = 64

// Long enough for an exchange to get through even if its packets have to be repeated.
const exchange_time = 1m

// A clean connection starts a new session, which gets a new id.
pub type SessionId = distinct Int

// The protocol asks for up to 23 characters, but many clients use longer ids.
pub type ClientId = Text where 1 <= it.size <= 255

pub type Phase =
  | offline
  | awaiting_will_topic
  | awaiting_will_message(draft: Message)
  | active
  | asleep(sleep: Seconds)
  | collecting(sleep: Seconds, last_due: Int)  // It woke for its messages up to that position.

pub Phase is store.Row { collecting as "awake" }

pub fn Phase.sleep(self) -> Seconds? {
  match self {
    :asleep(sleep) | :collecting(sleep, _) => sleep
    :offline | :awaiting_will_topic | :awaiting_will_message(_) | :active => none
  }
}

pub fn Phase.is_joining(self) -> Bool { self is :awaiting_will_topic | :awaiting_will_message(_) }

// Why a device is no longer connected, and since when.
pub data Departure { reason: Reason, at: Moment }
pub type Reason = left | lost | retired

// A QoS 2 message that a device has published, and may yet repeat. Its id alone doesn't identify
// it, since a device that restarts may use that again. One that version 1 saved has no checksum.
pub data Unreleased { id: MessageId, checksum: u64? }

pub data Session {
  client_id: ClientId,
  phase: Phase = :offline,
  address: Text? = none,  // None while it's offline, or once another device has taken its address.
  keep_alive: Seconds = 0,
  is_persistent: Bool = false,
  unreleased: List<Unreleased> = [],

  // The sleep that a CONNECT interrupted, until the device wakes from it or sends something else.
  // The CONNECT may have been a late copy, from a device that's still asleep.
  interrupted_sleep: Seconds? = none,

  // None unless it's offline, and also if it went offline before these were recorded.
  departure: Departure? = none,
}

pub Session is store.Row {
  version = 2
  fn upgrade(take old: SessionV1) -> Session {
    SessionV1 { client_id, phase, address, keep_alive, is_persistent, unreleased: ids } = take old
    unreleased = ids.map(id => Unreleased { id, checksum: none })
    Session { client_id, phase, address, keep_alive, is_persistent, unreleased }
  }
}

data SessionV1 {
  client_id: ClientId,
  phase: Phase = :offline,
  address: Text? = none,
  keep_alive: Seconds = 0,
  is_persistent: Bool = false,
  unreleased: List<MessageId> = [],
}

pub SessionV1 is store.Row

// Returns the sleep that the device may be in.
pub fn Session.possible_sleep(self) -> Seconds? { @phase.sleep() else @interrupted_sleep }

// Returns how long the device may stay silent, or none if there's no limit.
pub fn Session.declared_silence(self) -> Duration? {
  claim if @possible_sleep() is some(sleep) and result is some(length) {
    length >= Duration.from_seconds(sleep)
  }

  claim if @phase is :asleep(sleep) { result == Duration.from_seconds(sleep) }
  claim if @phase is :active and @keep_alive > 0 {
    result == Duration.from_seconds(max(@keep_alive, @interrupted_sleep else 0))
  }

  claim (result is none) == (@phase is :offline or (@phase is :active and @keep_alive == 0))

  longest = Duration.from_seconds(max(@keep_alive, @interrupted_sleep else 0))
  match @phase {
    :offline => none
    :awaiting_will_topic | :awaiting_will_message(_) => max(longest, exchange_time)
    :active => if @keep_alive == 0 { none } else { longest }
    :asleep(sleep) => Duration.from_seconds(sleep)

    // It may be waiting for a packet that was lost, or have gone back to sleep without the rest.
    :collecting(sleep, _) => Duration.from_seconds(sleep) + exchange_time
  }
}

// Remembers a QoS 2 message until it's released, and returns false if it's a repeat.
pub fn Session.receive_once(edit self, id: MessageId, message: Message) -> Bool {
  checksum = message.checksum()
  if @unreleased.any(each => each.id == id and (each.checksum else checksum) == checksum) {
    return false
  }

  if @unreleased.size >= max_unreleased { _ = @unreleased.remove(0) }
  @unreleased.push(Unreleased { id, checksum })
  true
}

data SessionIndexes { client_id: store.Index<Text>, address: store.Index<Text> }

SessionIndexes is store.Indexes<SessionId, Session> {
  fn add_keys(edit self, _id: SessionId, session: Session) {
    @client_id.add_unique(session.client_id)
    if session.address is some(address) { @address.add_unique(address) }
  }
}

pub type Sessions {
  rows: store.Table<SessionId, Session, store.InMemory, SessionIndexes> = store.Table(),

  // A Peer can't be saved, so after a restart a device has to speak before it can be spoken to.
  peers: store.Table<SessionId, net.Peer, store.Unsaved> = store.Table(),

  // When each device's last packet was handled, if one has been since the broker started.
  heard: store.Table<SessionId, MonotonicTime, store.Unsaved> = store.Table(),
  last_id: Int = 0,  // the latest SessionId to be handed out, so that none is used twice
}

pub Sessions is store.Tables { last_id as "started" }

pub fn Sessions.new() -> Sessions { Sessions {} }

// ## What the rules mean

pub spec fn Sessions.peer_of(self, id: SessionId) -> net.Peer? { @peers.row(id) }

pub spec fn Sessions.phase_of(self, id: SessionId) -> Phase? { @rows.row(id)?.phase }

pub spec fn Sessions.client_id_of(self, id: SessionId) -> ClientId? { @rows.row(id)?.client_id }

pub spec fn Sessions.is_named(self, id: SessionId, name: [u8]) -> Bool {
  @client_id_of(id) is some(client_id) and client_id.bytes == name
}

// Whether this is the device's address, and it's neither asleep nor still connecting.
pub spec fn Sessions.is_listening(self, id: SessionId, peer: net.Peer) -> Bool {
  @peer_of(id) == peer and @phase_of(id) is some(:active | :collecting(_, _))
}

// Each id is one that has been handed out. Each peer belongs to one session, whose saved address is
// that peer's.
pub spec fn Sessions.is_valid(self) -> Bool {
  (every id: SessionId { @rows.row(id) is none or Int(id) <= @last_id })
    and (every id: SessionId {
      if @peer_of(id) is some(peer) {
        @rows.row(id) is some(session) and session.address == address_of(peer)
      }
    })
    and every id: SessionId, other: SessionId {
      if @peer_of(id) is some(peer) and @peer_of(other) == peer { id == other }
    }
}

// No device has a new address, though some may have lost theirs.
pub spec fn Sessions.moves_nobody(self, before: Sessions) -> Bool {
  if before.is_valid() {
    @is_valid() and every id: SessionId {
      if @peer_of(id) is some(peer) {
        before.peer_of(id) == peer and @client_id_of(id) == before.client_id_of(id)
      }
    }
  }
}

// The same, except that this session may now be at this peer, where no other is.
pub spec fn Sessions.moves_only(self, before: Sessions, mover: SessionId, to: net.Peer) -> Bool {
  if before.is_valid() {
    @is_valid() and every id: SessionId {
      if @peer_of(id) is some(peer) {
        if id == mover { peer == to } else { peer != to and before.peer_of(id) == peer }
      }
    }
  }
}

// The sleep that the session is in now, which a CONNECT ends.
pub spec fn Sessions.sleep_of(self, id: SessionId) -> Seconds? {
  if @phase_of(id) is some(:asleep(sleep) | :collecting(sleep, _)) { sleep } else { none }
}

// That, or else the sleep that a CONNECT interrupted.
pub spec fn Sessions.possible_sleep_of(self, id: SessionId) -> Seconds? {
  @rows.row(id)?.possible_sleep()
}

// Whether the device may be in a sleep, and has no connection to finish.
pub spec fn Sessions.may_wake(self, id: SessionId) -> Bool {
  @possible_sleep_of(id) is not none
    and @phase_of(id) is some(:active | :asleep(_) | :collecting(_, _))
}

// Whether any sleep that the device may be in would outlast the session's phase.
pub spec fn Sessions.has_noted_sleep(self, id: SessionId) -> Bool {
  @rows.row(id)?.interrupted_sleep == @possible_sleep_of(id)
}

// No session has begun or ended, and each allows for the sleep that it did.
pub spec fn Sessions.keeps_possible_sleeps_by_session(self, before: Sessions) -> Bool {
  every id: SessionId {
    @client_id_of(id) == before.client_id_of(id)
      and @possible_sleep_of(id) == before.possible_sleep_of(id)
  }
}

// Each device that may have been in a sleep is still allowed it, though a clean CONNECT may have
// given it a new session.
pub spec fn Sessions.keeps_possible_sleeps_by_device(self, before: Sessions) -> Bool {
  every was: SessionId {
    if before.possible_sleep_of(was) is some(sleep) {
      any id: SessionId {
        @client_id_of(id) == before.client_id_of(was) and @possible_sleep_of(id) == sleep
      }
    }
  }
}

pub spec fn Sessions.is_lost(self, id: SessionId) -> Bool {
  @rows.row(id)?.departure?.reason == :lost
}

pub spec fn Sessions.keeps_losses(self, before: Sessions) -> Bool {
  every id: SessionId { @is_lost(id) == before.is_lost(id) }
}

// No session has become lost, and only this one may have stopped being.
pub spec fn Sessions.only_clears_loss_of(self, before: Sessions, cleared: SessionId) -> Bool {
  every id: SessionId {
    @is_lost(id) == before.is_lost(id) or (id == cleared and not @is_lost(id))
  }
}

// The same, for the session of the device with this name.
pub spec fn Sessions.only_clears_loss_of_named(self, before: Sessions, name: [u8]) -> Bool {
  every id: SessionId {
    @is_lost(id) == before.is_lost(id) or (before.is_named(id, name) and not @is_lost(id))
  }
}

// Whether its device is connected, or could act on it without connecting first.
pub spec fn Sessions.is_present(self, id: SessionId) -> Bool {
  @rows.row(id) is some(session) and (session.phase is not :offline or session.address is not none)
}

// No absent device has become present, and no sleep has begun, ended or changed.
pub spec fn Sessions.keeps_sleeps_and_absences(self, before: Sessions) -> Bool {
  every id: SessionId { @keeps_sleep_and_absence_of(before, id) }
}

pub spec fn Sessions.keeps_sleeps_and_absences_except(
  self,
  before: Sessions,
  changed: SessionId,
) -> Bool {
  every id: SessionId { id == changed or @keeps_sleep_and_absence_of(before, id) }
}

spec fn Sessions.keeps_sleep_and_absence_of(self, before: Sessions, id: SessionId) -> Bool {
  @sleep_of(id) == before.sleep_of(id) and if @is_present(id) { before.is_present(id) }
}

// Each session has the address, client id and loss that it had, and each other one the same sleep.
spec fn Sessions.changes_only_sleep_of(self, before: Sessions, changed: SessionId) -> Bool {
  @keeps_sleeps_and_absences_except(before, changed)
    and @moves_nobody(before)
    and @keeps_losses(before)
    and every id: SessionId {
      @peer_of(id) == before.peer_of(id)
        and @client_id_of(id) == before.client_id_of(id)
        and (id == changed or @possible_sleep_of(id) == before.possible_sleep_of(id))
    }
}

// ## Finding sessions

pub fn Sessions.ids(self) -> List<SessionId> {
  claim every id: SessionId { result.has(id) == (@phase_of(id) is not none) }

  @rows.all().keys()
}

pub fn Sessions.find(self, id: SessionId) -> Session? { @rows.get(id) }

pub fn Sessions.get(self, id: SessionId) -> Session {
  @rows.get(id) else panic("a session's id isn't used after it ends")
}

pub fn Sessions.named(self, client_id: Str) -> SessionId? {
  claim every id: SessionId {
    if @is_named(id, client_id) { result == id }
  }

  claim if result is some(id) { @is_named(id, client_id) }

  (id, _) = try @rows.find(it => it.client_id, client_id)
  id
}

pub fn Sessions.at(self, peer: net.Peer) -> SessionId? {
  claim if result is some(id) { @is_present(id) }
  claim if @is_valid() {
    every id: SessionId {
      if @peer_of(id) == peer { result == id }
    }
  }

  (id, _) = try @rows.find(it => it.address, address_of(peer))
  id
}

pub fn Sessions.last_heard(self, id: SessionId) -> MonotonicTime? { @heard.get(id) }

// Returns where to send the device's messages, or none if they have to wait.
pub fn Sessions.listening_at(self, id: SessionId) -> net.Peer? {
  if @get(id).phase is :active | :collecting(_, _) { @peers.get(id) } else { none }
}

// ## Changing them

// Returns none if there's no room for another session.
pub fn Sessions.start(edit self, client_id: ClientId) -> SessionId? {
  claim @moves_nobody(old self)
  claim if result is some(id) { @client_id_of(id) == client_id }

  if @rows.size() >= max_sessions { none } else { @add(client_id) }
}

// Ends a session, and starts another for the same device.
pub fn Sessions.replace(edit self, previous: SessionId) -> SessionId {
  claim @moves_nobody(old self)
  claim @client_id_of(result) == (old self).client_id_of(previous)
  claim if (old self).is_valid() {
    result != previous and @keeps_possible_sleeps_by_device(old self)
  }

  ended = @get(previous)
  @remove(previous)
  @add(ended.client_id, ended.possible_sleep())
}

fn Sessions.add(edit self, client_id: ClientId, interrupted_sleep: Seconds? = none) -> SessionId {
  @last_id += 1
  @rows.insert(SessionId(@last_id), Session { client_id, interrupted_sleep })
  SessionId(@last_id)
}

// Only writes the row if it changes, so that a ping doesn't have to wait for the disk.
pub fn Sessions.update<R: Owned>(edit self, id: SessionId, make_edit: fn(edit Session) -> R) -> R {
  before = @get(id)
  var after = copy before
  outcome = make_edit(edit after)
  if after != before { @rows.put(id, after) }
  outcome
}

pub fn Sessions.set_phase(edit self, id: SessionId, phase: Phase) {
  claim @phase_of(id) == phase and @keeps_sleeps_and_absences_except(old self, id)
  claim @moves_nobody(old self) and @keeps_losses(old self)
  claim if (old self).has_noted_sleep(id) and phase.sleep() is none {
    @keeps_possible_sleeps_by_session(old self)
  }

  @update(id, session => { session.phase = phase })
}

pub fn Sessions.begin_connection(
  edit self,
  id: SessionId,
  keep_alive: Seconds,
  is_persistent: Bool,
) {
  claim @keeps_possible_sleeps_by_session(old self) and @has_noted_sleep(id)
  claim @keeps_sleeps_and_absences(old self) and @moves_nobody(old self)
  claim @only_clears_loss_of(old self, id) and not @is_lost(id)

  @update(id, session => {
    session.keep_alive = keep_alive
    session.is_persistent = is_persistent
    session.interrupted_sleep = session.possible_sleep()
    session.departure = none
  })
}

pub fn Sessions.end_connection(edit self, id: SessionId, departure: Departure) {
  @forget_address(id)
  @update(id, session => {
    session.phase = :offline
    session.interrupted_sleep = none
    session.departure = departure
  })
}

// Resumes any sleep that a CONNECT interrupted, unless the device has yet to finish joining.
pub fn Sessions.put_back_to_sleep(edit self, id: SessionId) {
  claim @changes_only_sleep_of(old self, id)
  claim if (old self).may_wake(id) { @sleep_of(id) is not none }
  claim if (old self).find(id) is some(was)
      and was.phase is :active
      and was.interrupted_sleep is some(sleep) {
    @sleep_of(id) == max(sleep, was.keep_alive)
  } else {
    identical(self, old self)
  }

  Session { phase, keep_alive, interrupted_sleep, .. } = @get(id)
  sleep = interrupted_sleep else return
  if phase is not :active { return }

  // The CONNECT may have been meant, so its keep-alive is allowed too.
  @update(id, session => {
    session.phase = :asleep(max(sleep, keep_alive))
    session.interrupted_sleep = none
  })
}

// The device has shown that it meant its CONNECT, so it's held to its keep-alive from now on.
pub fn Sessions.forget_interrupted_sleep(edit self, id: SessionId) {
  claim @changes_only_sleep_of(old self, id)

  if @get(id).interrupted_sleep is none { return }
  @update(id, session => { session.interrupted_sleep = none })
}

pub fn Sessions.remove(edit self, id: SessionId) {
  @rows.remove(id)
  @peers.remove(id)
  @heard.remove(id)
}

// Does nothing if the session has ended.
pub fn Sessions.note_heard(edit self, id: SessionId, now: MonotonicTime) {
  if @rows.has(id) { @heard.put(id, now) }
}

// Records that the device is at this address, and so that no other is. Returns whether that's news.
pub fn Sessions.locate(edit self, id: SessionId, peer: net.Peer) -> Bool {
  claim @keeps_sleeps_and_absences_except(old self, id)
  claim @peer_of(id) == peer and @moves_only(old self, id, peer)
  claim @keeps_possible_sleeps_by_session(old self) and @keeps_losses(old self)
  claim every each: SessionId {
    @phase_of(each) == (old self).phase_of(each)
      and @find(each)?.keep_alive == (old self).find(each)?.keep_alive
      and @client_id_of(each) == (old self).client_id_of(each)
  }

  if @peers.get(id) == peer { return false }
  if @at(peer) != id { @vacate(peer) }
  @update(id, session => { session.address = address_of(peer) })
  @peers.put(id, peer)
  true
}

// Records that whichever device was at this address no longer is.
pub fn Sessions.vacate(edit self, peer: net.Peer) {
  claim @keeps_sleeps_and_absences(old self)
    and @keeps_possible_sleeps_by_session(old self)
    and @keeps_losses(old self)
  claim @moves_nobody(old self)
  claim if (old self).is_valid() {
    every id: SessionId { @peer_of(id) != peer }
  }

  if @at(peer) is some(id) { @forget_address(id) }
}

pub fn Sessions.forget_address(edit self, id: SessionId) {
  @update(id, session => { session.address = none })
  @peers.remove(id)
}

fn address_of(peer: net.Peer) -> Text {
  endpoint = peer.endpoint() else panic("a UDP sender has an address")
  if peer.zone == 0 { "{endpoint}" } else { "{endpoint}%{peer.zone}" }
}
