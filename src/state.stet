// All that the broker saves.
import server/saved_state
import server/store
import ./former { FormerDevices }
import ./messages { Message }
import ./numbering { Numbering }
import ./outboxes { Outboxes }
import ./packets { TopicNumber }
import ./retained { Retained }
import ./sessions { Departure, SessionId, Sessions }
import ./subscriptions { Subscriptions }

pub type State {
  pub sessions: Sessions = Sessions(),
  pub numbering: Numbering = Numbering(),
  pub subscriptions: Subscriptions = Subscriptions(),
  pub outboxes: Outboxes = Outboxes(),
  pub retained: Retained = Retained(),
  pub wills: store.Table<SessionId, Message> = store.Table(),
  pub former: FormerDevices = FormerDevices(),
}

pub State is store.Tables

pub State is saved_state.Stored {
  // This runs after every change, and nothing is saved or sent if the rule is broken.
  fn rules(before: State, after: State, edit tx: saved_state.Tx) {
    is_kept =
      after.numbering.has_kept_topics(before.numbering, id => after.sessions.find(id) is none)
    tx.guard_rule("a number keeps its topic until its session ends", is_kept)
    proved require if before.numbering.is_valid() { after.numbering.is_valid() }
  }
}

// What the claims take for granted. A new State has it, and `broker.handle` keeps it.
pub spec fn State.is_valid(self) -> Bool { @numbering.is_valid() and @sessions.is_valid() }

pub proof fn new_state_is_valid() { claim State {}.is_valid() }

// The session has the same messages, subscriptions, numbers, will and address as it had.
pub spec fn State.keeps_session(self, before: State, id: SessionId) -> Bool {
  @sessions.find(id) == before.sessions.find(id)
    and @sessions.peer_of(id) == before.sessions.peer_of(id)
    and @wills.row(id) == before.wills.row(id)
    and @outboxes.flight(id) == before.outboxes.flight(id)
    and (every at: Int { @outboxes.held_at(id, at) == before.outboxes.held_at(id, at) })
    and (every filter: Text {
      @subscriptions.qos_of(id, filter) == before.subscriptions.qos_of(id, filter)
    })
    and every number: TopicNumber {
      @numbering.topic_at(id, number) == before.numbering.topic_at(id, number)
        and @numbering.knows(id, number) == before.numbering.knows(id, number)
    }
}

// Passing messages on changes no sleep or loss, and brings no device back or to a new address. Each
// number keeps its topic, and none becomes known. The functions that send claim this because nearly
// every event ends in one of them, and the claims on `broker.handle` have to hold afterwards.
pub spec fn State.only_delivers(self, before: State) -> Bool {
  @sessions.keeps_sleeps_and_absences(before.sessions)
    and @sessions.keeps_possible_sleeps_by_session(before.sessions)
    and @sessions.keeps_losses(before.sessions)
    and @sessions.moves_nobody(before.sessions)
    and @numbering.keeps_topics(before.numbering)
    and @numbering.learns_nothing(before.numbering)
}

// The device is collecting all that it's held, or else it's asleep and is held nothing.
pub spec fn State.is_collecting_or_done(self, id: SessionId) -> Bool {
  if @outboxes.flight(id) is not none {
    @sessions.phase_of(id) is some(:collecting(_, last_due)) and last_due == @outboxes.pushed
  } else {
    @sessions.sleep_of(id) is not none and every at: Int {
      if at <= @outboxes.pushed { @outboxes.held_at(id, at) is none }
    }
  }
}

// Nothing is left of the session.
pub spec fn State.has_freed(self, id: SessionId) -> Bool {
  @sessions.find(id) is none
    and @wills.row(id) is none
    and @outboxes.flight(id) is none
    and (every at: Int { @outboxes.held_at(id, at) is none })
    and (every filter: Text { @subscriptions.qos_of(id, filter) is none })
    and every number: TopicNumber { @numbering.topic_at(id, number) is none }
}

pub const database = saved_state.Database<State>.new()

pub fn State.end_session(edit self, id: SessionId) {
  @sessions.remove(id)
  @numbering.remove_session(id)
  @outboxes.remove_session(id)
  @subscriptions.remove_session(id)
  @wills.remove(id)
}

// Ends the session, but keeps what the roll call and the device's next session need.
pub fn State.end_and_remember(edit self, id: SessionId, departure: Departure) {
  claim @has_freed(id)
  claim every other: SessionId { other == id or @keeps_session(old self, other) }
  claim (old @sessions).client_id_of(id) is some(name)
    and @former.reason_of(name) == departure.reason
    and @former.adds_only(old @former, name)
  claim @sessions.moves_nobody(old @sessions) and @numbering.learns_nothing(old @numbering)

  @former.remember(@sessions.get(id).client_id, departure, @numbering.last_number(id))
  @end_session(id)
}
