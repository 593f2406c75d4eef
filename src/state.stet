// All that the broker saves.
import server/saved_state
import server/store
import ./former { FormerDevices }
import ./messages { Message }
import ./numbering { Numbering }
import ./outboxes { Outboxes }
import ./retained { Retained }
import ./sessions { Departure, SessionId, Sessions }
import ./subscriptions { Subscriptions }

pub type State {
  pub sessions: Sessions = Sessions(),
  pub numbering: Numbering = Numbering(),
  pub subscriptions: Subscriptions = Subscriptions(),
  pub outboxes: Outboxes = Outboxes(),
  pub retained: Retained = Retained(),
  pub wills: store.Table<SessionId, Message> = store.Table(),
  pub former: FormerDevices = FormerDevices(),
}

pub State is store.Tables

pub State is saved_state.Stored {
  // This runs after every change, and nothing is saved or sent if the rule is broken.
  fn rules(before: State, after: State, edit tx: saved_state.Tx) {
    is_kept =
      after.numbering.has_kept_topics(before.numbering, id => after.sessions.find(id) is none)
    tx.guard_rule("a number keeps its topic until its session ends", is_kept)
    proved require if before.numbering.is_valid() { after.numbering.is_valid() }
  }
}

// What the claims take for granted. A new State has it, and `broker.handle` keeps it.
pub spec fn State.is_valid(self) -> Bool { @numbering.is_valid() and @sessions.is_valid() }

pub proof fn new_state_is_valid() { claim State {}.is_valid() }

pub const database = saved_state.Database<State>.new()

pub fn State.end_session(edit self, id: SessionId) {
  @sessions.remove(id)
  @numbering.remove_session(id)
  @outboxes.remove_session(id)
  @subscriptions.remove_session(id)
  @wills.remove(id)
}

// Ends the session, but keeps what the roll call and the device's next session need.
pub fn State.end_and_remember(edit self, id: SessionId, departure: Departure) {
  @former.remember(@sessions.get(id).client_id, departure, @numbering.last_number(id))
  @end_session(id)
}
