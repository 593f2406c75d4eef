// All that the broker saves.
import server/saved_state
import server/store
import ./messages { Message }
import ./numbering { Numbering }
import ./outboxes { Outboxes }
import ./retained { Retained }
import ./sessions { SessionId, Sessions }
import ./subscriptions { Subscriptions }

pub type State {
  pub sessions: Sessions = Sessions(),
  pub numbering: Numbering = Numbering(),
  pub subscriptions: Subscriptions = Subscriptions(),
  pub outboxes: Outboxes = Outboxes(),
  pub retained: Retained = Retained(),
  pub wills: store.Table<SessionId, Message> = store.Table(),
}

pub State is store.Tables

pub State is saved_state.Stored {
  fn rules(_before: State, _after: State, edit _tx: saved_state.Tx) {}
}

pub const database = saved_state.Database<State>.new()

pub fn State.end_session(edit self, id: SessionId) {
  @sessions.remove(id)
  @numbering.remove_session(id)
  @outboxes.remove_session(id)
  @subscriptions.remove_session(id)
  @wills.remove(id)
}
