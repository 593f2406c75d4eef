// The admin port, which answers commands over TCP while the server's loop runs beside it.
import cores
import net
import runtime
import tasks
import server/listener { Connection, EndReason }
import server/rules
import server/saved_state
import server/slots
import ./commands
import ./connections
import ./roll_call
import ./state { State, database }

const max_line_size = 1_024
const ok = "ok\n"
const bad_command = "error bad command\n"
const unknown_device = "error unknown device\n"
const not_saved = "error not saved\n"

// One that floods holds its input, up to 64 KB of unsent answers, and the next short answer.
const max_connection_size = 160 << 10
const max_short_answer = 16 << 10
const assumed_memory = 1 << 30  // if the runtime doesn't know how much there is
const needs_room = tasks.Notify.new()

// Silence doesn't close a connection. HTTP is left to `talk`, which answers before it hangs up.
const options = listener.Options {
  idle_timeout: forever,
  write_timeout: forever,
  evict_when_full: :never,
  http: true,
  queues_new_callers: false,  // Or those that flood could keep a newcomer waiting.
  files_per_connection: 0,

  // The listener lets connections have half of the memory, so this holds them to an eighth.
  memory_per_connection: 4 * max_connection_size,
}

// Returns when it's canceled, or soon after SIGTERM.
pub fn serve(socket: net.Conn) {
  listener.serve_on(
    socket,
    options,
    () => Net.accept(socket),
    connection => talk(edit connection),
    // A gentle close takes time, in which a flood's connections would back up ahead of a newcomer.
    (refused, reason) => if reason is :full { net.reset(refused) },
  )
}

fn talk(edit connection: Connection) fails EndReason {
  // **No commands from a browser.** Each line is checked, and none is answered after an HTTP one.
  claim before answer(line) {
    commands.is_http_request(line) returned false and not commands.is_http_request returned true
  }

  loop {
    connection.mark_idle()
    line = connection.read_line(max_line_size) catch :too_long {
      return connection.send(bad_command)
    }

    // A web page can have a browser post commands, in the lines that follow this one.
    if commands.is_http_request(line) { return connection.send(bad_command) }
    send(edit connection, answer(line))
  }
}

fn answer(line: [u8]) -> Text fails EndReason {
  // **Looking changes nothing.** Only a `retire` makes a change.
  claim before saved_state.Database.change(_, _, _) { commands.parse returned some(:retire(_)) }

  match commands.parse(line) else return bad_command {
    :list(wanted) => in_turn("list", () => look((state, now) => roll_call.list(state, wanted, now)))
    :show(id) => in_turn("show", () => look((state, now) => roll_call.show(state, id, now)))
    :retire(id) => in_turn("retire", () => retire(id))
  }
}

// Commands of one kind take turns. So a flood of long lists doesn't hold up a `show` or keep many
// snapshots, and the server's changes never wait behind more than one `retire`.
fn in_turn(kind: Str, run: fn() -> Text fails EndReason) -> Text fails EndReason {
  slots.run_when_free(kind, () => 1, forever, run) else fail :aborted
}

// Answers from one snapshot, in slices of time that let the server's loop go on.
fn look(describe: pure fn(State, MonotonicTime) -> Text?) -> Text fails EndReason {
  (state, now) = (database.state(), Clock.monotonic())
  cores.compute(() => (describe(state, now) else return unknown_device) + ok) else fail :aborted
}

// The change is isolated, so that there's still an answer if it runs out of memory.
fn retire(client_id: Str) -> Text {
  now = Clock.now()
  is_known = tasks.isolated(() => {
    database.change(rules.no_caller(), (state, _) => connections.retire(edit state, client_id, now))
  }) catch e {
    Log.line("couldn't retire {client_id}: {e}")
    return not_saved
  }

  if is_known { ok } else { unknown_device }
}

// Long answers that aren't being read mustn't take the memory that the devices need. So they share
// a 16th of it, and if there's no room for this one, connections that hold earlier ones are ended.
fn send(edit connection: Connection, text: Str) fails EndReason {
  if text.size <= max_short_answer { return connection.send(text) }

  room = (runtime.read(:memory_limit) else assumed_memory) / 16
  while not tasks.is_canceled() {
    sent = slots.run_when_free_by_size("unread", text.size, room, 10ms, () => {
      tasks.cancel_on_wake(needs_room, () => connection.send(text))
    })

    if sent is not none { return }
    needs_room.wake_one()
  }

  fail :aborted
}
