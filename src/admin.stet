// The admin port, which answers commands over TCP while the server's loop runs beside it.
import cores
import net
import server/listener { Connection, EndReason }
import ./commands
import ./roll_call
import ./state { database }

const max_line_size = 1_024
const bad_command = "error bad command\n"
const unknown_device = "error unknown device\n"

// Only a line that's too long closes a connection.
const options = listener.Options {
  idle_timeout: forever,
  write_timeout: forever,
  evict_when_full: :never,
  http: true,
  files_per_connection: 0,
}

// Returns when it's canceled, or soon after SIGTERM.
pub fn serve(socket: net.Conn) {
  listener.serve_on(
    socket,
    options,
    () => Net.accept(socket),
    connection => talk(edit connection),
    (_, _) => {},
  )
}

fn talk(edit connection: Connection) fails EndReason {
  loop {
    connection.mark_idle()
    line = connection.read_line(max_line_size) catch :too_long {
      return connection.send(bad_command)
    }

    connection.send(answer(line))
  }
}

fn answer(line: [u8]) -> Text fails EndReason {
  command = commands.parse(line) else return bad_command
  (state, now) = (database.state(), Clock.monotonic())
  cores.compute(() => match command {
    :list(wanted) => roll_call.list(state, wanted, now) + "ok\n"
    :show(client_id) => (roll_call.show(state, client_id, now) else return unknown_device) + "ok\n"
  }) else fail :aborted
}
