// broker --listen HOST:PORT [--data DIR] [--predefined FILE] [--admin HOST:PORT]
//
// An MQTT-SN broker over UDP.
import cli
import error
import io
import net
import serving
import system
import tasks
import server/rules
import server/saved_state
import ./admin
import ./packets { TopicNumber }
import ./predefined
import ./server
import ./state { database }
import ./topics { Topic }

// One subscription can queue every retained message, which may be more than the default allows.
const store_options = saved_state.Options { max_change_bytes: 128 << 20 }

data Options is cli.Cli {
  listen: net.Address,    // where devices send their datagrams
  data: cli.File?,        // the folder that holds the sessions (data by default)
  predefined: cli.File?,  // the topic numbers that devices know beforehand
  admin: net.Address?,    // where to take commands over TCP, from anyone who can reach it
}

fn read_predefined(file: cli.File?) -> Map<TopicNumber, Topic> {
  path = file?.path() else return Map()
  predefined.parse(io.read(path)) catch e { fail cli.invalid("broker", "--predefined: {e}") }
}

fn serve_until_stopped(address: net.Address, admin_address: net.Address?) {
  admin_socket = if admin_address is some(at) { net.listen(at.host, at.port) } else { none }
  was_told_to_stop = tasks.cancel_when(
    () => {
      socket = net.listen_udp(address.host, address.port)
      Console.line("listening on {address}")
      server.serve(socket)
      tasks.is_canceled()
    },
    () => if admin_socket is some(socket) {
      admin.serve(socket)
    } else {
      _ = Signal.wait_for_term()
    },
  )
  if not was_told_to_stop { fail error.other("the socket failed") }
}

// The exit code is 2 for a bad setting, 3 if the data is in use, 4 if it's damaged, and 1 for any
// other failure.
fn main() {
  system.private_file_modes()  // so that this machine's other users can't read what it saves
  options = cli.read<Options>("broker")
  data: Path = options.data?.path() else "data"
  topics_by_number = read_predefined(options.predefined)
  _serving = serving.begin()
  with saved_state.Store = database.open_in(data, store_options) {
    database.upkeep().run(() => {
      database.change(
        rules.no_caller(),
        (state, _) => state.numbering.set_predefined(topics_by_number),
      )
      serve_until_stopped(options.listen, options.admin)
    })
  }
}
