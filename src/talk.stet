// Handles one connection: it reads each request, and sends the replies.
import net
import tasks
import server/listener
import ./bay { Bay }
import ./protocol { Goodbye, Reply }

const max_line_size = 64 << 10

pub const options: listener.Options = listener.Options {
  shutdown_timeout: 4s,
  limits: tasks.Limits { cpu: :per_slice(10s), memory: 4 << 20 },
}

pub fn handle_connection(edit connection: listener.Connection, bay: Frozen<Bay>) {
  loop {
    connection.mark_idle()  // A shutdown doesn't wait for a connection that is between requests.
    line = connection.read_line(max_line_size)
    request = protocol.parse_request(line) catch e {
      :bad_request(refusal) = e else return connection.send(goodbye("that isn't a request"))
      connection.send(Reply.refused(refusal).line())
      continue
    }

    match request {
      :describe(asked) => connection.send(protocol.describe(asked.call, bay.value).line())
    }
  }
}

fn goodbye(reason: Str) -> Text { Reply.goodbye(Goodbye { reason }).line() }

// The listener calls this whenever a connection ends, unless handle_connection returned normally.
pub fn send_goodbye(socket: net.Conn, why: listener.EndReason) {
  reason = match why {
    :full => "the server is full"
    :draining => "the server is shutting down"
    :idle => "the connection was silent for too long"
    :too_long => "that line is too long"
    :stopped(_) | :closed | :aborted => return
  }

  _ = Net.write(socket, goodbye(reason))
}
