// Handles one connection. It reads requests and does its studies' work by turns, so that neither
// waits long for the other.
import net
import tasks
import server/listener { Connection }
import ./bay { Bay }
import ./protocol { Goodbye, Reply }
import ./requests
import ./session { Session }

const max_line_size = 64 << 10
const max_silence = 60s
const delivery_check_interval = 100ms

// No other task ever has news for a connection, but a read that mustn't wait has to name a Notify.
const never_woken = tasks.Notify.new()

pub const options: listener.Options = listener.Options {
  // This is for silence between lines, and only until a client's first study. Then
  // `keep_place_for_good` lifts it.
  idle_timeout: max_silence,

  read_timeout: max_silence,  // This is for silence partway through a line, and always holds.
  write_timeout: forever,     // Credit can't be taken back, so a client may pause by not reading.
  shutdown_timeout: 4s,

  // Studies keep a core busy for minutes, so a new client takes turns with them and doesn't wait
  // for a lull.
  queues_new_callers: false,

  // The listener admits only as many connections as could each hold a full quota of particles and
  // the longest table, so one client's studies aren't ended to make room for another's. Layouts
  // that fill their lines can add about 25 MB, which fits in the half of memory that it keeps
  // spare.
  memory_per_connection: 64 << 20,
  limits: tasks.Limits { cpu: :per_slice(10s), memory: 256 << 20 },
}

pub fn handle_connection(edit connection: Connection, bay: Frozen<Bay>) {
  // Only a request gives credit, opens a call or cancels one, and only `work` takes a turn.
  claim never uses Session.grant except [requests.answer]
  claim never uses Session.open except [requests.answer]
  claim never uses Session.cancel except [requests.answer]
  claim never uses requests.answer except [reply_to]
  claim never uses Session.take_turn except [work]

  // What's answered is the line that was just read, and it's answered once.
  claim before reply_to(_, bytes) {
    (last next_line returned some(line) and line == bytes)
      and reply_to.calls.size < next_line.calls.size
  }

  // Nothing is sent but the latest request's reply, or the latest turn's update.
  claim before Connection.send(_, bytes) {
    (last reply_to returned some(reply) and bytes == reply.line().bytes)
      or (last Session.take_turn returned some((call, update))
        and bytes == Reply.of_update(call, update).line().bytes)
  }

  var session = Session.new(bay)
  loop {
    connection.mark_idle()  // Between messages, a shutdown doesn't wait for the connection.
    if not session.calls.is_empty() { keep_place_for_good(edit connection) }

    line = next_line(edit connection, session) catch :closed { break }
    if line is some(bytes) {
      reply = reply_to(edit session, bytes)
      if reply is some(message) { connection.send(message.line()) }
      if reply is some(:goodbye(_)) { return }
    }

    work(edit connection, edit session)
  }

  // A client that has closed only its sending side still gets all that it gave credit for.
  while session.has_work() { work(edit connection, edit session) }
  wait_for_delivery(edit connection)
}

// Once it has started a study, a client is never closed for silence between lines, or to make room
// for a newcomer. That lasts even after the table is sent, since it may not have read that far. TCP
// keepalive drops one that has died.
fn keep_place_for_good(edit connection: Connection) {
  connection.idle_timeout = forever
  connection.evict_when_full = :never
}

// The system keeps what a closed socket hasn't delivered for only a few minutes, and a client may
// pause for longer.
fn wait_for_delivery(edit connection: Connection) {
  connection.flush()
  while Net.unacked_bytes(connection.socket) > 0 and Net.peek(connection.socket) is not :broken {
    if tasks.sleep(delivery_check_interval) is not :woke { return }
  }
}

// Returns none, without waiting, if there's work to do and no line has arrived.
fn next_line(edit connection: Connection, session: Session) -> List<u8>? {
  if session.has_work() {
    return connection.read_line_or(max_line_size, never_woken, () => true)
  }

  connection.read_line(max_line_size)
}

fn reply_to(edit session: Session, line: [u8]) -> Reply? {
  // A line is answered once, as the request that it holds, and a bad one has no effect.
  claim before requests.answer(_, request) {
    protocol.parse_request(line) returns parsed and parsed == request
  }

  claim requests.answer.calls.size <= 1
  claim if protocol.parse_request(line) succeeds {
    last requests.answer returned reply and reply == result
  } else {
    identical(session, old session)
  }

  request = protocol.parse_request(line) catch e {
    return match e {
      :bad_request(refusal) => Reply.refused(refusal)
      :not_a_request => Reply.goodbye(Goodbye { reason: "that isn't a request" })
    }
  }

  requests.answer(edit session, request)
}

// Does one piece of work, if there is any, and then lets other connections run.
fn work(edit connection: Connection, edit session: Session) {
  // It takes one turn, whose update is sent once, under its own call's number.
  claim Session.take_turn.calls.size == 1
  claim before Connection.send(_, bytes) {
    last Session.take_turn returned some((call, update))
      and bytes == Reply.of_update(call, update).line().bytes
  }

  claim if succeeds {
    Connection.send.calls.size == if Session.take_turn returned some(_) { 1 } else { 0 }
  }

  (call, update) = session.take_turn() else return
  connection.send(Reply.of_update(call, update).line())
  connection.flush()
  connection.mark_idle()
  if listener.is_draining() { fail listener.EndReason.draining }
  if not tasks.yield_now() { fail listener.EndReason.aborted }
}

// The listener calls this whenever a connection ends, unless handle_connection returned normally.
pub fn send_goodbye(socket: net.Conn, why: listener.EndReason) {
  reason = match why {
    :full => "the server is full"
    :draining => "the server is shutting down"
    :idle => "the connection was silent for too long"
    :too_long => "that line is too long"
    :stopped(_) | :closed | :aborted => return
  }

  _ = Net.write(socket, Reply.goodbye(Goodbye { reason }).line())
}
