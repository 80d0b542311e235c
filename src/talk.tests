// Tests of how long a connection lasts, on a simulated network and clock.
import json
import server/scenarios { checkpoint, close, send_sigterm, wait, write_bytes }
import ./bay { Survey }
import ./client {
  credit, goodbye, read_study, read_to_end, receive, request, send, small_release, types,
}
import ./main { with_server }
import ./samples { example_file, strait_file }

// Readers that pause, and a full server.

// Serves a bay as main does, but with only this many places.
fn serve_places(bay_file: Str, places: Int) -> u8 {
  bay = Frozen.of(Bay.new(json.decode<Survey>(bay_file)) catch _ { panic("that's a bad bay") })
  _ = listener.serve(
    "127.0.0.1",
    8090,
    listener.Options { ..options, max_connections: places },
    _ => {},
    connection => handle_connection(edit connection, bay),
    send_goodbye,
  )
  0
}

fn main_with_one_place() -> u8 { serve_places(strait_file, 1) }

fn example_with_nine_places() -> u8 { serve_places(example_file, 9) }

// Waits, and then has a newcomer ask for a place. Returns whether it was told that there's none.
fn is_full_after(pause: Duration) -> Bool {
  wait(pause)
  lines = send("newcomer", [`{"type":"describe","call":1}`])
  close("newcomer")
  lines == [goodbye("the server is full")]
}

test "a reader that stops reading for five minutes still gets its table" with scenarios {
  with_server(() => {
    // This is far more than the network holds, so the server has to wait.
    release = request("release", 1, `"seed":1,"particles_per_bed":1000,"credit":99`)
    socket = net.connect("127.0.0.1", 8090)
    socket.add("{release}\n".bytes)
    wait(5m)
    Net.shutdown(socket)
    expect read_to_end(socket).contains(`{"type":"table","call":1,`)
  })
}

// slow/paused_reader.py does this on real sockets, and with a larger study too.
test "readers that pause while the server fills get their whole studies" with scenarios {
  set_time_limit(120s)
  scenarios.run(example_with_nine_places, () => {
    (gives_credit, pause) = each((true, 20s), (false, 400s))
    releases = [1, 30, 60, 100, 150, 200, 300].map(per_bed => {
      request("release", 1, "\"seed\":1,\"particles_per_bed\":{per_bed},\"credit\":99")
    })

    unpaused = releases.map(release => send("alone", [release]))
    sockets = List.filled_by(releases.size, _ => net.connect("127.0.0.1", 8090))
    for at, socket in sockets { socket.add("{releases[at]}\n".bytes) }
    wait(80s)

    newcomers = List.filled_by(41, at => send("new-{at}", [request("release", 1, small_release)]))
    wait(pause)
    for at, socket in sockets { expect read_study(socket, gives_credit) == unpaused[at] }
    expect newcomers.count(lines => lines == [goodbye("the server is full")]) == 40
  })
}

test "a client that has had a study keeps its place in a full server until it closes"
    with scenarios {
  scenarios.run(main_with_one_place, () => {
    _ = send("a", [request("release", 1, small_release)])
    expect is_full_after(5m)

    (ending, reply) = each((credit(1, 100), "table"), (`{"type":"cancel","call":1}`, "canceled"))
    expect types(send("a", [ending])).ends_with(reply)
    expect is_full_after(55s) and is_full_after(1h)
    expect receive("a") == []
    expect types(send("a", [`{"type":"describe","call":1}`])) == "bay"

    close("a")
    wait(1s)
    expect types(send("late", [request("release", 1, small_release)])) == "started"
  })
}

table Pause | time: Duration {
  brief     | 1s
  long      | 61s
  overnight | 12h
}

type Few = Int where 0 <= it <= 3
type Pace = grant(Few) | grant_slowly(Few) | pause(Pause) | read(u16)
type Paces = List<Pace> where it.size <= 8

// From a study that the network holds all of, to one that's several times too large for that.
type Hundreds = Int where 1 <= it <= 8

test "a reader gets its whole study, however it gives credit, reads and pauses in a full server" (
  per_bed: Hundreds,
  paces: Paces,
  last_pause: Pause,
  half_closes_early: Bool,
) with scenarios {
  scenarios.run(main_with_one_place, () => {
    release = request("release", 1, "\"seed\":1,\"particles_per_bed\":{per_bed * 100}")
    whole = send("alone", [release, credit(1, 99)]).join("\n") + "\n"
    close("alone")
    wait(1s)

    socket = net.connect("127.0.0.1", 8090)
    socket.add("{release}\n".bytes)
    var read = List<u8>()
    for pace in paces + [Pace.grant(3), Pace.grant(3)] {
      match pace {
        :grant(days) => socket.add("{credit(1, days)}\n".bytes)
        :grant_slowly(days) => for piece in "{credit(1, days)}\n".bytes.chunks(10) {
          socket.add(piece)
          expect is_full_after(40s)
        }
        :pause(pause) => expect is_full_after(pause.time)
        :read(size) => _ = Net.read_some(socket, edit read, size)
      }
    }

    // One that has closed its sending side loses its place once all of its study has been
    // delivered.
    if half_closes_early { Net.shutdown(socket) }
    expect is_full_after(last_pause.time) or half_closes_early
    Net.shutdown(socket)
    read.extend(read_to_end(socket))
    expect read == whole
  })
}

// When the server closes a connection.

test "an unfinished line times out, even beside a paused study" with scenarios {
  with_server(() => {
    _ = send("a", [request("release", 1, small_release)])
    _ = write_bytes("a", `{"type":"cre`, 1s)
    wait(61s)
    expect receive("a") == [goodbye("the connection was silent for too long")]
  })
}

test "a line that names no call closes the connection" with scenarios {
  with_server(() => {
    line = each("hello", "", `{"type":"describe"}`, `{"type":"describe","call":-1}`)
    reply = write_bytes("a", line + "\n" + `{"type":"describe","call":2}` + "\n", 1s)
    expect reply.bytes() == goodbye("that isn't a request") + "\n"
    expect reply.is_closed()
  })
}

test "the largest call is answered, and a larger one closes the connection" with scenarios {
  with_server(() => {
    [answer] = send("a", [`{"type":"describe","call":9007199254740991}`]) else panic("one reply")
    expect answer.starts_with(`{"type":"bay","call":9007199254740991,`)

    reply = write_bytes("a", `{"type":"describe","call":9007199254740992}` + "\n", 1s)
    expect reply.bytes() == goodbye("that isn't a request") + "\n"
    expect reply.is_closed()
  })
}

test "a last request with no newline gets no reply" with scenarios {
  with_server(() => {
    first = `{"type":"describe","call":1}`
    [answer] = send("a", [first]) else panic("one reply")

    socket = net.connect("127.0.0.1", 8090)
    socket.add((first + "\n" + `{"type":"describe","call":2}`).bytes)
    Net.shutdown(socket)
    expect read_to_end(socket) == "{answer}\n"
  })
}

test "a client is told when its line is too long, or it has been silent" with scenarios {
  with_server(() => {
    expect send("a", [" ".repeat(65_537)]) == [goodbye("that line is too long")]

    expect receive("b") == []
    expect types(send("c", [`{"type":"describe","call":1}`])) == "bay"
    wait(61s)
    expect receive("c") == [goodbye("the connection was silent for too long")]
    expect receive("b") == [goodbye("the connection was silent for too long")]
  })
}

test "a shutdown doesn't wait for an idle client, or for a paused study" with scenarios {
  with_server(() => {
    expect send("a", [`{"type":"describe","call":1}`]).size == 1
    expect types(send("b", [request("release", 1, small_release)])) == "started"
    since = checkpoint()
    send_sigterm()
    expect since.exit_codes() == [0]
    expect checkpoint().at - since.at < 1000
    expect receive("a") == [goodbye("the server is shutting down")]
    expect receive("b") == [goodbye("the server is shutting down")]
  })
}
