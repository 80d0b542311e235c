// Checks the built server for what a simulation can't show: real sockets, several cores, and work
// that takes time. It runs in an empty folder, with the program's path in PROGRAM and a free port
// in PORT.
import exec
import io
import json
import net
import settings
import tasks

const strait: Str = embed "../src/strait.json"

// These add up to a connection's limit of 200,000 particles.
const max_calls = 64
const particles_per_call = 3125

fn main() {
  (server, port) = start_server(strait, settings.port("PORT") else panic("PORT isn't set"))
  check_largest_study(port)
  check_many_clients(port)
  check_cancel(port)
  check_half_close(port)

  var busy = Client.new(port)
  busy.send(release(1, 50_000))
  _ = busy.read_through("day")
  stop_server(server)

  check_busy_core()
  check_largest_layouts()
  check_many_winds()
}

// Returns the server and the port that it's listening on.
fn start_server(bay_file: Str, port: net.Port) -> (exec.Child, net.Port) {
  program = Env.get("PROGRAM") else panic("PROGRAM isn't set")
  io.save("bay.json", bay_file)
  command = exec.any_program(program, ["--listen", "127.0.0.1:{port}", "--bay", "bay.json"])
  :started(server) = exec.start(command, exec.Start { output: :pipe, error: :inherit })
    else panic("the server didn't start")
  line = Exec.stream(server, :output)?.next() else panic("the server didn't start")
  chosen = line.trim().cut_last(':').1?.to_int() else panic("the server didn't name its port")
  (server, net.Port(chosen))
}

fn stop_server(take server: exec.Child) {
  if exec.stop(server, :term, 10s) is not :exited(0) { panic("the server didn't stop cleanly") }
}

// However many studies are running, a new client's starts at once.
fn check_busy_core() {
  // With steps of one second, a study works for minutes and sends too little to need a reader. With
  // port 0, they all share one core.
  (server, port) = start_server(strait.replace("21600", "1"), 0)
  var clients = List<Client>()
  for running in 0..32 {
    var client = Client.new(port)
    client.send(release(1, 500))
    _ = tasks.limit_waits(3s, () => client.read_through("started")) catch _ {
      panic("a new client was held up by {running} studies")
    }

    clients.push(client)
  }

  stop_server(server)
}

// Each call has a layout that fills its line, in a bay whose one raft covers half of its cells.
fn check_largest_layouts() {
  watchers = List.filled_by(99, id => {
    at = List.filled_by(70, column => "[{column},{id}]").join(",")
    "\{\"name\":\"{id}\",\"at\":[{at}],\"catch_percent\":0}"
  })

  rafts = "\"rafts\":[\{\"name\":\"Vast\"},{watchers.join(",")}]"
  for table in fill_a_connection(_ => rafts) {
    scores = table.at("ranking").items().list()
    reached = scores.map(score => score.at("reached").int())
    if scores.size != 100 or reached.sum() < particles_per_call { panic("wrong ranking") }
  }
}

// Each call has its own wind. These cut the step from ten minutes to a second, and blow every larva
// out to sea.
fn check_many_winds() {
  for table in fill_a_connection(call => "\"wind_drift\":\{\"east\":{call - 500}}") {
    if table.at("counts").at("at_sea").int() != particles_per_call { panic("wrong counts") }
  }
}

// Uses all of a connection's calls and particles at once, in a bay of a million cells, and returns
// the tables. `field_for` gives the JSON of one more field for each call's release.
fn fill_a_connection(field_for: fn(Int) -> Text) -> List<json.Doc> {
  (server, port) = start_server(large_bay(), 0)
  var client = Client.new(port)
  for call in 0..max_calls {
    fields = "\"seed\":1,\"particles_per_bed\":{particles_per_call},{field_for(call)}"
    client.send("\{\"type\":\"release\",\"call\":{call},{fields}}")
    reply = client.read_line()
    if not is_of_type(reply, "started") { panic("a release was refused: {reply}") }
  }

  for call in 0..max_calls {
    client.send("\{\"type\":\"credit\",\"call\":{call},\"days\":9}")
  }

  tables = List.filled_by(max_calls, _ => client.next_table())
  stop_server(server)
  tables
}

// Still water, in which larvae mix for a day.
fn large_bay() -> Text {
  coast = List.filled(1000, json.quote(".".repeat(1000))).join(",")
  still = json.encode(List.filled(1000, List.filled(1000, 0)))
  east_half = json.encode(List.filled_by(500_000, at => (500 + at / 1000, at % 1000)))
  """
    \{"cell_meters":1,"coast":[{coast}],"settling_age_hours":\{"from":0,"until":24},
    "tide":\{"frame_seconds":600,"mixing_m2_per_s":0.00006,"frames":[\{"east":{still},"north":{still}}]},
    "beds":[\{"name":"Bed","at":[[35,50]]}],"rafts":[\{"name":"Vast","at":{east_half}}]}
    """
}

// A small study that starts beside the largest one doesn't wait for it.
fn check_largest_study(port: net.Port) {
  var client = Client.new(port)
  client.send(release(1, 50_000))
  _ = client.read_through("day")
  client.send(release(2, 10))
  if client.next_table().at("call").int() != 2 { panic("the small study was held up") }

  table = client.next_table()
  fates = ["drifting", "settled", "expired", "at_sea"]
  if fates.map(fate => table.at("counts").at(fate).int()).sum() != 100_000 { panic("wrong counts") }
}

fn check_many_clients(port: net.Port) {
  var first = Client.new(port)
  first.send(release(1, 500))
  alone = first.read_through("table")

  var clients = List.filled_by(20, _ => Client.new(port))
  for edit client in clients { client.send(release(1, 500)) }
  for edit client in clients {
    if client.read_through("table") != alone { panic("a study came out differently") }
  }
}

// The server still reads requests while a study has work to do.
fn check_cancel(port: net.Port) {
  var client = Client.new(port)
  client.send(release(1, 50_000))
  _ = client.read_through("day")
  client.send(`{"type":"cancel","call":1}`)
  if client.read_through("canceled").any(line => is_of_type(line, "table")) {
    panic("the cancel was held up")
  }
}

// A client may send all of its requests, close its sending side, and then read.
fn check_half_close(port: net.Port) {
  var client = Client.new(port)
  for call in 0..3 { client.send(release(call, 1000)) }
  Net.shutdown(client.socket)
  for _ in 0..3 { _ = client.next_table() }
  if client.socket.next() is not none { panic("the server didn't close the connection") }
}

fn release(call: Int, per_bed: Int) -> Text {
  `{"type":"release","seed":1,"credit":9,"call":` + "{call},\"particles_per_bed\":{per_bed}}"
}

fn is_of_type(line: Str, type_name: Str) -> Bool { line.starts_with("\{\"type\":\"{type_name}\"") }

type Client { socket: net.Conn, unread: List<u8> = [] }

fn Client.new(port: net.Port) -> Client { Client { socket: net.connect("127.0.0.1", port) } }

fn Client.send(edit self, line: Str) { @socket.add("{line}\n".bytes) }

fn Client.read_line(edit self) -> Text {
  loop {
    if @unread.find('\n') is some(end) {
      line = @unread[..end].utf8_lossy()
      @unread.remove_range(0, end + 1)
      return line
    }

    @unread.extend(@socket.next() else panic("the server closed the connection"))
  }
}

// Returns the lines up to and including the next one of this type.
fn Client.read_through(edit self, type_name: Str) -> List<Text> {
  var lines = List<Text>()
  loop {
    lines.push(@read_line())
    if is_of_type(lines[lines.size - 1], type_name) { return lines }
  }
}

fn Client.next_table(edit self) -> json.Doc {
  lines = @read_through("table")
  json.parse(lines[lines.size - 1])
}
