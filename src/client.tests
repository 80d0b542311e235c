// What a test's client sends to the simulated server, and how it reads the replies.
import json
import net
import server/scenarios { write_bytes }
import ./connections { Table }
import ./counts { Counts }
import ./study { DayEnd, Positions, Sighting }

// Writing requests.

pub const small_release = `"seed":1,"particles_per_bed":20`
pub const example_release = `"seed":1,"particles_per_bed":1000,"credit":99`

// Builds a request from its type, its call and the JSON of its other fields.
pub fn request(type_name: Str, call: Int, fields: Str) -> Text {
  "\{\"type\":\"{type_name}\",\"call\":{call},{fields}}"
}

pub fn credit(call: Int, days: Int) -> Text { request("credit", call, "\"days\":{days}") }

pub fn with_rafts(rafts: [Str], fields: Str = example_release) -> Text {
  request("release", 1, "{fields},\"rafts\":[{rafts.join(",")}]")
}

pub fn catching(name: Str, percent: Int) -> Text {
  "\{\"name\":\"{name}\",\"catch_percent\":{percent}}"
}

pub fn in_wind(drift: Str, fields: Str, type_name: Str = "release") -> Text {
  request(type_name, 1, "{fields},\"wind_drift\":{drift}")
}

// Talking to the server.

// Sends lines on the named connection, which stays open, and returns the lines that come back.
pub fn send(connection: Str, lines: [Str]) -> List<Text> {
  text = lines.map(line => "{line}\n").join("")
  write_bytes(connection, text, 1s).bytes().utf8_lossy().lines().map(line => "{line}")
}

pub fn receive(connection: Str) -> List<Text> { send(connection, []) }

// Reads until the server closes the connection. Unlike `send`, a socket reads only when it's asked.
pub fn read_to_end(socket: net.Conn) -> Text {
  var bytes = List<u8>()
  while socket.next() is some(more) { bytes.extend(more) }
  bytes.utf8_lossy()
}

// Reads lines until a table or the connection's end, and may give a day of credit after each day.
pub fn read_study(socket: net.Conn, gives_credit: Bool) -> List<Text> {
  var lines = List<Text>(), unread = List<u8>()
  while socket.next() is some(more) {
    unread.extend(more)
    while unread.find('\n') is some(end) {
      line = unread[..end].utf8_lossy()
      unread.remove_range(0, end + 1)
      lines.push(line)
      if line.starts_with(`{"type":"table"`) { return lines }
      if gives_credit and line.starts_with(`{"type":"day"`) { socket.add("{credit(1, 1)}\n".bytes) }
    }
  }

  lines
}

// Reading replies.

pub fn goodbye(reason: Str) -> Text { `{"type":"goodbye","reason":"` + reason + `"}` }

pub fn types(lines: [Text]) -> Text {
  lines.map(line => json.parse(line).at("type").text()).join(" ")
}

pub fn for_call(call: Int, lines: [Text]) -> List<Text> {
  lines.filter(line => json.parse(line).at("call").int() == call)
}

// The lines have to be one refusal, and nothing else.
pub fn reason_in(lines: [Text]) -> Text {
  expect types(lines) == "refused"
  json.parse(lines[0]).at("reason").text()
}

pub fn daily_counts(lines: [Text]) -> List<Counts> {
  lines.filter(line => types([line]) == "day").map(line => json.decode<DayEnd>(line).counts)
}

pub fn daily_particles(lines: [Text]) -> List<List<Sighting>> {
  var days = List<List<Sighting>>()
  for line in lines.filter(line => line.starts_with(`{"type":"positions"`)) {
    positions = json.decode<Positions>(line)
    if positions.first == 0 { days.push([]) }
    days[positions.day].extend(positions.particles)
  }

  days
}

pub fn table_of(lines: [Text]) -> Table { json.decode<Table>(lines[lines.size - 1]) }

pub fn links(table: Table) -> List<Text> {
  table.links.map(link => "{link.bed} {link.raft} {link.particles}")
}

pub fn ranking(table: Table) -> List<Text> {
  table.ranking.map(score => "{score.name} {score.particles}")
}

// The ranking, with how many of the larvae that reached each raft it caught.
pub fn catches(table: Table) -> List<Text> {
  table.ranking.map(score => {
    "{score.name} {score.particles}/{score.reached else panic("a layout's rafts have reached")}"
  })
}
