// The messages. Each is one line of JSON, whose "type" says which it is.
import json { Json }
import ./bay { Bay, SettlingAges }
import ./session { CallId }

pub data Call is Json { call: CallId }

pub type Request = describe(Call)
pub Request is Json { tag = :member("type") }

pub type Reply = bay(Description) | refused(Refusal) | goodbye(Goodbye)
pub Reply is Json { tag = :member("type") }

pub data Description {
  call: CallId,
  cell_meters: Int,
  width_meters: Int,
  height_meters: Int,
  settling_age_hours: SettlingAges,
  beds: List<Text>,
  rafts: List<Text>,
}

// A request that's refused has no effect.
pub data Refusal { call: CallId, reason: Text }

// The last message before the server closes a connection.
pub data Goodbye { reason: Text }

// A line that's meant for a call is only refused when it's wrong, so that a slip in one call
// doesn't end the others. Any other line may be from a client that speaks something else.
pub type BadLine = bad_request(Refusal) | not_a_request

pub fn parse_request(line: [u8]) -> Request fails BadLine {
  Call { call } = json.decode<Call>(line) catch _ { fail BadLine.not_a_request }
  json.decode_strict<Request>(line) catch e {
    fail BadLine.bad_request(Refusal { call, reason: e.public_message() })
  }
}

pub fn Reply.line(self) -> Text { json.encode(self) + "\n" }

pub fn describe(call: CallId, bay: Bay) -> Reply {
  chart = bay.chart
  :bay(Description {
    call,
    cell_meters: chart.cell_meters,
    width_meters: chart.columns * chart.cell_meters,
    height_meters: chart.rows * chart.cell_meters,
    settling_age_hours: bay.settling_ages,
    beds: bay.beds.names(),
    rafts: bay.rafts.names(),
  })
}
