// The messages. Each is one line of JSON, whose "type" says which it is.
import format { Flat }
import json { Json }
import ./bay { SettlingAges, max_days }
import ./connections { Table }
import ./layout { Entry }
import ./session { CallId }
import ./stream { Credit }
import ./study { Day, DayEnd, ParticleCount, Positions, Update }
import ./wind { Wind }

pub type Request = describe(Call) | release(Release) | trace(Trace) | credit(Grant) | cancel(Call)
pub Request is Json { tag = :member("type") }

pub data Call is Json { call: CallId }

// How long after the tide's first frame a study starts. The limit is over a thousand years.
pub type StartMinute = Int where 0 <= it <= 1_000_000_000

// Without `beds`, every bed spawns. Without `rafts`, the study has the bay's.
pub data Release {
  call: CallId,
  seed: Int,
  beds: List<Text>? = none,
  rafts: List<Entry>? = none,
  particles_per_bed: ParticleCount,
  wind_drift: Wind? = none,
  start_minute: StartMinute = 0,
  days: Day = max_days,
  credit: Credit = 0,
}

// `start_minute` is when the larvae reach the raft, and time runs back from there. `wind_drift` is
// the wind that blew while they drifted.
pub data Trace {
  call: CallId,
  seed: Int,
  raft: Text,
  particles: ParticleCount,
  wind_drift: Wind? = none,
  start_minute: StartMinute = 0,
  days: Day = max_days,
  credit: Credit = 0,
}

pub data Grant { call: CallId, days: Credit }

pub type Reply =
  | bay(Description)
  | started(Started)
  | positions(ForCall<Positions>)
  | day(ForCall<DayEnd>)
  | table(ForCall<Table>)
  | canceled(Call)
  | refused(Refusal)
  | goodbye(Goodbye)

pub Reply is Json { tag = :member("type") }

pub data ForCall<T> { call: CallId, body: Flat<T> }

pub data Description {
  call: CallId,
  cell_meters: Int,
  width_meters: Int,
  height_meters: Int,
  settling_age_hours: SettlingAges,
  beds: List<Text>,
  rafts: List<Text>,
}

// The particles are numbered from 0, and each source has an equal run of them, in this order.
pub data Started { call: CallId, sources: List<Text>, particles: Int }

// A request that's refused has no effect.
pub data Refusal { call: CallId, reason: Text }

// The last message before the server closes a connection.
pub data Goodbye { reason: Text }

// A line that's meant for a call is only refused when it's wrong, so that a slip in one call
// doesn't end the others. Any other line may be from a client that speaks something else.
pub type BadLine = bad_request(Refusal) | not_a_request

pub fn parse_request(line: [u8]) -> Request fails BadLine {
  Call { call } = json.decode<Call>(line) catch _ { fail BadLine.not_a_request }
  json.decode_strict<Request>(line) catch e {
    fail BadLine.bad_request(Refusal { call, reason: e.public_message() })
  }
}

pub fn Reply.of_update(call: CallId, take update: Update) -> Reply {
  claim match update {
    :positions(body) => result is :positions(sent) and sent.call == call and sent.body.value == body
    :day(body) => result is :day(sent) and sent.call == call and sent.body.value == body
    :table(body) => result is :table(sent) and sent.call == call and sent.body.value == body
  }

  match take update {
    :positions(positions) => :positions(ForCall { call, body: Flat(positions) })
    :day(end) => :day(ForCall { call, body: Flat(end) })
    :table(table) => :table(ForCall { call, body: Flat(table) })
  }
}

pub fn Reply.line(self) -> Text { json.encode(self) + "\n" }
