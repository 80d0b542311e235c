// These tests run the real main on a simulated network and clock. Those of layouts, winds and
// connections are beside `layout`, `wind` and `talk`.
import json
import tasks
import server/scenarios { run_command, wait }
import ./client {
  credit, daily_particles, for_call, reason_in, receive, request, send, small_release, types,
}
import ./course { Course }
import ./random_bays { random_survey }
import ./samples { site_at, strait_file, turning_strait_file }
import ./sites { SiteId, SiteSurvey }
import ./study { Plan, Study, Update }
import ./wind { Wind, calm }

pub fn with_server(bay_file: Str = strait_file, scenario: fn()) {
  scenarios.run(
    main,
    settings: ["--listen", "127.0.0.1:8090", "--bay", "bay.json"],
    files: [("bay.json", bay_file.bytes)],
    scenario,
  )
}

// Studies and calls.

test "the server describes its bay" with scenarios {
  with_server(() => {
    expect send("a", [`{"type":"describe","call":7}`]) == [
      `{"type":"bay","call":7,"cell_meters":1000,"width_meters":12000,"height_meters":3000,`
        + `"settling_age_hours":{"from":36,"until":96},"beds":["West","Middle"],`
        + `"rafts":["Near","Far"]}`,
    ]
  })
}

test "a release is streamed as its credit allows, and ends with a table" with scenarios {
  with_server(() => {
    release = request("release", 1, `"seed":3,"beds":["Middle","West"],"particles_per_bed":1`)
    expect send("a", [release])
      == [`{"type":"started","call":1,"sources":["Middle","West"],"particles":2}`]
    expect send("a", [credit(1, 1)]) == [
      `{"type":"positions","call":1,"day":0,"first":0,`
        + `"particles":[[6921,1172,"drifting"],[640,1218,"drifting"]]}`,
      `{"type":"day","call":1,"day":0,"counts":{"drifting":2,"settled":0,"expired":0,"at_sea":0}}`,
    ]
    expect receive("a") == []

    // At about 3 km a day, both pass a raft too young. West's gets to another on day 3.
    rest = send("a", [credit(1, 100)])
    expect types(rest) == "positions day positions day positions day table"
    expect rest[6]
      == `{"type":"table","call":1,"counts":{"drifting":0,"settled":1,"expired":0,"at_sea":1},`
        + `"links":[{"bed":"West","raft":"Far","particles":1}],`
        + `"ranking":[{"name":"Far","particles":1},{"name":"Near","particles":0}]}`
  })
}

test "a trace goes back from a raft to the beds that could have stocked it" with scenarios {
  with_server(() => {
    lines = send("a", [request("trace", 4, `"seed":1,"raft":"Far","particles":50,"credit":9`)])
    expect lines[0] == `{"type":"started","call":4,"sources":["Far"],"particles":50}`

    // Middle is nearer, but most larvae from there would be too young.
    table = json.parse(lines[lines.size - 1])
    expect table.at("links").item(0).at("bed").text() == "West"
    expect table.at("links").item(0).at("raft").text() == "Far"
    expect table.at("ranking").item(0).at("name").text() == "West"
    expect table.at("ranking").item(0).at("particles").int() > 35

    expect send("a", [request("trace", 4, `"seed":1,"raft":"West","particles":1`)])
      == [`{"type":"refused","call":4,"reason":"there's no raft named West"}`]
  })
}

// Returns how many meters a study's first particle goes east in its first day.
fn first_day_east(start: Str) -> Int {
  lines = send("a", [start])
  expect types(lines) == "started positions day positions day table"
  days = daily_particles(lines)
  days[1][0].0 - days[0][0].0
}

test "a study starts at its minute of the tide, and a trace runs back from it" with scenarios {
  with_server(turning_strait_file(), () => {
    // The water runs east in the day before and after minute 0, and west around minute 2880.
    (minute, sign) = each((0, 1), (2880, -1), (5760, 1))
    fields = "\"seed\":1,\"start_minute\":{minute},\"days\":1,\"credit\":2,"
    release = request("release", 1, fields + `"beds":["Middle"],"particles_per_bed":1`)
    expect first_day_east(release).sign() == sign
    expect first_day_east(request("trace", 1, fields + `"raft":"Far","particles":1`)).sign()
      == -sign
  })
}

test "a study can start at the latest minute, with any seed" with scenarios {
  with_server(() => {
    seed = each(Int.min_value(), Int.max_value())
    fields = "\"seed\":{seed},\"start_minute\":1000000000,\"particles_per_bed\":1,\"credit\":9"
    expect types(send("a", [request("release", 1, fields)])).ends_with("table")
  })
}

test "null beds and rafts count as left out" with scenarios {
  with_server(() => {
    fields = small_release + `,"credit":99`
    plain = send("a", [request("release", 1, fields)])
    expect types(plain).ends_with("table")
    expect send("a", [request("release", 1, fields + `,"beds":null,"rafts":null`)]) == plain
  })
}

test "a study that's paused for a day, among others, comes out as it does alone" with scenarios {
  with_server(() => {
    alone = send("a", [request("release", 1, small_release + `,"credit":100`)])
    expect types(alone).ends_with("day table")

    var paced = send("b", [request("release", 1, small_release), credit(1, 2)])
    expect types(paced) == "started positions day positions day"
    wait(24h)
    other = request("release", 2, `"seed":2,"particles_per_bed":5,"credit":3`)
    paced.append(send("b", [other, credit(1, 1), request("release", 1, small_release)]))
    paced.append(send("b", [credit(1, 100)]))

    refusal = `{"type":"refused","call":1,"reason":"that call is already open"}`
    expect paced.has(refusal)
    expect for_call(1, paced).filter(line => line != refusal) == alone
  })
}

// With `only: []` there are no faults, and just the order of the server's tasks changes.
test "clients that run studies at the same time each get what they would alone" with scenarios {
  with_server(() => {
    releases = List.filled_by(3, seed => {
      request("release", 1, "\"seed\":{seed},\"particles_per_bed\":2,\"credit\":9")
    })

    alone = releases.map(release => send("alone", [release]))
    together = simulate(only: [], () => tasks.map_index(3, i => send("client-{i}", [releases[i]])))
    expect together == alone and alone[0] != alone[1]
  })
}

test "canceling ends one call, and frees its number" with scenarios {
  with_server(() => {
    _ = send("a", [request("release", 1, small_release), request("release", 2, small_release)])
    cancel = `{"type":"cancel","call":1}`
    expect send("a", [cancel, credit(1, 5)]) == [`{"type":"canceled","call":1}`]
    expect send("a", [cancel]) == [`{"type":"canceled","call":1}`]
    expect types(send("a", [credit(2, 1)])) == "positions day"
    expect types(send("a", [request("release", 1, small_release)])) == "started"
  })
}

test "a connection can't touch another's calls" with scenarios {
  with_server(() => {
    _ = send("a", [request("release", 1, small_release)])
    expect types(send("b", [credit(1, 5), `{"type":"cancel","call":1}`])) == "canceled"
    expect types(send("a", [credit(1, 1)])) == "positions day"
  })
}

// Refusals.

test "a release that can't be run is refused, with the reason" with scenarios {
  with_server(() => {
    (fields, reason) = each(
      (`"particles_per_bed":1,"beds":[]`, "beds can't be empty"),
      (`"particles_per_bed":1,"beds":["Near"]`, "there's no bed named Near"),
      (`"particles_per_bed":1,"beds":["West","West"]`, "West is listed twice"),
      (`"particles_per_bed":50001`, "a study can have at most 100000 particles"),
      (`"particles_per_bed":0`, "particles_per_bed"),
      (`"particles_per_bed":1,"days":367`, "days"),
      (`"particles_per_bed":1,"credit":-1`, "credit"),
    )
    replies = send("a", [request("release", 1, `"seed":1,` + fields), credit(1, 1)])
    expect reason_in(replies).contains(reason)
  })
}

test "a release is refused for its layout, then its beds, then its size, then its call"
    with scenarios {
  with_server(() => {
    expect types(send("a", [request("release", 1, small_release)])) == "started"

    too_many = `"seed":1,"particles_per_bed":100000`
    bad_beds = too_many + `,"beds":["West","Middle","Nope"]`
    (fields, reason) = each(
      (bad_beds + `,"rafts":[]`, "a layout must have 1 to 100 rafts"),
      (bad_beds, "there's no bed named Nope"),
      (too_many, "a study can have at most 100000 particles"),
      (small_release, "that call is already open"),
    )
    expect reason_in(send("a", [request("release", 1, fields)])) == reason
  })
}

test "a study that its connection has no room for is refused, and gets no credit" with scenarios {
  with_server(() => {
    (calls, per_bed, reason) = each(
      (64, 1, "a connection can have at most 64 calls open"),
      (2, 50_000, "a connection's open calls can have at most 200000 particles"),
    )
    for call in 0..calls {
      release = request("release", call, "\"seed\":1,\"particles_per_bed\":{per_bed}")
      expect types(send("a", [release])) == "started"
    }

    trace = request("trace", 99, `"seed":1,"raft":"Far","particles":1,"credit":9`)
    expect send("a", [trace, credit(99, 1)]) == [request("refused", 99, "\"reason\":\"{reason}\"")]
    expect types(send("b", [trace])).ends_with("table")
  })
}

test "a bad request is refused, and the connection carries on" with scenarios {
  with_server(() => {
    bad = each(`{"type":"dredge","call":1}`, `{"call":1}`, `{"type":"describe","call":1,"x":2}`)
    [refusal, answer] = send("a", [bad, `{"type":"describe","call":2}`]) else panic("two replies")
    expect refusal.starts_with(`{"type":"refused","call":1,"reason":"`)
    expect answer.starts_with(`{"type":"bay","call":2,`)
  })
}

// Bad bays.

// Starts the server on a bay that it has to refuse with exit code 2, and returns its error.
fn error_at_start(bay_file: Str) -> Text {
  var error = ""
  scenarios.run(main, autostart: false, files: [("bay.json", bay_file.bytes)], () => {
    result = run_command("--listen 127.0.0.1:8090 --bay bay.json")
    expect result.exit_code == 2
    error = result.stderr
  })

  error
}

test "the server doesn't start with a bad bay, and says why" with scenarios {
  (good, bad, reason) = each(
    ("............", "...", "coast[1] must be as long as the first line"),
    ("[500, 1500]", "[500, 500]", "has a point that's on land"),
    ("[40, 40,", "[40,", "tide.frames[0] must have grids of the same shape"),
    ("[40, 40,", "[40, 20001,", "east must be -20000 to 20000"),
    (`"until": 96`, `"until": 35`, "can't be before from"),
    (`"rafts"`, `"raft"`, "raft"),
  )
  expect error_at_start(strait_file.replace(good, bad)).contains(reason)
}

test "the server doesn't start with bad rafts, and says which" with scenarios {
  near = site_at("Near", (2500, 1500))
  cases: List<(List<SiteSurvey>, Text)> = [
    ([near, site_at("Near", (8500, 1500))], `"Near" is listed twice`),
    ([near, SiteSurvey { name: "Far", at: [] }], `"Far" needs at least one point`),
    ([near, site_at("Far", (2999, 1000))], `"Near" and Far are in the same cell`),
    ([], "there must be 1 to 10000 beds, and 1 to 10000 rafts"),
  ]

  (rafts, reason) = each(cases)
  survey = Survey { ..json.decode<Survey>(strait_file), rafts }
  expect error_at_start(json.encode(survey)).trim_end().ends_with(": {reason}")
}

test "the server doesn't start with frames that are too close for their cells" with scenarios {
  var survey = json.decode<Survey>(strait_file)
  survey.cell_meters = 10_000
  survey.tide.frame_seconds = 5
  error = error_at_start(json.encode(survey))
  expect error.trim_end().ends_with(": tide.frame_seconds is too short for cells this wide")
}

// Generated conversations, against a model of credit.

type Two = Int where 0 <= it <= 1
type Few = Int where 0 <= it <= 3

data Order {
  is_trace: Bool,
  seed: Int,
  start_minute: u16,
  wind: Wind?,
  each: Few,
  days: Few,
  credit: Few,
}

type Ask = start(Order) | grant(Few) | cancel | bad_grant
data Move { client: Two, call: Two, ask: Ask }
type Moves = List<Move> where it.size <= 16

// The model of an open call: the days that it has yet to send, each as its lines, and its table.
data OpenCall { days: List<List<Text>>, table: Text, credit: Int }

// A release is from every bed, and a trace is from the last raft.
fn Order.line(self, survey: Survey, call: Int) -> Text {
  var common =
    "\"seed\":{@seed},\"start_minute\":{@start_minute},\"days\":{@days},\"credit\":{@credit}"
  if @wind is some(wind) { common.add(",\"wind_drift\":{json.encode(wind)}") }
  if not @is_trace {
    return request("release", call, "{common},\"particles_per_bed\":{@each + 1}")
  }

  raft = survey.rafts[survey.rafts.size - 1].name
  request("trace", call, "{common},\"raft\":\"{raft}\",\"particles\":{@each + 1}")
}

fn Order.plan(self, survey: Survey) -> Plan {
  Plan {
    course: Course {
      direction: if @is_trace { :backward } else { :forward },
      start_seconds: Int(@start_minute) * 60,
      wind: @wind else calm,
    },
    seed: @seed,
    sources: if @is_trace {
      [survey.rafts.size - 1]
    } else {
      List.filled_by(survey.beds.size, id => SiteId(id))
    },
    particles_each: @each + 1,
    last_day: @days,
  }
}

// Runs a study by itself, and writes out its messages as README.md shows them.
fn run_alone(survey: Survey, order: Order, call: Int) -> OpenCall {
  var study = Study.new(Frozen.of(Bay.new(survey)), order.plan(survey))
  var days = List<List<Text>>(), today = List<Text>()
  loop {
    update = study.advance()
    today.push(line_of(call, update))
    match update {
      :positions(_) => {}
      :day(_) => days.push(replace(edit today, []))
      :table(_) => return OpenCall { days, table: today[0], credit: order.credit }
    }
  }
}

fn line_of(call: Int, update: Update) -> Text {
  (type_name, object) = match update {
    :positions(positions) => ("positions", json.encode(positions))
    :day(end) => ("day", json.encode(end))
    :table(table) => ("table", json.encode(table))
  }

  request(type_name, call, object[1..object.size - 1])
}

// Returns the lines that the call's credit pays for, and closes it after its table.
fn spend_credit(edit slot: OpenCall?) -> List<Text> {
  edit open = slot else return []
  var lines = List<Text>()
  while open.credit > 0 and not open.days.is_empty() {
    open.credit -= 1
    lines.append(open.days.remove(0))
  }

  if open.days.is_empty() {
    lines.push(open.table)
    slot = none
  }

  lines
}

test "any conversation gets just the days that it paid for, of the studies that it asked for" (
  bay_seed: Int,
  moves: Moves,
) with scenarios {
  survey = random_survey(bay_seed)
  with_server(json.encode(survey), () => {
    var model = List.filled(2, List<OpenCall?>.filled(2, none))
    for Move { client, call, ask } in moves {
      edit slot = model[client][call]
      (line, reply) = match ask {
        :start(order) =>
          (order.line(survey, call), if slot is none { "started" } else { "refused" })
        :grant(days) => (credit(call, days), "")
        :cancel => ("\{\"type\":\"cancel\",\"call\":{call}}", "canceled")
        :bad_grant => (credit(call, 1_000_001), "refused")
      }

      match ask {
        :start(order) => if slot is none { slot = run_alone(survey, order, call) }
        :grant(days) => if edit slot is some(open) { open.credit += days }
        :cancel => slot = none
        :bad_grant => {}
      }

      var lines = send("client-{client}", [line])
      updates = lines.split_off(min(Int(not reply.is_empty()), lines.size))
      expect types(for_call(call, lines)) == reply
      expect updates == spend_credit(edit slot)
    }
  })
}
