// These tests run the real main on a simulated network and clock.
import server/scenarios { checkpoint, run_command, send_sigterm, wait, write_bytes }
import ./samples { strait_file }

fn with_server(scenario: fn()) {
  scenarios.run(
    main,
    settings: ["--listen", "127.0.0.1:8090", "--bay", "bay.json"],
    files: [("bay.json", strait_file.bytes)],
    scenario,
  )
}

// Sends lines on the named connection, which stays open, and returns the lines that come back.
fn send(connection: Str, lines: [Str]) -> List<Text> {
  text = lines.map(line => "{line}\n").join("")
  write_bytes(connection, text, 1s).bytes().utf8_lossy().lines().map(line => "{line}")
}

fn receive(connection: Str) -> List<Text> { send(connection, []) }

fn goodbye(reason: Str) -> Text { `{"type":"goodbye","reason":"` + reason + `"}` }

test "the server describes its bay" with scenarios {
  with_server(() => {
    expect send("a", [`{"type":"describe","call":7}`]) == [
      `{"type":"bay","call":7,"cell_meters":1000,"width_meters":12000,"height_meters":3000,`
        + `"settling_age_hours":{"from":36,"until":96},"beds":["West","Middle"],`
        + `"rafts":["Near","Far"]}`,
    ]
  })
}

test "a bad request is refused, and the connection carries on" with scenarios {
  with_server(() => {
    bad = each(`{"type":"dredge","call":1}`, `{"call":1}`, `{"type":"describe","call":1,"x":2}`)
    [refusal, answer] = send("a", [bad, `{"type":"describe","call":2}`]) else panic("two replies")
    expect refusal.starts_with(`{"type":"refused","call":1,"reason":"`)
    expect answer.starts_with(`{"type":"bay","call":2,`)
  })
}

test "a line that names no call closes the connection" with scenarios {
  with_server(() => {
    line = each("hello", "", `{"type":"describe"}`, `{"type":"describe","call":-1}`)
    reply = write_bytes("a", line + "\n" + `{"type":"describe","call":2}` + "\n", 1s)
    expect reply.bytes() == goodbye("that isn't a request") + "\n"
    expect reply.is_closed()
  })
}

test "a client is told when its line is too long, or it has been silent" with scenarios {
  with_server(() => {
    expect send("a", [" ".repeat(65_537)]) == [goodbye("that line is too long")]

    expect receive("b") == []
    wait(61s)
    expect receive("b") == [goodbye("the connection was silent for too long")]
  })
}

test "a shutdown doesn't wait for an idle client" with scenarios {
  with_server(() => {
    expect send("a", [`{"type":"describe","call":1}`]).size == 1
    since = checkpoint()
    send_sigterm()
    expect since.exit_codes() == [0]
    expect checkpoint().at - since.at < 1000
    expect receive("a") == [goodbye("the server is shutting down")]
  })
}

test "the server doesn't start with a bad bay, and says why" with scenarios {
  (good, bad, reason) = each(
    ("............", "...", "coast[1] must be as long as the first line"),
    ("[500, 1500]", "[500, 500]", "has a point that's on land"),
    ("[40, 40,", "[40,", "tide.frames[0] must have grids of the same shape"),
    ("[40, 40,", "[40, 20001,", "east must be -20000 to 20000"),
    (`"until": 96`, `"until": 35`, "can't be before from"),
    (`"rafts"`, `"raft"`, "raft"),
  )
  scenarios.run(
    main,
    autostart: false,
    files: [("bay.json", strait_file.replace(good, bad).bytes)],
    () => {
      result = run_command("--listen 127.0.0.1:8090 --bay bay.json")
      expect result.exit_code == 2
      expect result.stderr.contains(reason)
    },
  )
}
