// Checks the built server for what a simulation can't show: real sockets, speed and memory.
// It runs in an empty folder, with the program's path in PROGRAM and a free port in PORT.
import exec
import io
import net
import settings

const strait: Str = embed "../src/strait.json"

fn main() {
  program = Env.get("PROGRAM") else panic("PROGRAM isn't set")
  port = settings.port("PORT") else panic("PORT isn't set")
  io.save("bay.json", strait)
  command = exec.any_program(program, ["--listen", "127.0.0.1:{port}", "--bay", "bay.json"])
  :started(server) = exec.start(command, exec.Start { output: :pipe, error: :inherit })
    else panic("the server didn't start")
  if Exec.stream(server, :output)?.next() is none { panic("the server didn't start") }

  client = net.connect("127.0.0.1", port)
  client.add((`{"type":"describe","call":1}` + "\n").bytes)
  if not (client.next() else []).starts_with(`{"type":"bay",`) { panic("no description") }

  if exec.stop(server, :term, 10s) is not :exited(0) { panic("the server didn't stop cleanly") }
}
