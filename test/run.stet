// A short check of the built broker over real sockets. It runs in an empty folder, with the
// program's path in PROGRAM and a free port in PORT.
import exec
import io
import net
import settings

const two_stage: Str = embed "../examples/two-stage.json"

fn main() {
  program = Env.get("PROGRAM") else panic("PROGRAM isn't set")
  port = settings.port("PORT") else panic("PORT isn't set")
  io.save("train.json", two_stage)
  command = exec.any_program(program, ["--listen", "127.0.0.1:{port}", "--train", "train.json"])
  :started(server) = exec.start(command, exec.Start { output: :pipe, error: :inherit })
    else panic("the broker didn't start")
  if Exec.stream(server, :output)?.next() is none { panic("the broker didn't start") }

  client = net.connect("127.0.0.1", port)
  client.add("parts\n".bytes)
  if not (client.next() else []).contains("bull-gear") { panic("a part is missing") }

  if exec.stop(server, :term, 10s) is not :exited(0) { panic("the broker didn't stop cleanly") }
}
