// Fills the built server with connections that do nothing. A school still has to be able to get in
// and answer, or its round would never close.
import exec
import io
import net
import settings
import tasks
import server/listener

const max_files = 256  // The server has room for fewer connections than this.

fn token(school: Int) -> Text { "secret-of-school-{school}" }

fn write_files() {
  var schools = "school,capacity\n", tokens = ""
  for school in 0..max_files {
    schools.add("{school},1\n")
    tokens.add("{school} 0 {token(school)}\n")
  }

  io.save("schools.csv", schools)
  io.save("tokens.txt", tokens)
  io.save("pupils.csv", "pupil,ranking\nann,0\n")
}

fn ask(edit connection: listener.Connection, command: Str) -> Text {
  connection.send("{command}\n")
  connection.read_line(256).utf8_lossy()
}

// Returns none if the server is full.
fn sign_in(port: net.Port, school: Int) -> net.Conn? {
  socket = net.connect("127.0.0.1", port)
  var connection = listener.wrap_outgoing(socket.id(), 30s)
  reply = ask(edit connection, "HELLO {school} {token(school)}")
  if reply == "BYE full" { return none }
  if reply != "WELCOME {school}" { panic("got {reply}") }
  socket
}

fn main() {
  program = Env.get("PROGRAM") else panic("PROGRAM isn't set")
  port = settings.port("PORT") else panic("PORT isn't set")
  write_files()

  files = "--schools schools.csv --pupils pupils.csv --tokens tokens.txt --report report.csv"
  command =
    exec.any_program(program, "--listen 127.0.0.1:{port} {files}".words().map(word => copy word))
  limit = exec.ResourceLimit { resource: :files, soft: max_files, hard: max_files }
  :started(server) = exec.start(command, exec.Start { output: :pipe, limits: [limit] })
    else panic("the server didn't start")
  if Exec.stream(server, :output)?.next() is none { panic("the server didn't start") }

  var crowd = List<net.Conn>()
  for _ in 0..max_files { crowd.push(sign_in(port, 1) else break) }

  _ = tasks.sleep(8s)
  if sign_in(port, 2) is none { panic("{crowd.size} idle connections keep a school out") }
  if exec.stop(server, :term, 10s) is not :exited(0) { panic("the server didn't stop cleanly") }
}
