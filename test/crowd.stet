// Fills the built server with connections that do nothing. A school still has to be able to get in
// and answer, or its round would never close.
import exec
import net
import tasks
import server/listener
import ./support/built_server { token }

const max_files = 128  // The server has room for fewer connections than this.

// The schools below these two make up the crowd.
const early_school = max_files
const late_school = max_files + 1

type Crowd =
  | strangers  // who never sign in
  | leaked     // one school's forgotten connections
  | deciding   // schools that haven't begun to answer
  | waiting    // schools that have confirmed

type Client { socket: net.Conn, connection: listener.Connection }

fn Client.new(port: net.Port) -> Client {
  socket = net.connect("127.0.0.1", port)
  connection = listener.wrap_outgoing(socket.id(), 30s)
  Client { socket, connection }
}

// Sends the commands, and reads up to the expected line.
fn Client.ask(edit self, commands: Str, expected: Str) {
  @connection.send(commands)
  loop {
    line = @connection.read_line(256).utf8_lossy()
    if line == expected { return }
    if line.starts_with("BYE") or line.starts_with("REFUSED") {
      panic("got {line}, and not {expected}")
    }
  }
}

// Returns none if the server is full.
fn sign_in(port: net.Port, school: Int) -> Client? {
  var client = Client.new(port)
  client.connection.send("HELLO {school} {token(school)}\n")
  reply = client.connection.read_line(256).utf8_lossy()
  if reply == "BYE full" { return none }
  if reply != "WELCOME {school}" { panic("got {reply}") }
  client
}

fn join(port: net.Port, crowd: Crowd, number: Int) -> Client? {
  match crowd {
    :strangers => Client.new(port)
    :leaked => sign_in(port, 0)
    :deciding => sign_in(port, number)
    :waiting => {
      var client = try sign_in(port, number)
      client.ask("BEGIN 1\nCONFIRM 0\n", "CONFIRMED 1")
      client
    }
  }
}

fn answer_through(port: net.Port, crowd: Crowd) {
  var early = sign_in(port, early_school) else panic("the server is full already")
  early.ask("BEGIN 1\nKEEP ann\n", "KEPT 1")

  var clients = List<Client>()
  for number in 0..max_files { clients.push(join(port, crowd, number) else break) }

  _ = tasks.sleep(8s)
  var late = sign_in(port, late_school)
    else panic("{clients.size} {crowd.name} connections keep a school out")
  late.ask("BEGIN 1\nCONFIRM 0\n", "CONFIRMED 1")

  // This has been silent for longer than any of the crowd, but it's partway through its answer.
  early.ask("CONFIRM 1\n", "CONFIRMED 1")
}

fn main() {
  built_server.write_files(late_school + 1, capacity: 1, pupil_rows: "ann,{early_school}\n")
  limit = exec.ResourceLimit { resource: :files, soft: max_files, hard: max_files }
  _ = tasks.map(Crowd.all, crowd => {
    port = net.Port(Int(built_server.first_port()) + Int(crowd))
    built_server.run(port, data: crowd.name, limits: [limit], () => answer_through(port, crowd))
  })
}
