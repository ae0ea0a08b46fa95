// Runs the built server for a script, on a district whose schools' ids are numbers from 0.
import exec
import io
import net
import settings

pub fn first_port() -> net.Port { settings.port("PORT") else panic("PORT isn't set") }

pub fn token(school: Int) -> Text { "secret-of-school-{school}" }

pub fn write_files(school_count: Int, capacity: Int, pupil_rows: Str) {
  var schools = "school,capacity\n", tokens = ""
  for school in 0..school_count {
    schools.add("{school},{capacity}\n")
    tokens.add("{school} 0 {token(school)}\n")
  }

  io.save("schools.csv", schools)
  io.save("tokens.txt", tokens)
  io.save("pupils.csv", "pupil,ranking\n{pupil_rows}")
}

// Calls `work` once the server listens, and then expects the server to stop cleanly.
pub fn run<E>(
  port: net.Port,
  data: Str = "data",
  limits: [exec.ResourceLimit] = [],
  work: fn() fails E,
) {
  program = Env.get("PROGRAM") else panic("PROGRAM isn't set")
  files = "--schools schools.csv --pupils pupils.csv --tokens tokens.txt --report report.csv"
  arguments = "--listen 127.0.0.1:{port} --data {data} {files}"
  command = exec.any_program(program, arguments.words().map(word => copy word))
  :started(server) = exec.start(command, exec.Start { output: :pipe, error: :inherit, limits })
    else panic("the server didn't start")
  if Exec.stream(server, :output)?.next() is none { panic("the server didn't start") }

  work()
  if exec.stop(server, :term, 10s) is not :exited(0) { panic("the server didn't stop cleanly") }
}
