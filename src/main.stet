// Runs a district's school admissions in rounds of deferred acceptance. README.md has the protocol.
import cli
import io
import net
import shared_state
import system
import tasks
import server/listener
import server/saved_state
import ./coordinator
import ./district_files
import ./report
import ./report_checks
import ./session
import ./state { database }
import ./talk

// Runs school admissions in rounds of deferred acceptance.
data Options is cli.Cli {
  listen: net.Address,            // where schools connect
  schools: cli.File,              // a CSV file with the columns school and capacity
  pupils: cli.File,               // a CSV file with the columns pupil and ranking
  tokens: cli.File,               // a file with a line "SCHOOL 0 TOKEN" for each school
  report: cli.File,               // where to write the final places, as CSV
  data: cli.File?,                // the folder for answers and orders (data by default)
  stall_timeout: Duration = 60s,  // how long a school may be silent in an answer or an order
} where stall_timeout > 0s, "--stall-timeout has to be more than 0s"

// Nothing else changes what's saved.
claim never uses saved_state.Database.change except [
  state.confirm,
  state.fix_district,
  state.lodge,
  state.remember_report_path,
  state.save_due_answers,
  state.tie_to_district,
]

claim never uses state.save_due_answers except [coordinator.run_rounds]
claim never uses state.confirm except [session.Session.run]
claim never uses state.lodge except [session.Session.run]
claim never uses state.fix_district except [talk.handle_connection]

// Saved answers are only replayed for the district that they were checked against.
claim before coordinator.start(district) {
  any state.tie_to_district(tied) returned _ { identical(tied, district.value) }
}

// Unless places are final already, no school is served and no round is run over a report.
claim before listener.serve {
  last cli.read<Options> returned options
    and last coordinator.start returned round
    and (round.is_final() or any io.stat(path) returned found {
      path == options.report.path()
        and not (found is some(file) and file.kind is :file and file.size > 0)
    })
}

// Nothing else writes the report.
claim never uses io.save except [report.save_report]

// Nothing else changes which round is open.
claim never uses coordinator.open_round except [coordinator.run_rounds]
claim never uses shared_state.change except [coordinator.open_round]

// Nothing else replies to a school, or acts for one.
claim never uses listener.Connection.send except [talk.handle_connection]
claim never uses talk.serve_round except [talk.handle_connection]
claim never uses session.Session.run except [talk.serve_round]

// The exit code is 2 for a bad option or input file, 3 if the data is in use, 4 if it's damaged,
// and 1 for any other failure.
fn main() {
  system.private_file_modes()  // so that this machine's other users can't read what it saves
  options = cli.read<Options>("admissions")
  district = Frozen.of(district_files.read_district(options.schools.path(), options.pupils.path()))
  district_files.log_totals(district)
  tokens = district_files.read_tokens(options.tokens.path(), district)
  data: Path = options.data?.path() else "data"
  report_file = options.report.path()
  inputs = [options.schools.path(), options.pupils.path(), options.tokens.path()]
  with saved_state.Store = database.open_in(data) {
    // A path or a link into the data folder can only be followed now that it's there.
    report_checks.check_path(report_file, inputs, data)
    state.tie_to_district(district)
    round = coordinator.start(district)
    report_checks.refuse_to_run_again(round, report_file, data)
    state.remember_report_path(report_file.display())
    with coordinator.Current = shared_state.new(round) {
      database.upkeep().run(() => {
        has_listened = listener.serve(
          options.listen.host,
          options.listen.port,
          talk.options,
          port => Console.line("listening on {options.listen.line_with_port(port)}"),
          connection => talk.handle_connection(
            edit connection,
            district,
            tokens,
            options.stall_timeout,
          ),
          talk.send_goodbye,
          background: () => coordinator.run_rounds(report_file),
        )
        if not has_listened { tasks.quit(1) }
      })
    }
  }
}
