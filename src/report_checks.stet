// What a start checks about the report's path, and about any file that's already there.
import file_details
import io
import unix { FileControl, FileInfo }
import ./exit
import ./report
import ./rounds { Round }
import ./state { database }

// A path that an earlier start accepted may come right again, so only a new one has to work now.
pub fn check_path(path: Path, inputs: [Path], data: Path) {
  {
    if path.display() == database.state().report_path {
      check_accepted_path(path, inputs, data)
    } else {
      check_new_path(path, inputs, data)
    }
  } catch io.Error(e) {
    fail exit.bad_input("--report can't be written: {e}")
  }
}

fn check_accepted_path(path: Path, inputs: [Path], data: Path) {
  target = file_details.resolve_link(path) catch _ { path }  // Its folder may be missing for now.
  check_replaces_nothing_needed(path, target, inputs, data)
}

fn check_new_path(path: Path, inputs: [Path], data: Path) {
  target = file_details.resolve_link(path) catch e {
    fail exit.bad_input("--report doesn't lead into a folder that can be used: {e}")
  }

  check_replaces_nothing_needed(path, target, inputs, data)
  check_can_save(target)
}

// The report replaces `target`, which is where the path's links lead. The server couldn't start
// again without its inputs or its data.
fn check_replaces_nothing_needed(path: Path, target: Path, inputs: [Path], data: Path) {
  if io.is_within(target, data) {
    fail exit.bad_input("--report has to be outside {data}, the folder for saved answers")
  }

  for input in inputs {
    if io.is_same_file(path, input) {
      fail exit.bad_input("--report would replace {input}, which the server needs")
    }
  }
}

// Fails if a save couldn't work as things stand. It writes nothing, and doesn't follow a link.
fn check_can_save(file: Path) fails io.Error {
  kind = io.stat(file)?.kind
  if kind is some(:folder) or file.display().ends_with("/") { fail io.error(file, :is_folder) }
  if kind is not none and file.display().starts_with("/dev/") { return }  // It's written directly.

  name = file.name() else fail io.error(file, :missing)
  folder = match FileInfo.open_parent(file, :manage) {
    :ok(opened) => opened
    :failed(reason) => fail io.error(file, reason)
  }

  if FileControl.check_write_access_in(folder, name.bytes, true) is :failed(reason) {
    fail io.error(file, reason)
  }
}

// Schools may have been told the places in a report, so if the answers behind it have been lost,
// starting again could give a pupil a second place.
pub fn refuse_to_run_again(round: Round, path: Path, data: Path) {
  found = io.stat(path) else return
  if found.kind is not :file or found.size == 0 { return }
  if round.is_final() {
    if database.state().has_any_answer() { return }

    // No pupil has a choice, as in a file that's cut short, so places are final with no answer.
    if not gives_a_place(io.read(path)) { return }
  }

  fail exit.bad_input(
    "{path} isn't empty, but the answers in {data} don't lead to final places. Restore the data or, to start over, move the file away"
  )
}

// Whether this is a report in which some pupil has a place.
fn gives_a_place(contents: [u8]) -> Bool {
  rows = contents.strip_prefix(report.headings.join(",")) else return false
  rows.words().any(row => not row.ends_with(",,"))
}
