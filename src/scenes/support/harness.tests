// Starts and stops the real main in a scene, and looks at its disk.
import file_details
import io
import system
import server/scenarios {
  kill, main_host, read_file, read_file_bytes, remove_file, start, start_command, wait, write_file,
}
import /src/main
import ./client { reconnect, sign_in_both }

pub const usual_options = "--listen 127.0.0.1:8090 --schools schools.csv --pupils pupils.csv --tokens tokens.txt --report report.csv"

pub const usual_tokens = "north 0 north-secret-0123456789\nsouth 0 south-secret-0123456789\n"

// What's in a district's files when a scene begins.
pub data Files { schools: Text, pupils: Text, tokens: Text = usual_tokens }

fn run_scene(files: Files, autostart: Bool, scene: fn()) {
  scenarios.run(
    main.main,
    autostart,
    settings: usual_options.words().list(),
    files: [
      ("schools.csv", files.schools),
      ("pupils.csv", files.pupils),
      ("tokens.txt", files.tokens),
    ],
    scene,
  )
}

// The scene makes the first start itself.
pub fn with_stopped_server(files: Files, scene: fn()) { run_scene(files, autostart: false, scene) }

pub fn with_running_server(files: Files, scene: fn()) { run_scene(files, autostart: true, scene) }

pub fn with_both_signed_in(files: Files, scene: fn()) {
  with_running_server(files, () => {
    sign_in_both()
    scene()
  })
}

pub fn options_with_report(path: Str) -> Text { usual_options.replace("report.csv", path) }

// Later starts have these options too.
pub fn start_with(options: Str) { start(options.words().map(word => copy word)) }

// The start has to exit with 2, and its message has to have each of these phrases.
pub fn expect_refused_start(phrases: [Str], options: Str = usual_options) {
  server = start_command(options)
  expect server.wait_for_exit(5s) == 2
  for phrase in phrases { expect server.stderr().contains(phrase) }
}

pub fn expect_refusal_over_report() {
  report = read_file("report.csv")
  expect_refused_start(["report.csv", "Restore the data", "move the file away"])
  expect read_file("report.csv") == report
}

pub fn kill_and_restart(schools_back: [Str]) {
  kill()
  start([])
  for school in schools_back { _ = reconnect(school) }
}

pub fn report_rows() -> Text? {
  wait(1s)
  copy try (try read_file("report.csv")).strip_prefix("pupil,school,choice\n")
}

pub fn make_folder(folder: Path) {
  main_host().run_function(() => io.make_folders(folder) catch e { panic("{e}") })
}

pub fn make_link(link: Str, target: Str) {
  main_host().run_function(() => {
    file_details.make_symlink(system.any_path(target), system.any_path(link)) catch e {
      panic("{e}")
    }
  })
}

// Removes a link or an empty folder.
pub fn remove_entry(path: Path) {
  main_host().run_function(() => io.remove(path) catch e { panic("{e}") })
}

pub type Folder = List<(Text, List<u8>)>

pub fn copy_data() -> Folder {
  files = main_host().edit_disk(disk => disk.files.keys()).filter(file => file.starts_with("data/"))
  files.map(file => (file, read_file_bytes(file) else panic("it was just listed")))
}

pub fn replace_data(folder: Folder) {
  for (file, _) in copy_data() { remove_file(file) }
  for (file, contents) in folder { write_file(file, contents) }
}
