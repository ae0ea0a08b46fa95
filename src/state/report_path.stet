// Saves the report path that a start has accepted, so that the next can tell if its own is new.
part of state

pub fn remember_report_path(path: Str) {
  if database.state().report_path == path { return }
  database.change(rules.no_caller(), (state, _) => {
    claim identical(state, State { ..old state, report_path: state.report_path })

    state.report_path = path
  })
}
