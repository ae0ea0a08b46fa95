// A slow, plain version of the whole server, written from README.md. It shares no code with it.

pub data ModelPupil {
  id: Text,
  ranking: List<Text>,
  rejected_by: List<Text> = [],
  is_held: Bool = false,
}

fn ModelPupil.school(self) -> Text? { @ranking.first_where(school => not @rejected_by.has(school)) }

pub data Unfinished { kept: List<Text> = [], declined: List<Text> = [] }

fn Unfinished.names(self, id: Str) -> Bool { @kept.has(id) or @declined.has(id) }

pub data ModelOrder {
  ranked: List<Text> = [],
  barred: List<Text> = [],
  is_extension: Bool = false,
  is_overtaken: Bool = false,  // The school has lodged another since this one began.
}

pub fn ModelOrder.names(self, id: Str) -> Bool { @ranked.has(id) or @barred.has(id) }

pub data Caller { school: Text, unfinished: Unfinished? = none, ordering: ModelOrder? = none }

pub data Model {
  capacities: Map<Text, Size>,
  pupils: List<ModelPupil>,
  round: Int = 1,
  kept: Map<Text, List<Text>> = Map(),  // for each school that has confirmed this round
  callers: Map<Text, Caller> = Map(),   // by the connection's name
  orders: Map<Text, ModelOrder> = Map(),
}

pub fn Model.applicants(self, school: Str) -> List<ModelPupil> {
  @pupils.filter(pupil => pupil.school() == school)
}

pub fn Model.is_final(self) -> Bool {
  @pupils.all(pupil => pupil.is_held or pupil.school() is none)
}

pub fn Model.notice(self, school: Str) -> Text {
  if @kept.has(school) { return "WAITING {@round}\n" }
  pupils = @applicants(school)
  if @is_final() {
    return "FINAL {pupils.size}\n" + pupils.map(pupil => "PLACED {pupil.id}\n").join("")
  }

  lines = pupils.map(pupil => if pupil.is_held { "HELD {pupil.id}\n" } else { "NEW {pupil.id}\n" })
  "ROUND {@round} {@capacities[school]} {pupils.size}\n{lines.join("")}"
}

// Carries out a well-formed command, and returns the reply.
pub fn Model.run(edit self, connection: Str, line: Str) -> Text {
  school = @callers[connection].school
  unfinished = @callers[connection].unfinished.take()
  ordering = @callers[connection].ordering.take()
  words = line.words().list()
  if words[0] == "ORDER" {
    @callers[connection].ordering = ModelOrder {}
    return "ORDERING"
  }

  if words[0] == "EXTEND" {
    lodged = @orders.get(school) else return "REFUSED cannot_extend"
    @callers[connection].ordering = ModelOrder { ..lodged, is_extension: true, is_overtaken: false }
    return "EXTENDING {lodged.ranked.size} {lodged.barred.size}"
  }

  if words[0] is "RANK" | "BAR" | "LODGE" {
    return @run_in_order(connection, ordering else return "REFUSED not_begun", words)
  }

  if words[0] == "BEGIN" {
    if words[1] != "{@round}" { return "REFUSED wrong_round" }
    if @kept.has(school) { return "REFUSED already_confirmed" }
    @callers[connection].unfinished = Unfinished {}
    return "BEGUN {@round}"
  }

  var answer = unfinished else return "REFUSED not_begun"
  if words[0] == "CONFIRM" {
    if words[1] != "{answer.kept.size}" { return "REFUSED wrong_count" }
    has_forgotten = @applicants(school).any(pupil => not answer.names(pupil.id))
    if answer.kept.size < @capacities[school] and has_forgotten { return "REFUSED seats_free" }
    if @kept.has(school) { return "REFUSED already_confirmed" }
    @kept[school] = answer.kept
    return "CONFIRMED {@round}"
  }

  for id in words[1..] {
    if not @applicants(school).any(pupil => pupil.id == id) { return "REFUSED not_applicant" }
    if answer.names(id) { return "REFUSED repeated" }
    if words[0] == "KEEP" { answer.kept.push(id) } else { answer.declined.push(id) }
    if answer.kept.size > @capacities[school] { return "REFUSED over_capacity" }
  }

  @callers[connection].unfinished = answer
  if words[0] == "KEEP" { "KEPT {answer.kept.size}" } else { "DECLINED {answer.declined.size}" }
}

fn Model.run_in_order(edit self, connection: Str, take order: ModelOrder, words: [Str]) -> Text {
  if words[0] == "LODGE" {
    if words[1] != "{order.ranked.size}" { return "REFUSED wrong_count" }
    if order.is_extension and order.is_overtaken { return "REFUSED cannot_extend" }
    school = @callers[connection].school
    @orders[school] = order
    for name in @callers.keys() {
      if @callers[name].school == school and edit @callers[name].ordering is some(other) {
        other.is_overtaken = true
      }
    }

    @let_orders_answer()
    return "LODGED {words[1]}"
  }

  for id in words[1..] {
    if order.names(id) { return "REFUSED repeated" }
    if words[0] == "RANK" { order.ranked.push(id) } else { order.barred.push(id) }
    if order.ranked.size + order.barred.size > 100_000 { return "REFUSED too_many" }
  }

  @callers[connection].ordering = order
  if words[0] == "RANK" { "RANKED {order.ranked.size}" } else { "BARRED {order.barred.size}" }
}

fn Model.let_orders_answer(edit self) {
  if @is_final() { return }
  for school, order in copy @orders {
    ids = @applicants(school).map(pupil => pupil.id)
    if @kept.has(school) or not ids.all(id => order.names(id)) { continue }
    @kept[school] = order.ranked.filter(id => ids.has(id)).first_items(@capacities[school])
  }
}

// Returns false if a school has yet to confirm.
pub fn Model.close_round(edit self) -> Bool {
  if @kept.size < @capacities.size { return false }
  for edit pupil in @pupils {
    school = pupil.school() else continue
    pupil.is_held = @kept[school].has(pupil.id)
    if not pupil.is_held { pupil.rejected_by.push(school) }
  }

  for name in @callers.keys() { @callers[name].unfinished = none }
  @kept.clear()
  @round += 1
  @let_orders_answer()
  true
}

pub fn Model.report(self) -> Text {
  rows = @pupils.map(pupil => match pupil.school() {
    some(school) => "{pupil.id},{school},{pupil.rejected_by.size + 1}\n"
    none => "{pupil.id},,\n"
  })

  "pupil,school,choice\n{rows.join("")}"
}
