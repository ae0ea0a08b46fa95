// What a school's client does in a scene. A connection has a name, which is usually its school's.
import server/scenarios { close, write_bytes }

// Sends text on the named connection, which stays open, and returns what arrives within a second.
pub fn send(connection: Str, text: Str) -> Text {
  write_bytes(connection, text, 1s).bytes().utf8_lossy()
}

pub fn receive(connection: Str) -> Text { send(connection, "") }

// Once `sent` is sent, just those replies have to arrive, and then the BYE and the close.
pub fn expect_bye(connection: Str, reason: Str, sent: Str = "", replies: Str = "") {
  reply = write_bytes(connection, sent, 1s)
  expect reply.bytes() == "{replies}BYE {reason}\n"
  expect reply.is_closed()
}

// A school may miss the WAITING of a round that has already closed.
pub fn without_waiting(news: Str) -> Text {
  news.lines().filter(line => not line.starts_with("WAITING ")).map(line => "{line}\n").join("")
}

pub fn hello(school: Str) -> Text { "HELLO {school} {school}-secret-0123456789\n" }

pub fn sign_in(school: Str) -> Text { send(school, hello(school)) }

pub fn sign_in_both() {
  for school in ["north", "south"] { _ = sign_in(school) }
}

// Drops the school's connection and signs in again. Returns what comes after the welcome.
pub fn reconnect(school: Str) -> Text {
  close(school)
  sign_in(school).trim_prefix("WELCOME {school}\n")
}

// The lines of a whole answer, which keeps these pupils.
pub fn answer(round: Int, kept: [Str], declined: [Str] = []) -> Text {
  lines = kept.map(pupil => "KEEP {pupil}\n") + declined.map(pupil => "DECLINE {pupil}\n")
  "BEGIN {round}\n{lines.join("")}CONFIRM {kept.size}\n"
}

// Has both schools answer a round. Returns what each is sent after its confirmation.
pub fn play_round(round: Int, north_keeps: [Str], south_keeps: [Str]) -> (Text, Text) {
  confirmed = "CONFIRMED {round}\n"
  expect send("north", answer(round, north_keeps)).ends_with(confirmed)
  (_, south_news) = send("south", answer(round, south_keeps)).cut_text(confirmed)
  (receive("north"), south_news else panic("south's answer wasn't confirmed"))
}

// The lines of a whole order, which ranks these pupils.
pub fn order(ranked: [Str]) -> Text {
  "ORDER\n{ranked.map(pupil => "RANK {pupil}\n").join("")}LODGE {ranked.size}\n"
}

// Returns what the school is sent after its order is acknowledged.
pub fn lodge(school: Str, ranked: [Str]) -> Text {
  (_, news) = send(school, order(ranked)).cut_text("LODGED {ranked.size}\n")
  news else panic("the order wasn't lodged")
}
