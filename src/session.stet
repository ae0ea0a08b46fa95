// Carries out the commands of a school that has signed in.
import server/saved_state
import ./answers { State, database }
import ./district { SchoolIndex }
import ./drafts { Draft }
import ./refusal { Refusal }
import ./rounds { Round }

pub type Command =
  | begin(round: Int)
  | keep(pupils: List<Text>)
  | decline(pupils: List<Text>)
  | confirm(kept_count: Int)

pub fn parse_command(line: [u8]) -> Command? {
  // A KEEP or a DECLINE names every word after its first, and no other line is taken for a
  // confirmation.
  claim if result is some(:keep(ids)) {
    line.word_list() == ["KEEP".bytes] + ids.map(id => id.bytes)
  }

  claim if result is some(:decline(ids)) {
    line.word_list() == ["DECLINE".bytes] + ids.map(id => id.bytes)
  }

  claim if result is some(:confirm(count)) {
    line.word_list() is ["CONFIRM", digits] and digits.parse_digits(10) == count
  }

  words = (try line.utf8()).words().list()
  match words {
    ["BEGIN", round] => :begin(try round.parse_digits(10))
    ["KEEP", _, ..] => :keep(words[1..].map(word => copy word))
    ["DECLINE", _, ..] => :decline(words[1..].map(word => copy word))
    ["CONFIRM", count] => :confirm(try count.parse_digits(10))
    else => none
  }
}

// One connection's part in one round, which isn't the final one.
pub type Session {
  pub readonly round: Frozen<Round>,
  pub readonly school: SchoolIndex,
  draft: Draft? = none,
}
  claim @school < @round.applicants.size

  // It answers only for its own school, in its own round.
  claim if @draft is some(draft) { identical(draft.round, @round) and draft.school == @school }

pub fn Session.new(take round: Frozen<Round>, school: SchoolIndex) -> Session {
  require school < round.applicants.size
  claim identical(result.round, round) and result.school == school and result.draft is none

  Session { round, school }
}

pub fn Session.is_answering(self) -> Bool { @draft is not none }

// Returns the reply.
pub fn Session.run(edit self, command: Command) -> Text {
  // A refusal drops the whole answer, so a CONFIRM that was sent behind it can't confirm a part.
  claim if fails { @draft is none }
  claim identical(@round, old @round) and @school == old @school

  // BEGIN starts an empty answer, whatever came before it, until the school has confirmed the
  // round.
  claim if command is :begin(number) {
    if number != @round.number {
      fails Refusal.wrong_round
    } else if last saved_state.Database<State>.state returned saved
        and saved.has_confirmed(number, @school) {
      fails Refusal.already_confirmed
    } else {
      succeeds
        and result == "BEGUN {number}"
        and @draft is some(draft)
        and draft.kept.is_empty()
        and draft.declined.is_empty()
    }
  }

  claim if command is not :begin(_) and old @draft is none { fails Refusal.not_begun }

  // Whether a KEEP or a DECLINE is refused, and why, depends only on what the school already knows.
  claim if command is :keep(ids) and old @draft is some(earlier) {
    if earlier.refusal_to_keep(ids) is some(reason) { fails Refusal(reason) } else { succeeds }
  }

  claim if command is :decline(ids) and old @draft is some(earlier) {
    if earlier.refusal_to_decline(ids) is some(reason) { fails Refusal(reason) } else { succeeds }
  }

  // KEEP keeps just the pupils whom it names, and declines nobody.
  claim if succeeds and command is :keep(ids) and old @draft is some(earlier) {
    @draft is some(draft)
      and draft.kept.size == earlier.kept.size + ids.size
      and result == "KEPT {draft.kept.size}"
      and identical(draft.declined, earlier.declined)
      and every at, pupil in @round.district.pupils {
        draft.kept.has(at) == (earlier.kept.has(at) or ids.has(pupil.id))
      }
  }

  // DECLINE declines just the pupils whom it names, and takes no seat.
  claim if succeeds and command is :decline(ids) and old @draft is some(earlier) {
    @draft is some(draft)
      and draft.declined.size == earlier.declined.size + ids.size
      and result == "DECLINED {draft.declined.size}"
      and identical(draft.kept, earlier.kept)
      and every at, pupil in @round.district.pupils {
        draft.declined.has(at) == (earlier.declined.has(at) or ids.has(pupil.id))
      }
  }

  // Only CONFIRM saves anything, and what it saves is the answer as it stood.
  claim never uses saved_state.Database.change except [answers.confirm]
  claim before answers.confirm(draft, kept_count) {
    command == :confirm(kept_count) and old @draft is some(earlier) and identical(draft, earlier)
  }

  // It's acknowledged exactly when that has succeeded.
  claim if command is :confirm(_) and old @draft is not none {
    answers.confirm called
      and succeeds == answers.confirm returned _
      and @draft is none
      and if succeeds { result == "CONFIRMED {@round.number}" }
  }

  unfinished = @draft.take()
  match command {
    :begin(number) => {
      if number != @round.number { fail Refusal.wrong_round }
      if database.state().has_confirmed(number, @school) { fail Refusal.already_confirmed }
      @draft = Draft.new(@round, @school)
      "BEGUN {number}"
    }
    :keep(ids) => {
      var draft = unfinished else fail Refusal.not_begun
      draft.keep_named(ids)
      reply = "KEPT {draft.kept.size}"
      @draft = draft
      reply
    }
    :decline(ids) => {
      var draft = unfinished else fail Refusal.not_begun
      draft.decline_named(ids)
      reply = "DECLINED {draft.declined.size}"
      @draft = draft
      reply
    }
    :confirm(kept_count) => {
      answers.confirm(unfinished else fail Refusal.not_begun, kept_count)
      "CONFIRMED {@round.number}"
    }
  }
}
