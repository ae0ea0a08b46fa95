// Carries out the commands of a school that has signed in.
import ./answers { database }
import ./district { SchoolIndex }
import ./drafts { Draft }
import ./refusal { Refusal }
import ./rounds { Round }

pub type Command = begin(round: Int) | keep(pupils: List<Text>) | confirm(kept_count: Int)

pub fn parse_command(line: [u8]) -> Command? {
  words = (try line.utf8()).words().list()
  match words {
    ["BEGIN", round] => :begin(try round.parse_digits(10))
    ["KEEP", _, ..] => :keep(words[1..].map(word => copy word))
    ["CONFIRM", count] => :confirm(try count.parse_digits(10))
    else => none
  }
}

// One connection's part in one round, which isn't the final one.
pub type Session { round: Frozen<Round>, school: SchoolIndex, draft: Draft? = none }

pub fn Session.new(take round: Frozen<Round>, school: SchoolIndex) -> Session {
  Session { round, school }
}

pub fn Session.is_answering(self) -> Bool { @draft is not none }

// Returns the reply.
pub fn Session.run(edit self, command: Command) -> Text {
  // A refusal drops the whole answer, so a CONFIRM that was sent behind it can't confirm a part.
  claim if fails { @draft is none }

  unfinished = @draft.take()
  match command {
    :begin(number) => {
      if number != @round.number { fail Refusal.wrong_round }
      if database.state().has_confirmed(number, @school) { fail Refusal.already_confirmed }
      @draft = Draft.new(@round, @school)
      "BEGUN {number}"
    }
    :keep(ids) => {
      var draft = unfinished else fail Refusal.not_begun
      for id in ids {
        draft.keep(@round.district.find_pupil(id) else fail Refusal.not_applicant)
      }

      reply = "KEPT {draft.kept.size}"
      @draft = draft
      reply
    }
    :confirm(kept_count) => {
      answers.confirm(unfinished else fail Refusal.not_begun, kept_count)
      "CONFIRMED {@round.number}"
    }
  }
}
