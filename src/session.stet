// Carries out the commands of a school that has signed in.
import server/saved_state
import ./district { SchoolIndex, is_id }
import ./drafts { Draft }
import ./order_drafts { OrderDraft }
import ./refusal { Refusal }
import ./rounds { Round }
import ./state { State, database }

pub type Command =
  | begin(round: Int)
  | keep(pupils: List<Text>)
  | decline(pupils: List<Text>)
  | confirm(kept_count: Int)
  | order
  | extend
  | rank(ids: List<Text>)
  | bar(ids: List<Text>)
  | lodge(ranked_count: Int)

pub fn parse_command(line: [u8]) -> Command? {
  // A KEEP or a DECLINE names every word after its first, and no other line is taken for a
  // confirmation.
  claim if result is some(:keep(ids)) {
    line.word_list() == ["KEEP".bytes] + ids.map(id => id.bytes)
  }

  claim if result is some(:decline(ids)) {
    line.word_list() == ["DECLINE".bytes] + ids.map(id => id.bytes)
  }

  claim if result is some(:confirm(count)) {
    line.word_list() is ["CONFIRM", digits] and digits.parse_digits(10) == count
  }

  // The same goes for a RANK, a BAR and a LODGE.
  claim if result is some(:rank(ids)) {
    line.word_list() == ["RANK".bytes] + ids.map(id => id.bytes)
  }

  claim if result is some(:bar(ids)) { line.word_list() == ["BAR".bytes] + ids.map(id => id.bytes) }

  claim if result is some(:lodge(count)) {
    line.word_list() is ["LODGE", digits] and digits.parse_digits(10) == count
  }

  words = (try line.utf8()).words().list()
  match words {
    ["BEGIN", round] => :begin(try round.parse_digits(10))
    ["KEEP", _, ..] => :keep(words[1..].map(word => copy word))
    ["DECLINE", _, ..] => :decline(words[1..].map(word => copy word))
    ["CONFIRM", count] => :confirm(try count.parse_digits(10))
    ["ORDER"] => :order
    ["EXTEND"] => :extend
    ["RANK", _, ..] if words[1..].all(is_id) => :rank(words[1..].map(word => copy word))
    ["BAR", _, ..] if words[1..].all(is_id) => :bar(words[1..].map(word => copy word))
    ["LODGE", count] => :lodge(try count.parse_digits(10))
    else => none
  }
}

type Unfinished = answer(Draft) | order(OrderDraft)

// One connection's part in the rounds. It's given no commands in the final one.
pub type Session {
  pub readonly round: Frozen<Round>,
  pub readonly school: SchoolIndex,
  unfinished: Unfinished? = none,
}
  claim @school < @round.applicants.size

  // It answers only for its own school, in its own round.
  claim if @unfinished is some(:answer(draft)) {
    identical(draft.round, @round) and draft.school == @school
  }
  claim if @unfinished is some(:order(draft)) { draft.school == @school }

pub fn Session.new(take round: Frozen<Round>, school: SchoolIndex) -> Session {
  require school < round.applicants.size
  claim identical(result.round, round) and result.school == school and result.unfinished is none

  Session { round, school }
}

// An unfinished answer was for an earlier round, but an unfinished order carries on.
pub fn Session.enter(edit self, take round: Frozen<Round>) {
  require @school < round.applicants.size
  claim identical(@round, round) and @school == old @school
  claim identical(
    @unfinished,
    if old @unfinished is some(:order(_)) { old @unfinished } else { none },
  )

  if @unfinished is some(:answer(_)) { @unfinished = none }
  @round = round
}

pub fn Session.is_partway(self) -> Bool { @unfinished is not none }

// Returns the reply.
pub fn Session.run(edit self, command: Command) -> Text {
  // A refusal drops the whole answer or order, so what was sent behind it can't save a part.
  claim if fails { @unfinished is none }
  claim identical(@round, old @round) and @school == old @school

  // BEGIN starts an empty answer, whatever came before it, unless the school has confirmed the
  // round or its order covers it.
  claim if command is :begin(number) {
    if number != @round.number {
      fails Refusal.wrong_round
    } else if last saved_state.Database<State>.state returned saved
        and saved.is_settled(@round, @school) {
      fails Refusal.already_confirmed
    } else {
      succeeds
        and result == "BEGUN {number}"
        and @unfinished is some(:answer(draft))
        and draft.kept.is_empty()
        and draft.declined.is_empty()
    }
  }

  // An answer's commands need an unfinished answer, and an order's need an unfinished order.
  claim if command is :keep(_) | :decline(_) | :confirm(_)
      and old @unfinished is not some(:answer(_)) {
    fails Refusal.not_begun
  }

  claim if command is :rank(_) | :bar(_) | :lodge(_) and old @unfinished is not some(:order(_)) {
    fails Refusal.not_begun
  }

  // Whether a KEEP or a DECLINE is refused, and why, depends only on what the school already knows.
  claim if command is :keep(ids) and old @unfinished is some(:answer(earlier)) {
    if earlier.refusal_to(:keep, ids, 0) is some(reason) { fails Refusal(reason) } else { succeeds }
  }

  claim if command is :decline(ids) and old @unfinished is some(:answer(earlier)) {
    if earlier.refusal_to(:decline, ids, 0) is some(reason) {
      fails Refusal(reason)
    } else {
      succeeds
    }
  }

  // KEEP keeps just the pupils whom it names, and declines nobody.
  claim if succeeds and command is :keep(ids) and old @unfinished is some(:answer(earlier)) {
    @unfinished is some(:answer(draft))
      and draft.kept.size == earlier.kept.size + ids.size
      and result == "KEPT {draft.kept.size}"
      and identical(draft.declined, earlier.declined)
      and every at, pupil in @round.district.pupils {
        draft.kept.has(at) == (earlier.kept.has(at) or ids.has(pupil.id))
      }
  }

  // DECLINE declines just the pupils whom it names, and takes no seat.
  claim if succeeds and command is :decline(ids) and old @unfinished is some(:answer(earlier)) {
    @unfinished is some(:answer(draft))
      and draft.declined.size == earlier.declined.size + ids.size
      and result == "DECLINED {draft.declined.size}"
      and identical(draft.kept, earlier.kept)
      and every at, pupil in @round.district.pupils {
        draft.declined.has(at) == (earlier.declined.has(at) or ids.has(pupil.id))
      }
  }

  // ORDER starts an empty order, whatever came before it.
  claim if command is :order {
    succeeds
      and result == "ORDERING"
      and @unfinished is some(:order(draft))
      and identical(draft.district, @round.district)
      and not draft.is_extension()
      and draft.ranked.is_empty()
      and draft.barred.is_empty()
  }

  // EXTEND starts from the school's own saved order, and is refused only if none is saved in full.
  claim if command is :extend {
    last saved_state.Database<State>.state returned saved
      and if saved.order_of(@school) is some(lodged) and lodged.edition is not none {
        succeeds
          and result == "EXTENDING {lodged.ranked_count} {lodged.barred_count}"
          and @unfinished is some(:order(draft))
          and identical(draft.district, @round.district)
          and identical(draft.base, some(lodged))
          and draft.ranked.is_empty()
          and draft.barred.is_empty()
      } else {
        fails Refusal.cannot_extend
      }
  }

  // RANK and BAR add just the ids that they name, and the reply depends only on the ids sent.
  claim if command is :rank(ids) and old @unfinished is some(:order(earlier)) {
    if earlier.refusal_to_name(ids, 0) is some(reason) {
      fails Refusal(reason)
    } else {
      succeeds
        and @unfinished is some(:order(draft))
        and identical(draft.district, earlier.district)
        and identical(draft.base, earlier.base)
        and draft.ranked == earlier.ranked + ids
        and draft.barred == earlier.barred
        and result == "RANKED {draft.order.ranked_count}"
    }
  }

  claim if command is :bar(ids) and old @unfinished is some(:order(earlier)) {
    if earlier.refusal_to_name(ids, 0) is some(reason) {
      fails Refusal(reason)
    } else {
      succeeds
        and @unfinished is some(:order(draft))
        and identical(draft.district, earlier.district)
        and identical(draft.base, earlier.base)
        and draft.barred == earlier.barred + ids
        and draft.ranked == earlier.ranked
        and result == "BARRED {draft.order.barred_count}"
    }
  }

  // A LODGE is refused for a wrong total. Otherwise only an extension can be (see state.lodge).
  claim if command is :lodge(count) and old @unfinished is some(:order(earlier)) {
    if count != earlier.order.ranked_count {
      fails Refusal.wrong_count
    } else if fails Refusal(reason) {
      reason is :cannot_extend and earlier.is_extension()
    }
  }

  // Only CONFIRM and LODGE save anything, and what they save is the answer or order as it stood.
  claim never uses saved_state.Database.change except [state.confirm, state.lodge]
  claim before state.lodge(draft, ranked_count, round) {
    command == :lodge(ranked_count)
      and old @unfinished is some(:order(earlier))
      and identical(draft, earlier)
      and identical(round, (old @round).value)
  }

  claim before state.confirm(draft, kept_count) {
    command == :confirm(kept_count)
      and old @unfinished is some(:answer(earlier))
      and identical(draft, earlier)
  }

  // Each is acknowledged exactly when that has succeeded.
  claim if command is :lodge(count) and old @unfinished is some(:order(_)) {
    state.lodge called
      and succeeds == state.lodge returned _
      and @unfinished is none
      and if succeeds { result == "LODGED {count}" }
  }

  claim if command is :confirm(_) and old @unfinished is some(:answer(_)) {
    state.confirm called
      and succeeds == state.confirm returned _
      and @unfinished is none
      and if succeeds { result == "CONFIRMED {@round.number}" }
  }

  unfinished = @unfinished.take()
  match command {
    :begin(number) => {
      if number != @round.number { fail Refusal.wrong_round }
      if database.state().is_settled(@round, @school) { fail Refusal.already_confirmed }
      @unfinished = :answer(Draft.new(@round, @school))
      "BEGUN {number}"
    }
    :keep(ids) => {
      var draft = answer_in(unfinished)
      draft.decide(:keep, ids)
      reply = "KEPT {draft.kept.size}"
      @unfinished = :answer(draft)
      reply
    }
    :decline(ids) => {
      var draft = answer_in(unfinished)
      draft.decide(:decline, ids)
      reply = "DECLINED {draft.declined.size}"
      @unfinished = :answer(draft)
      reply
    }
    :confirm(kept_count) => {
      state.confirm(answer_in(unfinished), kept_count)
      "CONFIRMED {@round.number}"
    }
    :order => {
      @unfinished = :order(OrderDraft.new(@round.district, @school))
      "ORDERING"
    }
    :extend => {
      draft = OrderDraft.extend(@round.district, @school, database.state().order_of(@school))
      reply = "EXTENDING {draft.order.ranked_count} {draft.order.barred_count}"
      @unfinished = :order(draft)
      reply
    }
    :rank(ids) => {
      var draft = order_in(unfinished)
      draft.add(:rank, ids)
      reply = "RANKED {draft.order.ranked_count}"
      @unfinished = :order(draft)
      reply
    }
    :bar(ids) => {
      var draft = order_in(unfinished)
      draft.add(:bar, ids)
      reply = "BARRED {draft.order.barred_count}"
      @unfinished = :order(draft)
      reply
    }
    :lodge(ranked_count) => {
      state.lodge(order_in(unfinished), ranked_count, @round)
      "LODGED {ranked_count}"
    }
  }
}

fn answer_in(take unfinished: Unfinished?) -> Draft {
  some(:answer(draft)) = take unfinished else fail Refusal.not_begun
  draft
}

fn order_in(take unfinished: Unfinished?) -> OrderDraft {
  some(:order(draft)) = take unfinished else fail Refusal.not_begun
  draft
}
