// A plain model of SPEC.md and NOTES.md, which random_steps.tests compares the server with. It's
// kept apart from the server's code on purpose, and shares only the types of what's sent.
import time { Date }
import ./desk { day }
import ./rows { BackupDetails, Complaint, Ending, Happening, Outcome, RequestDetails }
import ./summaries { Stage }

pub type Person = ann | bo | olga | omar | admin

pub fn Person.is_operator(self) -> Bool { self is :olga | :omar | :admin }

pub data Tape { details: BackupDetails, is_erased: Bool = false, is_removed: Bool = false }

// A tape goes by its position in the model. `offer` is the one that a good copy came from.
pub data Ask {
  owner: Person,
  details: RequestDetails,
  tried: Map<Int, Outcome> = Map(),
  asked_at_try: Map<Int, RequestDetails> = Map(),
  complaints: Map<Int, Complaint> = Map(),
  held: Map<Int, Person> = Map(),
  offer: Int? = none,
  ending: Ending? = none,
  events: List<(Person, Happening)>,
  is_unanswered: Bool = false,
  told_none_left: Int = 0,  // how many mails have said that no backup is left to try
}

pub data Model { tapes: List<Tape> = [], asks: List<Ask> = [], today: Int = 0 }

// ## What it shows

pub fn Ask.is_shown_to(self, who: Person) -> Bool { who == @owner or who.is_operator() }

pub fn Model.positions(self) -> List<Int> { List.filled_by(@tapes.size, t => t) }

// Says whether a request could use a tape, if that's still on the shelf.
pub fn Model.would_fit(self, ask: Ask, t: Int) -> Bool {
  Tape { details, is_erased, is_removed } = @tapes[t]
  details.area_ids.has(ask.details.area_id)
    and ask.details.last_changed <= details.taken_on <= ask.details.noticed
    and not (is_erased or is_removed or ask.tried.has(t))
    and ask.ending is none
}

fn Model.is_held(self, t: Int) -> Bool { @asks.any(ask => ask.held.has(t)) }

fn Model.is_held_by_another(self, t: Int, who: Person) -> Bool {
  @asks.any(ask => (ask.held.get(t) else who) != who)
}

pub fn Model.candidates(self, ask: Ask) -> List<Int> {
  @positions()
    .filter(t => @would_fit(ask, t) and (@tapes[t].details.erases_on >= day(@today) or @is_held(t)))
    .sorted_by(t => -@tapes[t].details.taken_on.day_number())
}

pub fn Model.last_chance(self, ask: Ask) -> Date? {
  @candidates(ask).map(t => @tapes[t].details.erases_on).max()
}

fn Model.without(self, lost: [Int]) -> Model {
  var next = copy self
  for t in lost { next.tapes[t].is_removed = true }
  next
}

// Takes some tapes away, and returns each last chance that's then earlier than it was.
pub fn Model.earlier_chances_without(self, lost: [Int]) -> List<Date> {
  without = @without(lost)
  @asks.filter_map(ask => {
    (was, now) = (try @last_chance(ask), try without.last_chance(ask))
    if now < was { now } else { none }
  })
}

// Says whether the try of one tape makes another unlikely.
pub fn Model.tells_against(self, ask: Ask, tried: Int, t: Int) -> Bool {
  (outcome, then) =
    (ask.tried.get(tried) else return false, ask.asked_at_try.get(tried) else return false)
  if then.folder != ask.details.folder or then.area_id != ask.details.area_id { return false }

  (tried_day, own_day) = (@tapes[tried].details.taken_on, @tapes[t].details.taken_on)
  complaint = ask.complaints.get(tried)
  if complaint == some(:lacks_latest_work) { return own_day < tried_day }
  (outcome is :missing | :spoiled or complaint == some(:damaged_too))
    and ask.details.last_changed < tried_day < own_day
}

pub fn Model.likely(self, ask: Ask) -> List<Int> {
  @candidates(ask).filter(t => not @positions().any(tried => @tells_against(ask, tried, t)))
}

pub fn Model.likely_last_chance(self, ask: Ask) -> Date? {
  @likely(ask).map(t => @tapes[t].details.erases_on).max()
}

// Returns the overdue tapes that someone should look for. If there's no candidate, that's all that
// fit. If there are only unlikely ones, it's those that moving the date would make likely.
pub fn Model.worth_a_look(self, ask: Ask) -> List<Int> {
  if not @likely(ask).is_empty() { return [] }
  var moved = copy self
  for edit tape in moved.tapes { tape.details.erases_on = day(9_999) }
  if @candidates(ask).is_empty() { moved.candidates(ask) } else { moved.likely(ask) }
}

// Takes some tapes away, and says whether that calls for a warning about the likely last chance.
pub fn Model.loses_likely_time_without(self, ask: Ask, lost: [Int]) -> Bool {
  if @likely(ask) == @candidates(ask) { return false }
  @without(lost).likely_last_chance(ask) != @likely_last_chance(ask)
    or @worth_a_look(ask).any(t => lost.has(t))
}

pub fn Model.try_next(self, ask: Ask, who: Person) -> Int? {
  if not who.is_operator() or ask.offer is not none { return none }
  var left = @likely(ask).filter(t => (ask.held.get(t) else who) == who)
  while left.size > 2 { left = left[1..left.size - 1].list() }
  left.pop()
}

// Returns the tapes in the "Due for erasure" tab. Each label is a T and a number, so a shorter one
// has a lower number.
pub fn Model.due(self) -> List<Int> {
  @positions()
    .filter(t => not (@tapes[t].is_erased or @tapes[t].is_removed))
    .filter(t => @tapes[t].details.erases_on <= day(@today))
    .sorted_by(t => {
      details = @tapes[t].details
      (details.erases_on, details.label.size, Text(details.label))
    })
}

pub fn Model.stage(self, ask: Ask) -> Stage {
  match ask.ending {
    some(:recovered) => :recovered
    some(:lost) => :lost
    some(:closed) => :closed
    none if ask.offer is not none => :to_confirm
    none if @candidates(ask).is_empty() => :nothing_left
    none => if ask.held.is_empty() { :queued } else { :in_progress }
  }
}

// ## What people do

pub type TapeStep = edit_to(BackupDetails) | erase | put_back | remove

// These are an operator's, with one tape for one request.
pub type WorkStep = reserve | release | record(Outcome) | undo

pub type AskStep =
  | correct(RequestDetails)
  | say
  | confirm
  | turn_down(Complaint)
  | accept_loss
  | close
  | reopen

pub type Step =
  | list(BackupDetails)
  | ask(RequestDetails)
  | on_tape(t: Int, step: TapeStep)
  | erase_due
  | on_ask(a: Int, step: AskStep)
  | work(a: Int, t: Int, step: WorkStep)
  | next_day
  | restart

// Every message, reason and note has these words.
pub const words = "See /restores/ann"

// Returns the model after a step, or none if the step has to be refused.
pub fn Model.after(self, who: Person, step: Step) -> Model? {
  var next = copy self
  match step {
    :list(details) if who.is_operator() and @may_list(details, none) =>
      next.tapes.push(Tape { details })
    :ask(details) if details.noticed <= day(@today) =>
      next.asks.push(Ask { owner: who, details, events: [(who, :asked)] })
    :on_tape(t, it) if who.is_operator() => return @after_tape_step(who, t, it)
    :erase_due if who.is_operator() => for t in @due() {
      if next.after_tape_step(who, t, :erase) is some(marked) { next = marked }
    }
    :on_ask(a, it) if @asks[a].is_shown_to(who) => next.asks[a] = try @after_ask_step(who, a, it)
    :work(a, t, it) if who.is_operator() => next.asks[a] = try @after_work(who, a, t, it)
    :next_day => next.today += 1
    :restart => {}
    else => return none
  }

  // A researcher's words wait until someone else has done something on their request's screen.
  if step is :on_ask(a, _) | :work(a, _, _) and next.asks[a] != @asks[a] {
    if who != @asks[a].owner {
      next.asks[a].is_unanswered = false
    } else if step is :on_ask(_, :say | :turn_down(_)) {
      next.asks[a].is_unanswered = true
    }
  }

  next
}

fn Model.may_list(self, details: BackupDetails, own: Int?) -> Bool {
  details.taken_on <= day(@today) and @positions().all(t => {
    tape = @tapes[t]
    t == own or tape.is_erased or tape.is_removed or tape.details.label != details.label
  })
}

fn Model.after_tape_step(self, who: Person, t: Int, step: TapeStep) -> Model? {
  Tape { details, is_erased, is_removed } = @tapes[t]
  if is_removed { return none }

  var next = copy self
  match step {
    :edit_to(new) if not is_erased and @may_list(new, t) => {
      if @is_held(t) and new.area_ids.sorted() != details.area_ids.sorted() { return none }
      if @is_held(t) and new.taken_on != details.taken_on { return none }
      if new.label != details.label and @is_held_by_another(t, who) { return none }
      next.tapes[t].details = new
    }
    :erase if not is_erased and not @is_held_by_another(t, who) => {
      next.tapes[t].is_erased = true
      for edit ask in next.asks {
        if @would_fit(ask, t) { ask.events.push((who, :erased(details.label))) }
        _ = ask.held.swap_remove(t)
      }
    }
    :put_back if is_erased and @may_list(details, t) => next.tapes[t].is_erased = false
    :remove if @asks.all(ask => not ask.held.has(t) and not ask.tried.has(t)) =>
      next.tapes[t].is_removed = true
    else => return none
  }

  if step is :erase | :remove {
    for a, ask in @asks {
      has_lost_last = not @candidates(ask).is_empty() and next.candidates(next.asks[a]).is_empty()
      if has_lost_last and ask.offer is none and ask.owner != who {
        next.asks[a].told_none_left += 1
      }
    }
  }

  next
}

fn Model.after_work(self, who: Person, a: Int, t: Int, step: WorkStep) -> Ask? {
  var ask = copy @asks[a]
  (label, holder, is_candidate) =
    (@tapes[t].details.label, @asks[a].held.get(t), @candidates(ask).has(t))
  match step {
    :reserve if is_candidate and holder is none => {
      ask.held[t] = who
      ask.events.push((who, :reserved(label)))
    }
    :release => return @released(ask, who, [t])
    :record(:damaged) => return none
    :record(outcome) if is_candidate and ask.offer is none and (holder else who) == who => {
      ask.tried[t] = outcome
      ask.asked_at_try[t] = ask.details
      _ = ask.held.swap_remove(t)
      if outcome is :good { ask.offer = t }
      ask.events.push((who, :tried(label, outcome, words)))
    }
    :undo if ask.ending is none => if ask.tried.swap_remove(t) is not none {
      if ask.offer == t { ask.offer = none }
      _ = ask.complaints.swap_remove(t)
      ask.events.push((who, :undid_try(label)))
    }
    else => return none
  }

  ask
}

fn Model.after_ask_step(self, who: Person, a: Int, step: AskStep) -> Ask? {
  var ask = copy @asks[a]
  (is_own, is_open, stage) = (who == ask.owner, ask.ending is none, @stage(ask))
  match step {
    :correct(new) if is_own and is_open and ask.offer is none and new.noticed <= day(@today) => {
      if new != ask.details { ask.events.push((who, :corrected(ask.details))) }
      ask.details = new
    }
    :say if is_open => ask.events.push((who, :said(words)))
    :confirm if is_own and stage is :to_confirm => ask.end(who, :recovered, :confirmed)
    :turn_down(complaint) if is_own and stage is :to_confirm => {
      ask.complaints[try ask.offer] = complaint
      ask.offer = none
      ask.events.push((who, :turned_down_as(complaint, words)))
    }
    :accept_loss if is_own and stage is :nothing_left => ask.end(who, :lost, :accepted_loss)
    :close if is_open => ask.end(who, :closed, :closed(words))
    :reopen if not is_open and (is_own or stage is :closed) => ask.end(who, none, :reopened)
    else => return none
  }

  @released(ask, who, @positions().filter(t => not @would_fit(ask, t)))
}

fn Ask.end(edit self, who: Person, ending: Ending?, what: Happening) {
  @ending = ending
  @events.push((who, what))
}

// Returns none if one of these tapes is held by someone whose reservation `who` can't end.
fn Model.released(self, take ask: Ask, who: Person, tapes: [Int]) -> Ask? {
  for t in tapes {
    holder = ask.held.swap_remove(t) else continue
    if who != holder and who != ask.owner and who is not :admin { return none }
    ask.events.push((who, :released(@tapes[t].details.label)))
  }

  ask
}
