// Several people take random steps on the real server, and after each it has to agree with a plain
// model of the brief. The model is kept apart from the server's code on purpose.
import calls { Seen }
import random
import server/scenarios { TestClient, wait }
import ./backups
import ./desk { Desk, backup_details, day, open_desk, request_details }
import ./findings
import ./main { play }
import ./queue
import ./requests
import ./reservations
import ./results

data Tape { id: Text, area: Text, taken: Int, erases: Int, is_erased: Bool = false }

// `tried` and `held` go by a tape's position, and `held` gives the operator's.
data Ask {
  id: Text,
  area: Text,
  changed: Int,
  noticed: Int,
  tried: Set<Int> = Set(),
  held: Map<Int, Int> = Map(),
  is_restored: Bool = false,
  has_ended: Bool = false,
}

data Model { tapes: List<Tape> = [], asks: List<Ask> = [], today: Int = 0 }

fn Model.is_candidate(self, ask: Ask, t: Int) -> Bool {
  tape = @tapes[t]
  is_there = not tape.is_erased and (tape.erases >= @today or @asks.any(it => it.held.has(t)))
  fits = tape.area == ask.area and ask.changed <= tape.taken <= ask.noticed
  is_there and fits and not ask.tried.has(t) and not ask.has_ended
}

fn Model.candidates(self, ask: Ask) -> List<Tape> {
  positions = List.filled_by(@tapes.size, t => t).filter(t => @is_candidate(ask, t))
  positions.map(t => @tapes[t]).sorted_by(tape => -tape.taken)
}

type Step = reserve | release | try_bad | try_good | erase | confirm | turn_down | reopen | next_day

// Takes a step as operator `who`, or as the researcher, and returns whether it's allowed.
fn Model.apply(edit self, step: Step, who: Int, a: Int, t: Int) -> Bool {
  var ask = copy @asks[a]
  match step {
    :reserve if @is_candidate(ask, t) and not ask.held.has(t) => ask.held[t] = who
    :release if (ask.held.get(t) else who) == who => _ = ask.held.swap_remove(t)
    :try_bad | :try_good
        if @is_candidate(ask, t) and not ask.is_restored and (ask.held.get(t) else who) == who => {
      ask.tried.add(t)
      _ = ask.held.swap_remove(t)
      ask.is_restored = step is :try_good
    }
    :confirm if ask.is_restored and not ask.has_ended => {
      ask.has_ended = true
      ask.held = Map()
    }
    :turn_down if ask.is_restored and not ask.has_ended => ask.is_restored = false
    :reopen if ask.has_ended => ask.has_ended = false
    :erase => return @erase(who, t)
    :next_day => @today += 1
    else => return false
  }

  @asks[a] = ask
  true
}

fn Model.erase(edit self, who: Int, t: Int) -> Bool {
  if @tapes[t].is_erased or @asks.any(ask => (ask.held.get(t) else who) != who) { return false }
  @tapes[t].is_erased = true
  for edit ask in @asks { _ = ask.held.swap_remove(t) }
  true
}

// Takes the same step on the server, from a screen that's up to date.
fn send(desk: Desk, operator: TestClient, step: Step, id: Str, tape: Str) {
  situation = Seen.of(desk.request(id).situation)
  holder = desk.backup(tape).needed_by.first_where(need => need.request_id == id)?.reserved_by
  match step {
    :reserve => operator.send(Server.reservations.reserve(id, tape))
    :release => operator.send(Server.reservations.release(id, tape, Seen.of(holder)))
    :try_bad => operator.send(desk.trying(id, tape, :damaged))
    :try_good => operator.send(desk.trying(id, tape, :good))
    :erase => operator.send(Server.backups.mark_erased(Seen.of(desk.backup(tape).facts)))
    :confirm => desk.ann.send(Server.results.confirm(situation))
    :turn_down => desk.ann.send(Server.results.turn_down(situation, "It's empty."))
    :reopen => desk.ann.send(Server.results.reopen(situation))
    :next_day => wait(24h)
  }
}

// Returns whether the screens would offer this step, or none if they don't say.
fn is_offered(desk: Desk, operator: TestClient, step: Step, id: Str, tape: Str) -> Bool? {
  shown = operator.send(Server.findings.for_request(id)).candidates.first_where(it => it.id == tape)
  may = desk.ann.send(Server.requests.one(id)).may
  match step {
    :reserve => shown?.may.has(:reserve) else false
    :try_bad | :try_good => shown?.may.has(:record_try) else false
    :release => if shown?.reserved_by is none { none } else { shown?.may.has(:release) }
    :erase => operator.send(Server.backups.list(false)).backups
      .any(it => it.facts.id == tape and it.may_erase)
    :confirm => may.has(:confirm)
    :turn_down => may.has(:turn_down)
    :reopen => may.has(:reopen)
    :next_day => none
  }
}

fn expect_to_agree(desk: Desk, model: Model) {
  for ask in model.asks {
    expect desk.ann.send(Server.findings.for_request(ask.id)).candidates.map(it => it.id)
      == model.candidates(ask).map(tape => tape.id)
  }

  deadlines = model.asks
    .filter(ask => not ask.has_ended)
    .map(ask => (ask.id, model.candidates(ask).map(tape => tape.erases).max()))
    .sorted_by(((_, last)) => last else 999)
  expect desk.olga.send(Server.queue.open()).requests.map(it => (it.id, it.last_chance))
    == deadlines.map(((id, last)) => (id, last.map(offset => day(offset))))
}

fn fill(desk: Desk, edit rng: random.Rng) -> Model {
  var model = Model {}
  for number in 0..8 {
    area = if number == 0 { copy desk.projects } else { copy desk.home }
    (taken, erases) = (-1 - number * 3 % 8, rng.below(7) - 1)
    id = desk.olga.send(Server.backups.add(backup_details("T{number}", area, taken, erases)))
    model.tapes.push(Tape { id, area, taken, erases })
  }

  for number in 0..3 {
    (changed, noticed) = (-5 - rng.below(5), -rng.below(4))
    id = desk.ann.send(
      Server.requests.add(request_details("/{number}", desk.home, changed, noticed))
    )
    model.asks.push(Ask { id, area: desk.home, changed, noticed })
  }

  model
}

// Erasing and waiting are rare, so that there's something left to do.
fn draw_step(edit rng: random.Rng) -> Step {
  common: [Step] = [
    :reserve, :reserve, :reserve, :release, :try_bad, :try_good, :confirm, :turn_down, :reopen,
  ]
  match rng.below(20) {
    0 => :next_day
    1 | 2 => :erase
    else => common[rng.below(common.size)]
  }
}

test "the server allows, offers and lists just what a plain model does" with scenarios {
  set_time_limit(3m)
  var rng = random.new(each(1, 2, 3, 4))
  play(() => {
    desk = open_desk()
    var model = fill(desk, edit rng)
    for _ in 0..80 {
      (step, who, a, t) = (draw_step(edit rng), rng.below(2), rng.below(3), rng.below(8))
      operator = if who == 0 { copy desk.olga } else { copy desk.omar }
      (id, tape) = (copy model.asks[a].id, copy model.tapes[t].id)
      is_allowed = model.apply(step, who, a, t)
      expect (is_offered(desk, operator, step, id, tape) else is_allowed) == is_allowed
      if is_allowed {
        send(desk, operator, step, id, tape)
      } else {
        expect send(desk, operator, step, id, tape) fails e and e.kind is :invalid | :forbidden
      }

      expect_to_agree(desk, model)
    }
  })
}
