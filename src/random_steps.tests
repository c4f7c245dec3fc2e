// Five people take random steps on the real server, and after each it has to agree with the plain
// model in model.tests.
import calls { Edit, Seen }
import random { Rng }
import server/scenarios { Checkpoint, TestClient, checkpoint, kill, start, wait }
import ./access { BackupAction, RequestAction }
import ./backups { BackupFacts }
import ./desk { Desk, backup_details, day, open_desk, request_details, whole_history }
import ./due { DueFacts, DueList }
import ./findings
import ./history
import ./main { play }
import ./model { AskStep, Model, Person, Step, TapeStep, WorkStep, words }
import ./needs { EarlierChances, Warning }
import ./queue
import ./requests
import ./reservations
import ./results
import ./rows { BackupDetails, Complaint, Outcome, RequestDetails }
import ./tries

// The ids are the server's, in the order of the model's tapes and asks.
data Run {
  desk: Desk,
  model: Model = Model {},
  tape_ids: List<Text> = [],
  ask_ids: List<Text> = [],
}

fn Run.client(self, who: Person) -> TestClient {
  match who {
    :ann => copy @desk.ann
    :bo => copy @desk.bo
    :olga => copy @desk.olga
    :omar => copy @desk.omar
    :admin => copy @desk.admin
  }
}

fn name_of(who: Person) -> Text {
  if who is :admin { "Admin" } else { who.name }
}

// ## Taking a step

// Returns whether it was allowed.
fn Run.take_step(edit self, who: Person, step: Step) -> Bool {
  next = @model.after(who, step)
  if next is some(model) {
    @send(who, step)
    @model = model
  } else {
    kinds = @refusals_of(who, step)
    expect @send(who, step) fails e and kinds.has("{e.kind.name}")
  }

  next is not none
}

fn Run.refusals_of(self, who: Person, step: Step) -> List<Text> {
  match step {
    :list(_) | :on_tape(_, _) | :erase_due | :work(_, _, _) if not who.is_operator() => [
      "forbidden",
    ]
    :on_ask(a, _) if not @model.asks[a].is_shown_to(who) => ["not_found"]
    :on_tape(t, _) if @model.tapes[t].is_removed => ["not_found"]
    :work(a, t, _) if @model.tapes[t].is_removed and @model.asks[a].ending is none => ["not_found"]
    else => ["invalid", "forbidden"]
  }
}

// Each is sent from a screen that's up to date.
fn Run.send(edit self, who: Person, step: Step) {
  client = @client(who)
  match step {
    :list(details) => @tape_ids.push(client.send(Server.backups.add(details)))
    :ask(details) => @ask_ids.push(client.send(Server.requests.add(details)))
    :on_tape(t, it) => @send_tape_step(client, t, it)
    :erase_due => client.send(Server.due.mark_erased(Seen.of(@due_list(who).facts)))
    :on_ask(a, it) => @send_ask_step(client, a, it)
    :work(a, t, it) => @send_work(client, a, t, it)
    :next_day => wait(24h)
    :restart => {
      kill()
      start([])
    }
  }
}

fn Run.send_tape_step(self, client: TestClient, t: Int, step: TapeStep) {
  facts = @facts_of(t)
  match step {
    :edit_to(new) => _ = client.send(Server.backups.update(facts.id, Edit.of(facts.details, new)))
    :erase => client.send(Server.backups.mark_erased(Seen.of(facts)))
    :put_back => client.send(Server.backups.put_back(Seen.of(facts)))
    :remove => client.send(Server.backups.remove(Seen.of(facts)))
  }
}

fn Run.send_ask_step(self, client: TestClient, a: Int, step: AskStep) {
  (id, was) = (@ask_ids[a], @model.asks[a].details)
  seen = @desk.seen(id)
  match step {
    :correct(new) => _ = client.send(Server.requests.update(id, Edit.of(was, new)))
    :say => client.send(Server.history.say(id, words))
    :confirm => client.send(Server.results.confirm(seen))
    :turn_down(complaint) => client.send(Server.results.turn_down(seen, complaint, words))
    :accept_loss => client.send(Server.results.accept_loss(seen))
    :close => client.send(Server.results.close(seen, words))
    :reopen => client.send(Server.results.reopen(seen))
  }
}

fn Run.send_work(self, client: TestClient, a: Int, t: Int, step: WorkStep) {
  (id, tape, ask) = (@ask_ids[a], @tape_ids[t], @model.asks[a])
  client.send(match step {
    :reserve => Server.reservations.reserve(id, tape)
    :release => Server.reservations.release(id, tape, Seen.of(ask.held.get(t).map(name_of)))
    :record(outcome) => Server.tries.record(id, tape, Seen.of(ask.details), outcome, words)
    :undo => Server.tries.undo(id, tape, Seen.of(ask.tried.get(t) else Outcome.good))
  })
}

// ## Comparing the screens with the model

fn Run.asks_where(self, is_wanted: fn(model.Ask) -> Bool) -> List<Int> {
  List.filled_by(@ask_ids.size, a => a).filter(a => is_wanted(@model.asks[a]))
}

fn Run.warning_for(self, lost: [Int]) -> Warning {
  last_for = @asks_where(ask => {
    lost.any(t => @model.would_fit(ask, t)) and @model.candidates(ask).all(t => lost.has(t))
  })

  earlier = @model.earlier_chances_without(lost)
  Warning {
    last_for: last_for.map(a => @ask_ids[a]),
    brings_forward: earlier.min()
      .map(earliest => EarlierChances { request_count: earlier.size, earliest }),
    last_likely_for: @asks_where(ask => @model.loses_likely_time_without(ask, lost))
      .map(a => @ask_ids[a]),
  }
}

fn Run.facts_of(self, t: Int) -> BackupFacts {
  BackupFacts {
    id: @tape_ids[t],
    details: @model.tapes[t].details,
    is_erased: @model.tapes[t].is_erased,
    warning: @warning_for([t]),
  }
}

fn Run.due_list(self, who: Person) -> DueList {
  marked = @model.due().filter(t => @model.after(who, :on_tape(t, :erase)) is not none)
  left_out = @model.due().filter(t => not marked.has(t))
  DueList {
    today: day(@model.today),
    facts: DueFacts {
      ids: marked.sorted().map(t => @tape_ids[t]),
      left_out: left_out.sorted().map(t => @tape_ids[t]),
      warning: @warning_for(marked),
    },
    labels: marked.map(t => Text(@model.tapes[t].details.label)),
    left_out_labels: left_out.map(t => Text(@model.tapes[t].details.label)),
  }
}

fn Run.expect_same_lists(self, who: Person) {
  mine = @client(who).send(Server.requests.mine(1)).requests
  expect mine.map(it => it.id).sorted()
    == @asks_where(ask => ask.owner == who).map(a => @ask_ids[a])

  rows = @asks_where(ask => ask.ending is none).map(a => {
    dates = @model.candidates(@model.asks[a]).map(t => @model.tapes[t].details.erases_on)
    (@ask_ids[a], @model.stage(@model.asks[a]), dates.max(), dates)
  })

  queued = @desk.olga.send(Server.queue.open())
  expect queued.unanswered
    == @asks_where(ask => ask.ending is none and ask.is_unanswered).map(a => @ask_ids[a])
  expect queued.calling_for_a_look
    == @asks_where(ask => ask.offer is none and not @model.worth_a_look(ask).is_empty())
      .map(a => @ask_ids[a])
  expect queued.requests.map(it => (it.id, it.stage, it.last_chance, it.erase_dates))
    == rows.sorted_by(row => row.2 else day(9_999))

  operator = if who.is_operator() { who } else { Person.omar }
  expect @client(operator).send(Server.due.list()) == @due_list(operator)
  on_shelf =
    @model.positions().filter(t => not @model.tapes[t].is_erased and not @model.tapes[t].is_removed)
  listed = @client(operator).send(Server.backups.list(false)).backups
  expect listed.map(it => (it.facts, it.needed_by.map(need => need.request_id), it.may_erase))
    == on_shelf.map(
      t => (
        @facts_of(t),
        @asks_where(ask => @model.would_fit(ask, t)).map(a => @ask_ids[a]),
        @model.after(operator, :on_tape(t, :erase)) is not none,
      )
    )
}

fn Run.expect_same_request(self, who: Person, a: Int) {
  (id, ask) = (@ask_ids[a], @model.asks[a])
  viewer = if ask.is_shown_to(who) { who } else { ask.owner }
  client = @client(viewer)
  expect whole_history(client, id).map(it => (it.who, it.is_researchers, it.what))
    == ask.events.map(((actor, what)) => (name_of(actor), actor == ask.owner, what))

  shown = client.send(Server.requests.one(id))
  expect (shown.details, shown.summary.stage) == (ask.details, @model.stage(ask))
  expect shown.summary.likely_last_chance == @model.likely_last_chance(ask)
  expect shown.situation.offer?.backup_id == ask.offer.map(t => @tape_ids[t])
  expect shown.may == RequestAction.all.filter(action => @is_offered(viewer, a, action))

  found = client.send(Server.findings.for_request(id))
  expect found.candidates.map(it => (it.id, it.reserved_by, it.may)) == @model.candidates(ask)
    .map(t => (@tape_ids[t], ask.held.get(t).map(name_of), @work_on(viewer, a, t)))
  expect found.tried.sorted_by(it => it.id).map(it => (it.id, it.outcome, it.complaint, it.may))
    == ask.tried.keys()
      .sorted()
      .map(t => (@tape_ids[t], ask.tried.get(t), ask.complaints.get(t), @work_on(viewer, a, t)))

  expect found.worth_a_look.map(it => it.id).sorted()
    == @model.worth_a_look(ask).sorted().map(t => @tape_ids[t])
  expect found.try_next == @model.try_next(ask, viewer).map(t => @tape_ids[t])
  for i, t in @model.candidates(ask) {
    causes =
      @model.positions().filter(it => @model.tells_against(ask, it, t)).map(it => @tape_ids[it])
    expect if found.candidates[i].unlikely_by is some(named) {
      causes.has(named)
    } else {
      causes.is_empty()
    }
  }
}

fn Run.expect_same_mail(self, since: Checkpoint) {
  wait(1m)
  for a, ask in @model.asks {
    mail = since.outgoing_calls("MAIL {ask.owner.name}@example.com")
    expect mail.count(it => it.contains(@ask_ids[a]) and it.contains("No backup is left"))
      == ask.told_none_left
  }
}

fn Run.is_offered(self, who: Person, a: Int, action: RequestAction) -> Bool {
  step: AskStep = match action {
    :correct => :correct(@model.asks[a].details)
    :confirm => :confirm
    :turn_down => :turn_down(:something_else)
    :accept_loss => :accept_loss
    :reopen => :reopen
    // This is offered even if another's reservation is in the way, and the refusal says whose.
    :close => return @model.asks[a].ending is none
  }

  @model.after(who, :on_ask(a, step)) is not none
}

// Returns the steps that are allowed, and would change something.
fn Run.work_on(self, who: Person, a: Int, t: Int) -> List<BackupAction> {
  BackupAction.all.filter(action => {
    step: WorkStep = match action {
      :reserve => :reserve
      :release => :release
      :record_try => :record(:spoiled)
      :undo_try => :undo
    }

    @model.after(who, :work(a, t, step)) is some(next) and next != @model
  })
}

// ## Drawing steps
// Most are aimed at someone and something that they suit, so that the desk gets somewhere.

fn pick<T: Copy>(edit rng: Rng, choices: [T]) -> T { choices[rng.below(choices.size)] }

// Returns one of the likely choices three times in four, and otherwise any.
fn aim<T: Copy>(edit rng: Rng, likely: [T], all: [T]) -> T {
  pick(edit rng, if likely.is_empty() or rng.below(4) == 0 { all } else { likely })
}

fn Run.draw_backup(self, edit rng: Rng) -> BackupDetails {
  (home, projects) = (@desk.home, @desk.projects)
  areas: [List<Text>] = [[home], [projects], [projects, home]]
  taken = @model.today + 1 - rng.below(9 + @model.today)
  erases = max(taken, @model.today - 1 + rng.below(5))
  BackupDetails {
    ..backup_details("T{rng.below(40)}", home, taken, erases),
    area_ids: pick(edit rng, areas),
  }
}

fn Run.draw_candidate(self, edit rng: Rng, wanted: RequestDetails) -> BackupDetails {
  BackupDetails {
    ..@draw_backup(edit rng),
    area_ids: [wanted.area_id],
    taken_on: pick(edit rng, [wanted.last_changed, wanted.noticed]),
    erases_on: day(@model.today + rng.below(5)),
  }
}

fn Run.draw_request(self, edit rng: Rng) -> RequestDetails {
  noticed = @model.today + 1 - rng.below(6)
  request_details(
    "/x",
    pick(edit rng, [@desk.home, @desk.projects]),
    noticed - rng.below(9),
    noticed,
  )
}

fn Run.draw_tape_step(self, edit rng: Rng) -> Step {
  all = @model.positions()
  t = aim(edit rng, @model.asks.flat_map(ask => ask.held.keys()) + [pick(edit rng, all)], all)
  erased = all.filter(it => @model.tapes[it].is_erased)
  var was = copy @model.tapes[t].details
  rng.shuffle(edit was.area_ids)  // A form sends them in the order that they were ticked.
  new = @draw_backup(edit rng)
  match rng.below(8) {
    0 => :on_tape(t, :edit_to(new))
    1 => :on_tape(t, :edit_to(BackupDetails { ..was, erases_on: max(was.taken_on, new.erases_on) }))
    2 => :on_tape(t, :remove)
    3 | 4 if not erased.is_empty() => :on_tape(pick(edit rng, erased), :put_back)
    5 => :on_tape(t, :edit_to(BackupDetails { ..was, label: new.label }))
    else => :on_tape(t, :erase)
  }
}

fn Run.draw_work(self, edit rng: Rng, a: Int) -> Step {
  (ask, all) = (@model.asks[a], @model.positions())
  candidate = aim(edit rng, @model.candidates(ask) + ask.held.keys(), all)
  match rng.below(11) {
    0 | 1 => :work(a, aim(edit rng, ask.held.keys(), all), :release)
    2 => :work(a, aim(edit rng, ask.tried.keys(), all), :undo)
    3..=6 => :work(a, candidate, :record(aim(edit rng, [:good, :spoiled], Outcome.all)))
    else => :work(a, candidate, :reserve)
  }
}

fn Run.draw_ask_step(self, edit rng: Rng, a: Int) -> Step {
  correct = AskStep.correct(@draw_request(edit rng))
  turn_down = AskStep.turn_down(pick(edit rng, Complaint.all))
  likely: List<AskStep> = match @model.stage(@model.asks[a]) {
    :to_confirm => [:confirm, :confirm, turn_down]
    :nothing_left => [:accept_loss, correct]
    :queued | :in_progress => [correct, correct, :close, :say]
    :recovered | :lost | :closed => [:reopen]
  }

  :on_ask(a, aim(edit rng, likely, [
    correct,
    :say,
    :confirm,
    turn_down,
    :accept_loss,
    :close,
    :reopen,
  ]))
}

fn Run.draw_ask(self, edit rng: Rng) -> Int {
  busy = @asks_where(ask => @model.stage(ask) is :queued | :in_progress | :to_confirm)
  likely = if rng.below(3) == 0 { @asks_where(ask => ask.offer is not none) } else { busy }
  aim(edit rng, likely, @asks_where(_ => true))
}

fn Run.draw(self, edit rng: Rng, a: Int) -> (Person, Step) {
  operator = aim(edit rng, [:olga, :omar, :admin], Person.all)
  match rng.below(61) {
    0 => (operator, :next_day)
    1 => (operator, if rng.below(2) == 0 { :restart } else { :ask(@draw_request(edit rng)) })
    2 => (operator, :list(@draw_backup(edit rng)))
    3..=5 => (operator, :list(@draw_candidate(edit rng, @model.asks[a].details)))
    6..=14 => (operator, @draw_tape_step(edit rng))
    60 => (operator, :erase_due)
    15..=30 => (aim(edit rng, [@model.asks[a].owner], Person.all), @draw_ask_step(edit rng, a))
    else => (operator, @draw_work(edit rng, a))
  }
}

const kinds_of_step = 20

fn kind_of(step: Step) -> Text {
  match step {
    :on_tape(_, it) => it.name
    :on_ask(_, it) => it.name
    :work(_, _, it) => it.name
    else => step.name
  }
}

test "the server allows, offers and lists just what a plain model does" with scenarios {
  set_time_limit(5m)
  var rng = random.new(each(1..=6))
  play(() => {
    var run = Run { desk: open_desk() }
    since = checkpoint()
    while run.tape_ids.size < 8 { _ = run.take_step(:olga, :list(run.draw_backup(edit rng))) }

    // Olga is an operator who has lost a folder of her own.
    for who in [Person.ann, :bo, :olga] {
      while not run.take_step(who, :ask(run.draw_request(edit rng))) {}
    }

    // It goes on until each kind of step has been allowed at least once.
    var taken = Set<Text>()
    for count in 0..900 {
      if count >= 300 and taken.size == kinds_of_step { break }
      a = run.draw_ask(edit rng)
      (who, step) = run.draw(edit rng, a)
      if run.take_step(who, step) { taken.add(kind_of(step)) }
      run.expect_same_lists(who)
      run.expect_same_request(who, a)
    }

    for a in 0..run.ask_ids.size { run.expect_same_request(:admin, a) }
    expect taken.size == kinds_of_step
    run.expect_same_mail(since)
  })
}

// ## A crowded fortnight
// Those steps seldom leave a try with candidates on both sides. Here nearly every backup fits, and
// a correction often takes a request back to where it was.

fn Run.draw_close_backup(self, edit rng: Rng, label: Str) -> BackupDetails {
  BackupDetails {
    ..backup_details(label, @desk.home, -2 - rng.below(9), @model.today + rng.below(6)),
    area_ids: [@desk.home, @desk.projects],
  }
}

fn Run.draw_close_request(self, edit rng: Rng) -> RequestDetails {
  folder = pick(edit rng, ["/x", "/x", "/x", "/y"])
  area_id = aim(edit rng, [@desk.home], [@desk.projects])
  request_details(folder, area_id, -7 - rng.below(4), -1 - rng.below(4))
}

fn Run.draw_close(self, edit rng: Rng, a: Int) -> (Person, Step) {
  (ask, t, operator) =
    (@model.asks[a], pick(edit rng, @model.positions()), pick(edit rng, [Person.olga, :omar]))
  match rng.below(40) {
    0 => (operator, :next_day)
    1..=4 => (ask.owner, :on_ask(a, :correct(@draw_close_request(edit rng))))
    5..=11 => (operator, :on_tape(t, :edit_to(@draw_close_backup(edit rng, "T{t}"))))
    12..=15 => (operator, :on_tape(t, aim(edit rng, [:put_back], [:erase, :erase, :remove])))
    16..=30 if ask.offer is not none =>
      (ask.owner, :on_ask(a, :turn_down(pick(edit rng, Complaint.all))))
    16..=20 => (operator, :work(a, t, :undo))
    else => (operator, @draw_work(edit rng, a))
  }
}

test "the server learns from each try just what a plain model does" with scenarios {
  set_time_limit(5m)
  var rng = random.new(each(1..=4))
  play(() => {
    var run = Run { desk: open_desk() }, steps_with_doubt = 0
    since = checkpoint()
    for t in 0..14 {
      expect run.take_step(:olga, :list(run.draw_close_backup(edit rng, "T{t}")))
    }

    for who in [Person.ann, :olga] {
      expect run.take_step(who, :ask(run.draw_close_request(edit rng)))
    }

    for _ in 0..250 {
      a = rng.below(2)
      (who, step) = run.draw_close(edit rng, a)
      _ = run.take_step(who, step)
      run.expect_same_lists(who)
      run.expect_same_request(who, a)
      ask = run.model.asks[a]
      if run.model.likely(ask) != run.model.candidates(ask) { steps_with_doubt += 1 }
    }

    expect steps_with_doubt >= 50

    // This comes last, since it would thin the crowd.
    expect run.take_step(:olga, :next_day) and run.take_step(:omar, :erase_due)
    run.expect_same_lists(:omar)
    for a in 0..2 { run.expect_same_request(:omar, a) }
    run.expect_same_mail(since)
  })
}

// ## A neglected shelf
// Here all but one backup are kept for ten days, and nobody marks any erased until the end. So each
// request's candidates run out one by one, and the likely ones often go first.

test "as erase dates pass, the server points out and warns of just what a plain model does"
    with scenarios {
  set_time_limit(5m)
  var rng = random.new(each(1..=3))
  play(() => {
    var run = Run { desk: open_desk() }, looks_despite_candidates = 0
    for t in 0..14 {
      taken = -2 - rng.below(9)
      expect run.take_step(:olga, :list(backup_details("T{t}", run.desk.home, taken, taken + 10)))
    }

    expect run.take_step(:olga, :list(backup_details("T14", run.desk.home, -4, 30)))
    for a in 0..16 {
      expect run.take_step(:ann, :ask(run.draw_close_request(edit rng)))
      tried = aim(edit rng, run.model.candidates(run.model.asks[a]), run.model.positions())
      _ = run.take_step(:olga, :work(a, tried, :record(pick(edit rng, [:good, :missing]))))
      _ = run.take_step(:ann, :on_ask(a, :turn_down(pick(edit rng, Complaint.all))))
      _ = run.take_step(:olga, run.draw_work(edit rng, a))
    }

    for _ in 0..9 {
      expect run.take_step(:olga, :next_day)
      run.expect_same_lists(:olga)
      for a, ask in run.model.asks {
        run.expect_same_request(:ann, a)
        if not run.model.candidates(ask).is_empty() and not run.model.worth_a_look(ask).is_empty() {
          looks_despite_candidates += 1
        }
      }
    }

    expect looks_despite_candidates >= 3 and run.take_step(:omar, :erase_due)
    run.expect_same_lists(:omar)
  })
}
