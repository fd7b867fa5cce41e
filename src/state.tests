// These tests break each rule in `State.rules` on purpose. The mutations never do, so nothing else
// would notice if a rule were weakened or removed.
import ../share/money { Amount, Sum, Usd }
import ./people
import ./rows { Answer, Closing, Ending, Names, Poll, Prose, RemarkText, Restriction, Stage, Title }
import ./settlement { Decision, Motion, Settlement }

const start = Moment.epoch()
const deadline = start + 48h
const poll = Poll { closes_at: deadline, quorum: 3 }

// The budget "b" has two lines, and Ann proposes moving $60 from one to the other, which Cy has
// remarked on. If voting is open, three members have said yes.
fn sample(stage: Stage = :proposing) -> State {
  var db = State {}
  db.budgets.insert("b", Budget { title: "2027", introduction: "", stage })
  organ = Restriction { amount: 30, purpose: "Organ" }
  db.lines.insert(("b", "music"), Line { ..plain_line(100), restriction: organ })
  db.lines.insert(("b", "youth"), plain_line(50))
  db.amendments.insert(("b", 1), amendment_by("ann"))
  db.remarks.insert(("b", 1, "cy"), remark_saying("Hear, hear."))
  if stage is :voting(_) {
    for i in 0..3 { put_ballot(edit db, "v{i}", "v{i}") }
  }

  db
}

fn plain_line(amount: Amount) -> Line { Line { name: "Line", note: "", amount, restriction: none } }

fn amendment_by(proposer_id: Str) -> Amendment {
  Amendment { proposer_id, from_id: "music", to_id: "youth", sum: 60, reason: "Camp" }
}

fn remark_saying(text: RemarkText) -> Remark {
  Remark { text, at: start, about: amendment_by("ann").move() }
}

// Who makes a change, and when. It has no accounts, until a test adds them with `add_person`.
fn made_by(user_id: Str, role: Role, now: Moment = start) -> saved_state.Tx {
  saved_state.fake_tx(user_id, now, role.rank())
}

// The name of the first rule that refuses an edit, or none if it's allowed.
fn broken_rule(before: State, take tx: saved_state.Tx, make_edit: fn(edit State)) -> Text? {
  var after = copy before
  make_edit(edit after)
  saved_state.run_rules(before, after, edit tx)
  tx.broken_rule.map(rule => Text(rule.text()))
}

fn is_allowed(before: State, take tx: saved_state.Tx, make_edit: fn(edit State)) -> Bool {
  broken_rule(before, tx, make_edit) is none
}

test "only a treasurer can set someone else's name" {
  expect is_allowed(sample(), made_by("ann", :member), db => db.names.put("ann", "Ann"))
  expect not is_allowed(sample(), made_by("bo", :member), db => db.names.put("ann", "Ann"))
  expect is_allowed(sample(), made_by("bo", :treasurer), db => db.names.put("ann", "Ann"))
}

test "a name that's entered or changed has no disguise" {
  (is_line, old_name) = (each(false, true), each("", "Ann", "Ann\u{2800}"))
  var before = sample()
  if Title.of(old_name) is some(name) {
    before.lines.put(("b", "roof"), Line { ..plain_line(5), name })
    before.names.put("ann", name)
  }

  broken = broken_rule(before, made_by("ann", :treasurer), db => {
    if is_line {
      db.lines.put(("b", "roof"), Line { ..plain_line(7), name: "Ann\u{2800}" })
    } else {
      db.names.put("ann", "Ann\u{2800}")
    }
  })

  expect broken
    == if old_name == "Ann\u{2800}" {
      none
    } else {
      "a name that's entered or changed has no disguise"
    }
}

test "only a treasurer can change a budget or its lines" {
  role = each(Role.member, Role.treasurer)
  budget = Budget { title: "2027", introduction: "", stage: :drafting }
  expect is_allowed(sample(), made_by("bo", role), db => db.budgets.put("new", budget))
    == (role is :treasurer)
  expect is_allowed(
    sample(),
    made_by("bo", role),
    db => db.lines.put(("b", "music"), plain_line(7)),
  ) == (role is :treasurer)
}

test "a member changes only their own amendments" {
  expect is_allowed(
    sample(),
    made_by("bo", :member),
    db => db.amendments.put(("b", 2), amendment_by("bo")),
  )
  expect not is_allowed(
    sample(),
    made_by("bo", :waiting),
    db => db.amendments.put(("b", 2), amendment_by("bo")),
  )
  expect not is_allowed(
    sample(),
    made_by("bo", :admin),
    db => db.amendments.put(("b", 2), amendment_by("ann")),
  )
  expect not is_allowed(
    sample(),
    made_by("bo", :admin),
    db => db.amendments.put(("b", 1), amendment_by("bo")),
  )
  expect not is_allowed(
    sample(),
    made_by(each("ann", "bo"), :admin),
    db => db.amendments.remove(("b", 1)),
  )
}

test "a new mark names another standing amendment that shares a line" {
  (from_id, to_id, mark, qualifies) = each(
    ("music", "roof", 1, true),
    ("roof", "youth", 1, true),
    ("youth", "music", 1, false),
    ("music", "youth", 2, false),
    ("music", "youth", 3, false),
    ("music", "youth", 4, false),
  )
  var before = sample()
  before.amendments.put(("b", 2), amendment_by("bo"))
  before.amendments.put(("b", 3), Amendment { ..amendment_by("cy"), is_withdrawn: true })
  before.lines.put(("b", "roof"), plain_line(5))
  is_old = each(true, false)
  if is_old {
    before.amendments.put(("b", 2), Amendment { ..amendment_by("bo"), marks: [mark] })
  }

  marking = Amendment { ..amendment_by("bo"), from_id, to_id, marks: [mark] }
  rule = "a new mark names another standing amendment that shares a line"
  expect broken_rule(before, made_by("bo", :member), db => db.amendments.put(("b", 2), marking))
    == if qualifies or is_old { none } else { rule }
}

test "a line keeps its name while an amendment names it" {
  (id, is_withdrawn) = (each("music", "youth"), each(false, true))
  broken = broken_rule(sample(), made_by("ann", :admin), db => {
    db.amendments.put(("b", 1), Amendment { ..amendment_by("ann"), is_withdrawn })
    db.lines.put(("b", id), Line { ..plain_line(50), name: "Boat" })
  })

  expect broken
    == if is_withdrawn { none } else { "a line keeps its name while an amendment names it" }
}

test "a member proposes at most 50 amendments to a budget, counting those withdrawn" {
  (withdrawn, count) = (Amendment { ..amendment_by("bo"), is_withdrawn: true }, each(50, 51))
  broken = broken_rule(sample(), made_by("bo", :member), db => {
    for i in 0..count { db.amendments.put(("b", 2 + i), withdrawn) }
  })

  expect broken
    == if count > 50 { "a member proposes at most 50 amendments to a budget" } else { none }
}

test "a member changes only their own remarks" {
  remark = remark_saying("Hear, hear.")
  expect is_allowed(sample(), made_by("bo", :member), db => db.remarks.put(("b", 1, "bo"), remark))
  expect not is_allowed(
    sample(),
    made_by("bo", :waiting),
    db => db.remarks.put(("b", 1, "bo"), remark),
  )
  expect not is_allowed(
    sample(),
    made_by("bo", :admin),
    db => db.remarks.put(("b", 1, "ann"), remark),
  )
}

test "an amendment's lines are in its budget" {
  astray = Amendment { ..amendment_by("ann"), to_id: "boat" }
  expect not is_allowed(
    sample(),
    made_by("ann", :member),
    db => db.amendments.put(("b", 1), astray),
  )
  expect not is_allowed(
    sample(),
    made_by("tess", :treasurer),
    db => db.lines.remove(("b", each("music", "youth"))),
  )
}

fn can_move(from: Stage, to: Stage, now: Moment = start) -> Bool {
  is_allowed(sample(from), made_by("tess", :treasurer, now), db => set_stage(edit db, to))
}

fn set_stage(edit db: State, stage: Stage) {
  db.budgets.put("b", Budget { title: "2027", introduction: "", stage })
}

test "a budget only goes forward" {
  voting = Stage.voting(poll)
  expect can_move(:drafting, :proposing) and can_move(:proposing, voting)
  expect not can_move(:proposing, :drafting) and not can_move(:drafting, voting)
  expect not can_move(voting, :proposing)
  expect not is_allowed(sample(voting), made_by("tess", :treasurer), db => db.budgets.remove("b"))

  extended = Stage.voting(Poll { ..poll, closes_at: deadline + 1h })
  expect can_move(voting, extended) and not can_move(extended, voting)
  expect not can_move(voting, extended, now: deadline)
  expect not can_move(voting, :voting(Poll { ..poll, quorum: 4 }))
}

test "a vote opens with 48 hours to run, though it can be extended by less" {
  expect can_move(:proposing, :voting(poll), now: start + 59s)
  late = each(start + 1m, deadline - 2s, deadline + 1h)
  expect broken_rule(
    sample(),
    made_by("tess", :admin, late),
    db => set_stage(edit db, :voting(poll)),
  ) == "a vote opens with 48 hours to run"
  extended = Poll { ..poll, closes_at: deadline + 1m }
  expect can_move(:voting(poll), :voting(extended), now: deadline - 1m)
}

test "a budget that has an amendment isn't deleted" {
  expect broken_rule(sample(), made_by("tess", :admin), db => db.budgets.remove("b"))
    == "a budget that has an amendment isn't deleted"
}

test "no line or amendment changes once voting opens" {
  stage = each(Stage.proposing, Stage.voting(poll))
  is_early = stage is :proposing
  withdrawn = Amendment { ..amendment_by("ann"), is_withdrawn: true }
  (line_id, number) = (each("music", "boat"), each(1, 2))
  expect is_allowed(
    sample(stage),
    made_by("ann", :admin),
    db => db.lines.put(("b", line_id), plain_line(7)),
  ) == is_early
  expect is_allowed(
    sample(stage),
    made_by("ann", :admin),
    db => db.amendments.put(("b", number), withdrawn),
  ) == is_early
}

test "the change that opens voting can't also change a line or an amendment" {
  is_line = each(true, false)
  broken = broken_rule(sample(), made_by("ann", :admin), db => {
    set_stage(edit db, :voting(poll))
    if is_line {
      db.lines.put(("b", "youth"), plain_line(7))
    } else {
      db.amendments.put(("b", 1), Amendment { ..amendment_by("ann"), sum: 61 })
    }
  })

  expect broken == "no line or amendment changes once voting opens"
}

test "no title or introduction changes as voting opens, during it or as it closes" {
  (title, introduction): (Title, Prose) = each(("2028", ""), ("2027", "Giving is up."))
  revised = Budget { title, introduction, stage: :proposing }
  expect is_allowed(sample(), made_by("tess", :treasurer), db => db.budgets.put("b", revised))

  voting = Stage.voting(poll)
  for (from, to) in [(Stage.proposing, voting), (voting, voting), (voting, closed_with(40, 110))] {
    expect broken_rule(sample(from), made_by("tess", :treasurer), db => db.budgets.put("b", Budget {
      ..revised,
      stage: to,
    })) == "no title or introduction changes once voting opens"
  }
}

// Cy rewords a remark, or with none, takes it back.
fn set_remark(edit db: State, remark: Remark?) {
  key = ("b", 1, "cy")
  if remark is some(reworded) { db.remarks.put(key, reworded) } else { db.remarks.remove(key) }
}

test "no remark changes once voting ends" {
  remark: Remark? = each(none, remark_saying("On second thoughts, no."))
  (voting, closed, too_late) =
    (Stage.voting(poll), closed_with(40, 110), "no remark changes once voting ends")
  expect is_allowed(
    sample(each(Stage.proposing, voting)),
    made_by("cy", :member),
    db => set_remark(edit db, remark),
  )
  expect broken_rule(
    sample(voting),
    made_by("cy", :member, deadline),
    db => set_remark(edit db, remark),
  ) == too_late
  expect broken_rule(sample(closed), made_by("cy", :member), db => set_remark(edit db, remark))
    == too_late
  while_closing = broken_rule(sample(voting), made_by("cy", :treasurer), db => {
    set_remark(edit db, remark)
    set_stage(edit db, signed(closed, "cy", start))
  })

  expect while_closing == too_late
}

// Saves a ballot under the key of `voter`, with a yes for each of `numbers`.
fn put_ballot(edit db: State, voter: Str, owner: Str, numbers: [Int] = [1]) {
  answers = numbers.map(number => Answer { number, is_yes: true })
  db.ballots.put(("b", voter), Private(owner, Ballot { answers }))
}

test "a member has one ballot, which nobody else can touch" {
  voting = Stage.voting(poll)
  expect is_allowed(sample(voting), made_by("bo", :member), db => put_ballot(edit db, "bo", "bo"))
  expect not is_allowed(
    sample(voting),
    made_by("bo", :waiting),
    db => put_ballot(edit db, "bo", "bo"),
  )
  expect not is_allowed(
    sample(voting),
    made_by("bo", :admin),
    db => put_ballot(edit db, "ann", each("ann", "bo")),
  )
  expect not is_allowed(
    sample(voting),
    made_by("bo", :admin),
    db => put_ballot(edit db, "bo", "ann"),
  )
  expect not is_allowed(
    sample(voting),
    made_by(each("bo", "v0"), :admin),
    db => db.ballots.remove(("b", "v0")),
  )
}

test "a ballot is only cast or changed while voting is open" {
  expect not is_allowed(sample(), made_by("bo", :member), db => put_ballot(edit db, "bo", "bo"))
  expect not is_allowed(
    sample(:voting(poll)),
    made_by("bo", :member, deadline),
    db => put_ballot(edit db, "bo", "bo"),
  )
}

test "the change that closes voting can't also cast a ballot" {
  broken = broken_rule(sample(:voting(poll)), made_by("tess", :treasurer), db => {
    put_ballot(edit db, "tess", "tess")
    set_stage(edit db, closed_with(40, 110, [decision(60, 4)]))
  })

  expect broken == "a ballot is only cast or changed while voting is open"
}

test "a ballot answers every amendment" {
  numbers: List<Int> = each([], [2], [1, 1])
  expect not is_allowed(
    sample(:voting(poll)),
    made_by("bo", :member),
    db => put_ballot(edit db, "bo", "bo", numbers),
  )
}

// The right result moves $60 from Music's $100, of which $30 is restricted, to Youth's $50.
fn closed_with(music: Usd, youth: Usd, decisions: List<Decision> = [decision(60, 3)]) -> Stage {
  amounts = Map<Text, Usd>.of_pairs([("music", music), ("youth", youth)])
  closed_by(:counted(Settlement { amounts, decisions }))
}

// Tess has closed it early.
fn closed_by(ending: Ending) -> Stage { :closed(Closing { at: start, by: "tess", ending }) }

fn signed(stage: Stage, by: Text?, at: Moment) -> Stage {
  :closed(closing) = stage else panic("only a closed budget is signed")
  :closed(Closing { ..closing, by, at })
}

fn at_deadline(stage: Stage) -> Stage { signed(stage, none, poll.closes_at) }

fn decision(sum: Sum, yes: Size) -> Decision {
  motion = Motion { number: 1, from_id: "music", to_id: "youth", sum, yes, no: 0 }
  Decision { motion, verdict: :applied }
}

test "only a treasurer closes a vote before its deadline, and it stays closed" {
  (voting, closed) = (Stage.voting(poll), closed_with(40, 110))
  expect can_move(voting, closed)
  expect not is_allowed(
    sample(voting),
    made_by("", :waiting, deadline - 1m),
    db => set_stage(edit db, at_deadline(closed)),
  )
  expect is_allowed(
    sample(voting),
    made_by("", :waiting, deadline),
    db => set_stage(edit db, at_deadline(closed)),
  )
  expect not can_move(closed_by(:no_quorum(3)), each(voting, closed_by(:no_quorum(4))))
  expect not can_move(voting, closed_by(:no_quorum(4)))
}

test "a vote keeps the roll that it opened with, and doesn't end early short of it" {
  of_four = Stage.voting(Poll { ..poll, opening_roll: 4 })
  for (from, to) in [(Stage.proposing, of_four), (of_four, Stage.voting(poll))] {
    expect broken_rule(sample(from), made_by("tess", :treasurer), db => set_stage(edit db, to))
      == "a vote keeps the roll that it opened with"
  }

  expect not can_move(of_four, closed_with(40, 110))
  expect can_move(of_four, at_deadline(closed_with(40, 110)), now: deadline)
}

test "no vote ends early while a member who may vote hasn't" {
  (role, is_disabled, has_voted) = (each(Role.all), each(true, false), each(true, false))
  var tx = made_by("tess", :admin)
  id = people.add_person(edit tx, "dee", role, is_disabled)
  var before = sample(:voting(poll))
  if has_voted { put_ballot(edit before, id, id) }
  closed = closed_with(40, 110, [decision(60, if has_voted { 4 } else { 3 })])
  rule = "no vote ends early while a member who may vote hasn't"
  expect broken_rule(before, tx, db => set_stage(edit db, closed))
    == if has_voted or is_disabled or role is :waiting { none } else { rule }
}

test "ballots are counted just if they reach the quorum" {
  needs_four = Stage.voting(Poll { ..poll, quorum: 4 })
  expect can_move(needs_four, at_deadline(closed_by(:no_quorum(4))), now: deadline)
  wrong =
    at_deadline(each(closed_with(40, 110), closed_by(:no_quorum(5)), closed_by(:no_amendments)))
  expect broken_rule(
    sample(needs_four),
    made_by("", :waiting, deadline),
    db => set_stage(edit db, wrong),
  ) == "ballots are counted just if they reach the quorum"
}

test "a result says who closed the budget, and when" {
  (by, at, now): (Text?, Moment, Moment) = each(
    (none, start, start),
    ("ann", start, start),
    ("tess", start + 1m, start),
    ("tess", deadline, deadline),
    (none, deadline + 1h, deadline + 1h),
  )
  wrong = signed(closed_with(40, 110), by, at)
  expect broken_rule(
    sample(:voting(poll)),
    made_by("tess", :treasurer, now),
    db => set_stage(edit db, wrong),
  ) == "a result says who closed the budget, and when"
}

// Tess changes a budget whose people have names.
fn broken_with_names(was: Budget, budget: Budget) -> Text? {
  var before = sample(was.stage)
  before.budgets.put("b", was)
  for id, name in names_of(["ann", "bo", "cy", "tess"]) { before.names.put(id, name) }
  broken_rule(before, made_by("tess", :treasurer), db => db.budgets.put("b", budget))
}

fn names_of(ids: List<UserName>) -> Names { Map.of(ids, id => (Text(id), id)) }

test "a budget keeps its proposers' names from the opening of its vote" {
  draft = Budget { title: "2027", introduction: "", stage: :proposing }
  open = Budget { ..draft, stage: :voting(poll), proposer_names: names_of(["ann"]) }
  expect broken_with_names(draft, open) is none

  proposer_names =
    each(names_of([]), names_of(["ann", "bo"]), Map<Text, UserName>.of_pairs([("ann", "bo")]))
  expect broken_with_names(each(draft, open), Budget { ..open, proposer_names })
    == "a budget keeps its proposers' names from the opening of its vote"
}

test "a closed budget keeps the names of its day" {
  open = Budget { title: "2027", introduction: "", stage: :voting(poll) }
  :closed(closing) = closed_with(40, 110) else panic("that's closed")
  var names = names_of(["ann", "cy", "tess"])
  expect broken_with_names(open, Budget { ..open, stage: :closed(Closing { ..closing, names }) })
    is none

  if each(true, false) {
    _ = names.swap_remove(each("ann", "cy", "tess"))
  } else {
    names[each("bo", "tess")] = "bo"
  }

  expect broken_with_names(open, Budget { ..open, stage: :closed(Closing { ..closing, names }) })
    == "a closed budget keeps the names of its day"
}

test "only a treasurer reminds, and only a voter in an open vote" {
  voting = Stage.voting(poll)
  (sender, stage, now, role, is_disabled, is_permitted) = each(
    (Role.treasurer, voting, deadline - 1ms, Role.member, false, true),
    (Role.member, voting, start, Role.member, false, false),
    (Role.admin, Stage.proposing, start, Role.member, false, false),
    (Role.admin, voting, deadline, Role.member, false, false),
    (Role.admin, closed_with(40, 110), start, Role.member, false, false),
    (Role.admin, voting, start, Role.waiting, false, false),
    (Role.admin, voting, start, Role.member, true, false),
  )
  var tx = made_by("tess", sender, now)
  key = ("b", people.add_person(edit tx, "ann", role, is_disabled))
  rule = "only a treasurer reminds, and only a voter in an open vote"
  expect broken_rule(sample(stage), tx, db => db.reminders.put(key, now))
    == if is_permitted { none } else { rule }
}

test "nobody is reminded of one vote twice within 24 hours" {
  (now, saved, is_permitted) = each<(Moment, Moment?, Bool)>(
    (start + 24h, start + 24h, true),
    (start + 24h - 1ms, start + 24h - 1ms, false),
    (start + 1h, start + 24h, false),
    (start + 25h, start + 24h, false),
    (start + 25h, none, false),
  )
  var before = sample(:voting(poll)), tx = made_by("tess", :admin, now)
  key = ("b", people.add_person(edit tx, "ann", :member))
  before.reminders.put(key, start)
  broken = broken_rule(before, tx, db => {
    if saved is some(at) { db.reminders.put(key, at) } else { db.reminders.remove(key) }
  })

  expect broken
    == if is_permitted { none } else { "nobody is reminded of one vote twice within 24 hours" }
}

test "a count has three ballots or more, and omits none" {
  (is_short, start_of_store) = (each(true, false), State {})
  var db = sample(closed_with(40, 110, [decision(60, 2)]))
  for voter in ["ann", "bo"] { put_ballot(edit db, voter, voter) }
  if not is_short { put_ballot(edit db, "cy", "cy", numbers: []) }
  expect invariants.results_are_sound(start_of_store, db)
  expect not invariants.counts_are_whole(start_of_store, db)
}

// audit.tests has more ways to be wrong.
test "a result keeps the total and the restrictions, and omits nothing" {
  wrong = each(
    closed_with(40, 110.01),
    closed_with(29.99, 120.01),
    closed_with(40, 110, []),
    closed_with(40, 110, [decision(59, 3)]),
    closed_with(40, 110, [decision(60, 2)]),
    closed_by(:no_quorum(3)),
    closed_by(:no_amendments),
  )
  expect can_move(:voting(poll), at_deadline(closed_with(40, 110)), now: deadline)
  expect not can_move(:voting(poll), at_deadline(wrong), now: deadline)
}
