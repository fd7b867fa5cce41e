// These tests break each rule in `State.rules` on purpose. The mutations never do, so nothing else
// would notice if a rule were weakened or removed. Each names the rule that has to refuse, or
// another could stand in for it.
import ../share/money { Amount, Sum, Usd }
import ./people
import ./rows { Answer, Closing, Ending, Names, Poll, Prose, RemarkText, Restriction, Stage, Title }
import ./settlement { Decision, Motion, Settlement }

const start = Moment.epoch()
const deadline = start + 48h
const poll = Poll { closes_at: deadline, quorum: 3 }

// The budget "b" has two lines, and Ann proposes moving $60 from one to the other, which Cy has
// remarked on. If voting is open, three members have said yes.
fn sample(stage: Stage = :proposing) -> State {
  var db = State {}
  db.budgets.insert("b", Budget { title: "2027", introduction: "", stage })
  organ = Restriction { amount: 30, purpose: "Organ" }
  db.lines.insert(("b", "music"), Line { ..plain_line(100), restriction: organ })
  db.lines.insert(("b", "youth"), plain_line(50))
  db.amendments.insert(("b", 1), amendment_by("ann"))
  db.remarks.insert(("b", 1, "cy"), remark_saying("Hear, hear."))
  if stage is :voting(_) {
    for i in 0..3 { put_ballot(edit db, "v{i}", "v{i}") }
  }

  db
}

fn plain_line(amount: Amount) -> Line { Line { name: "Line", note: "", amount, restriction: none } }

fn amendment_by(proposer_id: Str) -> Amendment {
  Amendment { proposer_id, from_id: "music", to_id: "youth", sum: 60, reason: "Camp" }
}

fn remark_saying(text: RemarkText) -> Remark {
  Remark { text, at: start, about: amendment_by("ann").move() }
}

// Who makes a change, and when. It has no accounts, until a test adds them with `add_person`.
fn made_by(user_id: Str, role: Role, now: Moment = start) -> saved_state.Tx {
  saved_state.fake_tx(user_id, now, role.rank())
}

// The name of the first rule that refuses an edit, or none if it's allowed.
fn broken_rule(before: State, take tx: saved_state.Tx, make_edit: fn(edit State)) -> Text? {
  var after = copy before
  make_edit(edit after)
  saved_state.run_rules(before, after, edit tx)
  tx.broken_rule.map(rule => Text(rule.text()))
}

// Tess takes the budget from one stage to another.
fn broken_by_moving(from: Stage, to: Stage, now: Moment = start) -> Text? {
  broken_rule(sample(from), made_by("tess", :treasurer, now), db => set_stage(edit db, to))
}

// The deadline's job ends the vote.
fn broken_by_job(from: Stage, to: Stage, now: Moment = deadline) -> Text? {
  broken_rule(sample(from), made_by("", :waiting, now), db => set_stage(edit db, at_deadline(to)))
}

fn set_stage(edit db: State, stage: Stage) {
  db.budgets.put("b", Budget { title: "2027", introduction: "", stage })
}

// Saves a ballot under the key of `voter`, with a yes for each of `numbers`.
fn put_ballot(edit db: State, voter: Str, owner: Str, numbers: [Int] = [1]) {
  answers = numbers.map(number => Answer { number, is_yes: true })
  db.ballots.put(("b", voter), Private(owner, Ballot { answers }))
}

// The right result moves $60 from Music's $100, of which $30 is restricted, to Youth's $50.
fn closed_with(music: Usd, youth: Usd, decisions: List<Decision> = [decision(60, 3)]) -> Stage {
  amounts = Map<Text, Usd>.of_pairs([("music", music), ("youth", youth)])
  closed_by(:counted(Settlement { amounts, decisions }))
}

// Tess has closed it early.
fn closed_by(ending: Ending) -> Stage { :closed(Closing { at: start, by: "tess", ending }) }

fn signed(stage: Stage, by: Text?, at: Moment) -> Stage {
  :closed(closing) = stage else panic("only a closed budget is signed")
  :closed(Closing { ..closing, by, at })
}

fn at_deadline(stage: Stage) -> Stage { signed(stage, none, poll.closes_at) }

fn decision(sum: Sum, yes: Size) -> Decision {
  motion = Motion { number: 1, from_id: "music", to_id: "youth", sum, yes, no: 0 }
  Decision { motion, verdict: :applied }
}

// ## Names

test "only a treasurer can set someone else's name" {
  (user_id, role, is_allowed) =
    each(("ann", Role.member, true), ("bo", Role.member, false), ("bo", Role.treasurer, true))
  expect broken_rule(sample(), made_by(user_id, role), db => db.names.put("ann", "Ann"))
    == if is_allowed { none } else { "only a treasurer can set someone else's name" }
}

test "a name that's entered or changed has no disguise" {
  (is_line, old_name) = (each(false, true), each("", "Ann", "Ann\u{2800}"))
  var before = sample()
  if Title.of(old_name) is some(name) {
    before.lines.put(("b", "roof"), Line { ..plain_line(5), name })
    before.names.put("ann", name)
  }

  broken = broken_rule(before, made_by("ann", :treasurer), db => {
    if is_line {
      db.lines.put(("b", "roof"), Line { ..plain_line(7), name: "Ann\u{2800}" })
    } else {
      db.names.put("ann", "Ann\u{2800}")
    }
  })

  rule = "a name that's entered or changed has no disguise"
  expect broken == if old_name == "Ann\u{2800}" { none } else { rule }
}

test "a line keeps its name while an amendment names it" {
  (id, is_withdrawn) = (each("music", "youth"), each(false, true))
  broken = broken_rule(sample(), made_by("ann", :admin), db => {
    db.amendments.put(("b", 1), Amendment { ..amendment_by("ann"), is_withdrawn })
    db.lines.put(("b", id), Line { ..plain_line(50), name: "Boat" })
  })

  expect broken
    == if is_withdrawn { none } else { "a line keeps its name while an amendment names it" }
}

// Tess changes a budget whose people have names.
fn broken_with_names(was: Budget, budget: Budget) -> Text? {
  var before = sample(was.stage)
  before.budgets.put("b", was)
  for id, name in names_of(["ann", "bo", "cy", "tess"]) { before.names.put(id, name) }
  broken_rule(before, made_by("tess", :treasurer), db => db.budgets.put("b", budget))
}

fn names_of(ids: List<UserName>) -> Names { Map.of(ids, id => (Text(id), id)) }

test "a budget keeps its proposers' names from the opening of its vote" {
  draft = Budget { title: "2027", introduction: "", stage: :proposing }
  open = Budget { ..draft, stage: :voting(poll), proposer_names: names_of(["ann"]) }
  expect broken_with_names(draft, open) is none

  proposer_names =
    each(names_of([]), names_of(["ann", "bo"]), Map<Text, UserName>.of_pairs([("ann", "bo")]))
  expect broken_with_names(each(draft, open), Budget { ..open, proposer_names })
    == "a budget keeps its proposers' names from the opening of its vote"
}

test "a closed budget keeps the names of its day" {
  open = Budget { title: "2027", introduction: "", stage: :voting(poll) }
  :closed(closing) = closed_with(40, 110) else panic("that's closed")
  var names = names_of(["ann", "cy", "tess"])
  expect broken_with_names(open, Budget { ..open, stage: :closed(Closing { ..closing, names }) })
    is none

  if each(true, false) {
    _ = names.swap_remove(each("ann", "cy", "tess"))
  } else {
    names[each("bo", "tess")] = "bo"
  }

  expect broken_with_names(open, Budget { ..open, stage: :closed(Closing { ..closing, names }) })
    == "a closed budget keeps the names of its day"
}

// ## A budget and its stages

test "only a treasurer can change a budget or its lines" {
  (role, is_line) = (each(Role.member, Role.treasurer), each(false, true))
  broken = broken_rule(sample(), made_by("bo", role), db => {
    if is_line {
      db.lines.put(("b", "music"), plain_line(7))
    } else {
      db.budgets.put("new", Budget { title: "2027", introduction: "", stage: :drafting })
    }
  })

  rule = "only a treasurer can change a budget or its lines"
  expect broken == if role is :treasurer { none } else { rule }
}

test "a budget only goes forward" {
  (voting, rule) = (Stage.voting(poll), "a budget only goes forward")
  extended = Stage.voting(Poll { ..poll, closes_at: deadline + 1h })
  for (from, to) in [
    (Stage.drafting, Stage.proposing),
    (Stage.proposing, voting),
    (voting, extended),
  ] {
    expect broken_by_moving(from, to) is none
  }

  for (from, to) in [
    (Stage.proposing, Stage.drafting),
    (Stage.drafting, voting),
    (voting, Stage.proposing),
    (extended, voting),
    (voting, Stage.voting(Poll { ..poll, quorum: 4 })),
  ] {
    expect broken_by_moving(from, to) == rule
  }

  expect broken_by_moving(voting, extended, now: deadline) == rule
  expect broken_rule(sample(voting), made_by("tess", :treasurer), db => db.budgets.remove("b"))
    == rule
}

test "only a treasurer closes a vote before its deadline, and it stays closed" {
  (voting, closed) = (Stage.voting(poll), closed_with(40, 110))
  expect broken_by_moving(voting, closed) is none
  expect broken_by_job(voting, closed) is none
  expect broken_by_job(voting, closed, now: deadline - 1m)
    == "only a treasurer can change a budget or its lines"

  rule = "a budget only goes forward"
  expect broken_by_moving(closed_by(:no_quorum(3)), each(voting, closed_by(:no_quorum(4)))) == rule
  expect broken_by_moving(voting, closed_by(:no_quorum(4))) == rule
}

test "a budget that has an amendment isn't deleted" {
  expect broken_rule(sample(), made_by("tess", :admin), db => db.budgets.remove("b"))
    == "a budget that has an amendment isn't deleted"
}

// ## Amendments and their marks

test "a member changes only their own amendments" {
  (role, number, proposer_id, is_allowed) = each(
    (Role.member, 2, "bo", true),
    (Role.waiting, 2, "bo", false),
    (Role.admin, 2, "ann", false),
    (Role.admin, 1, "bo", false),
  )
  (rule, amendment) = ("a member changes only their own amendments", amendment_by(proposer_id))
  expect broken_rule(
    sample(),
    made_by("bo", role),
    db => db.amendments.put(("b", number), amendment),
  ) == if is_allowed { none } else { rule }

  remover = each("ann", "bo")
  expect broken_rule(sample(), made_by(remover, :admin), db => db.amendments.remove(("b", 1)))
    == rule
}

test "a new mark names another standing amendment that shares a line" {
  (from_id, to_id, mark, qualifies) = each(
    ("music", "roof", 1, true),
    ("roof", "youth", 1, true),
    ("youth", "music", 1, false),
    ("music", "youth", 2, false),
    ("music", "youth", 3, false),
    ("music", "youth", 4, false),
  )
  var before = sample()
  before.amendments.put(("b", 2), amendment_by("bo"))
  before.amendments.put(("b", 3), Amendment { ..amendment_by("cy"), is_withdrawn: true })
  before.lines.put(("b", "roof"), plain_line(5))
  is_old = each(true, false)
  if is_old {
    before.amendments.put(("b", 2), Amendment { ..amendment_by("bo"), marks: [mark] })
  }

  marking = Amendment { ..amendment_by("bo"), from_id, to_id, marks: [mark] }
  rule = "a new mark names another standing amendment that shares a line"
  expect broken_rule(before, made_by("bo", :member), db => db.amendments.put(("b", 2), marking))
    == if qualifies or is_old { none } else { rule }
}

test "a member proposes at most 50 amendments to a budget, counting those withdrawn" {
  (withdrawn, count) = (Amendment { ..amendment_by("bo"), is_withdrawn: true }, each(50, 51))
  broken = broken_rule(sample(), made_by("bo", :member), db => {
    for i in 0..count { db.amendments.put(("b", 2 + i), withdrawn) }
  })

  expect broken
    == if count > 50 { "a member proposes at most 50 amendments to a budget" } else { none }
}

test "an amendment's lines are in its budget" {
  rule = "an amendment's lines are in its budget"
  (astray, id) = (Amendment { ..amendment_by("ann"), to_id: "boat" }, each("music", "youth"))
  expect broken_rule(sample(), made_by("ann", :member), db => db.amendments.put(("b", 1), astray))
    == rule
  expect broken_rule(sample(), made_by("tess", :treasurer), db => db.lines.remove(("b", id)))
    == rule
}

// ## Remarks

test "a member changes only their own remarks" {
  (role, author_id, is_allowed) =
    each((Role.member, "bo", true), (Role.waiting, "bo", false), (Role.admin, "ann", false))
  remark = remark_saying("Hear, hear.")
  expect broken_rule(
    sample(),
    made_by("bo", role),
    db => db.remarks.put(("b", 1, author_id), remark),
  ) == if is_allowed { none } else { "a member changes only their own remarks" }
}

// Cy rewords a remark, or with none, takes it back.
fn set_remark(edit db: State, remark: Remark?) {
  key = ("b", 1, "cy")
  if remark is some(reworded) { db.remarks.put(key, reworded) } else { db.remarks.remove(key) }
}

test "no remark changes once voting ends" {
  remark: Remark? = each(none, remark_saying("On second thoughts, no."))
  (voting, closed, rule) =
    (Stage.voting(poll), closed_with(40, 110), "no remark changes once voting ends")
  (stage, now, is_allowed) = each(
    (Stage.proposing, start, true),
    (voting, start, true),
    (voting, deadline, false),
    (closed, start, false),
  )
  expect broken_rule(sample(stage), made_by("cy", :member, now), db => set_remark(edit db, remark))
    == if is_allowed { none } else { rule }

  while_closing = broken_rule(sample(voting), made_by("cy", :treasurer), db => {
    set_remark(edit db, remark)
    set_stage(edit db, signed(closed, "cy", start))
  })

  expect while_closing == rule
}

// ## Opening the vote, and what that fixes

test "a vote opens with 48 hours to run, though it can be extended by less" {
  expect broken_by_moving(:proposing, :voting(poll), now: start + 59s) is none
  late = each(start + 1m, deadline - 2s, deadline + 1h)
  expect broken_rule(
    sample(),
    made_by("tess", :admin, late),
    db => set_stage(edit db, :voting(poll)),
  ) == "a vote opens with 48 hours to run"
  extended = Poll { ..poll, closes_at: deadline + 1m }
  expect broken_by_moving(:voting(poll), :voting(extended), now: deadline - 1m) is none
}

test "a vote keeps the roll that it opened with, and doesn't end early short of it" {
  (of_four, closed) = (Stage.voting(Poll { ..poll, opening_roll: 4 }), closed_with(40, 110))
  for (from, to) in [(Stage.proposing, of_four), (of_four, Stage.voting(poll))] {
    expect broken_by_moving(from, to) == "a vote keeps the roll that it opened with"
  }

  expect broken_by_moving(of_four, closed)
    == "no vote ends early while a member who may vote hasn't"
  expect broken_by_moving(of_four, at_deadline(closed), now: deadline) is none
}

test "no line or amendment changes once voting opens" {
  (stage, is_line) = (each(Stage.proposing, Stage.voting(poll)), each(true, false))
  (line_id, number) = each(("music", 1), ("boat", 2))
  broken = broken_rule(sample(stage), made_by("ann", :admin), db => {
    if is_line {
      db.lines.put(("b", line_id), plain_line(7))
    } else {
      db.amendments.put(("b", number), Amendment { ..amendment_by("ann"), is_withdrawn: true })
    }
  })

  rule = "no line or amendment changes once voting opens"
  expect broken == if stage is :proposing { none } else { rule }
}

test "the change that opens voting can't also change a line or an amendment" {
  is_line = each(true, false)
  broken = broken_rule(sample(), made_by("ann", :admin), db => {
    set_stage(edit db, :voting(poll))
    if is_line {
      db.lines.put(("b", "youth"), plain_line(7))
    } else {
      db.amendments.put(("b", 1), Amendment { ..amendment_by("ann"), sum: 61 })
    }
  })

  expect broken == "no line or amendment changes once voting opens"
}

test "no title or introduction changes as voting opens, during it or as it closes" {
  (title, introduction): (Title, Prose) = each(("2028", ""), ("2027", "Giving is up."))
  voting = Stage.voting(poll)
  (from, to) = each(
    (Stage.proposing, Stage.proposing),
    (Stage.proposing, voting),
    (voting, voting),
    (voting, closed_with(40, 110)),
  )
  revised = Budget { title, introduction, stage: to }
  expect broken_rule(sample(from), made_by("tess", :treasurer), db => db.budgets.put("b", revised))
    == if to is :proposing { none } else { "no title or introduction changes once voting opens" }
}

// ## Ballots

test "a member has one ballot, which nobody else can touch" {
  (role, voter, owner, is_allowed) = each(
    (Role.member, "bo", "bo", true),
    (Role.waiting, "bo", "bo", false),
    (Role.admin, "ann", "ann", false),
    (Role.admin, "ann", "bo", false),
    (Role.admin, "bo", "ann", false),
  )
  (before, rule) = (sample(:voting(poll)), "a member has one ballot, which nobody else can touch")
  expect broken_rule(before, made_by("bo", role), db => put_ballot(edit db, voter, owner))
    == if is_allowed { none } else { rule }

  remover = each("bo", "v0")
  expect broken_rule(before, made_by(remover, :admin), db => db.ballots.remove(("b", "v0"))) == rule
}

test "a ballot is only cast or changed while voting is open" {
  (stage, now) = each((Stage.proposing, start), (Stage.voting(poll), deadline))
  expect broken_rule(
    sample(stage),
    made_by("bo", :member, now),
    db => put_ballot(edit db, "bo", "bo"),
  ) == "a ballot is only cast or changed while voting is open"
}

test "the change that closes voting can't also cast a ballot" {
  broken = broken_rule(sample(:voting(poll)), made_by("tess", :treasurer), db => {
    put_ballot(edit db, "tess", "tess")
    set_stage(edit db, closed_with(40, 110, [decision(60, 4)]))
  })

  expect broken == "a ballot is only cast or changed while voting is open"
}

test "a ballot answers every amendment" {
  numbers: List<Int> = each([], [2], [1, 1])
  before = sample(:voting(poll))
  expect broken_rule(before, made_by("bo", :member), db => put_ballot(edit db, "bo", "bo", numbers))
    == "a ballot answers every amendment"
}

// ## Reminders

test "only a treasurer reminds, and only a voter in an open vote" {
  voting = Stage.voting(poll)
  (sender, stage, now, role, is_disabled, is_permitted) = each(
    (Role.treasurer, voting, deadline - 1ms, Role.member, false, true),
    (Role.member, voting, start, Role.member, false, false),
    (Role.admin, Stage.proposing, start, Role.member, false, false),
    (Role.admin, voting, deadline, Role.member, false, false),
    (Role.admin, closed_with(40, 110), start, Role.member, false, false),
    (Role.admin, voting, start, Role.waiting, false, false),
    (Role.admin, voting, start, Role.member, true, false),
  )
  var tx = made_by("tess", sender, now)
  key = ("b", people.add_person(edit tx, "ann", role, is_disabled))
  rule = "only a treasurer reminds, and only a voter in an open vote"
  expect broken_rule(sample(stage), tx, db => db.reminders.put(key, now))
    == if is_permitted { none } else { rule }
}

test "nobody is reminded of one vote twice within 24 hours" {
  (now, saved, is_permitted) = each<(Moment, Moment?, Bool)>(
    (start + 24h, start + 24h, true),
    (start + 24h - 1ms, start + 24h - 1ms, false),
    (start + 1h, start + 24h, false),
    (start + 25h, start + 24h, false),
    (start + 25h, none, false),
  )
  var before = sample(:voting(poll)), tx = made_by("tess", :admin, now)
  key = ("b", people.add_person(edit tx, "ann", :member))
  before.reminders.put(key, start)
  broken = broken_rule(before, tx, db => {
    if saved is some(at) { db.reminders.put(key, at) } else { db.reminders.remove(key) }
  })

  expect broken
    == if is_permitted { none } else { "nobody is reminded of one vote twice within 24 hours" }
}

// ## Closing

test "no vote ends early while a member who may vote hasn't" {
  (role, is_disabled, has_voted) = (each(Role.all), each(true, false), each(true, false))
  var tx = made_by("tess", :admin)
  id = people.add_person(edit tx, "dee", role, is_disabled)
  var before = sample(:voting(poll))
  if has_voted { put_ballot(edit before, id, id) }
  closed = closed_with(40, 110, [decision(60, if has_voted { 4 } else { 3 })])
  rule = "no vote ends early while a member who may vote hasn't"
  expect broken_rule(before, tx, db => set_stage(edit db, closed))
    == if has_voted or is_disabled or role is :waiting { none } else { rule }
}

test "ballots are counted just if they reach the quorum" {
  needs_four = Stage.voting(Poll { ..poll, quorum: 4 })
  expect broken_by_moving(needs_four, at_deadline(closed_by(:no_quorum(4))), now: deadline) is none
  wrong = each(closed_with(40, 110), closed_by(:no_quorum(5)), closed_by(:no_amendments))
  expect broken_by_job(needs_four, wrong) == "ballots are counted just if they reach the quorum"
}

test "a result says who closed the budget, and when" {
  (by, at, now): (Text?, Moment, Moment) = each(
    (none, start, start),
    ("ann", start, start),
    ("tess", start + 1m, start),
    ("tess", deadline, deadline),
    (none, deadline + 1h, deadline + 1h),
  )
  wrong = signed(closed_with(40, 110), by, at)
  expect broken_by_moving(:voting(poll), wrong, now)
    == "a result says who closed the budget, and when"
}

test "a count has three ballots or more, and omits none" {
  (is_short, start_of_store) = (each(true, false), State {})
  var db = sample(closed_with(40, 110, [decision(60, 2)]))
  for voter in ["ann", "bo"] { put_ballot(edit db, voter, voter) }
  if not is_short { put_ballot(edit db, "cy", "cy", numbers: []) }
  expect invariants.results_are_sound(start_of_store, db)
  expect not invariants.counts_are_whole(start_of_store, db)
}

// audit.tests has more ways to be wrong.
test "a result keeps the total and the restrictions, and omits nothing" {
  unsound = "a result follows from its budget's lines, amendments and ballots"
  uncounted = "ballots are counted just if they reach the quorum"
  (wrong, rule) = each(
    (closed_with(40, 110.01), unsound),
    (closed_with(29.99, 120.01), unsound),
    (closed_with(40, 110, []), unsound),
    (closed_with(40, 110, [decision(59, 3)]), unsound),
    (closed_with(40, 110, [decision(60, 2)]), unsound),
    (closed_by(:no_quorum(3)), uncounted),
    (closed_by(:no_amendments), uncounted),
  )
  expect broken_by_moving(:voting(poll), at_deadline(closed_with(40, 110)), now: deadline) is none
  expect broken_by_moving(:voting(poll), at_deadline(wrong), now: deadline) == rule
}
