// These tests break each rule in `State.rules` on purpose. The mutations never do, so nothing else
// would notice if a rule were weakened or removed.
import ../share/money { Amount }
import ./rows { Stage }

// The budget "b" has two lines, and Ann proposes moving $60 from one to the other.
fn sample_state(stage: Stage) -> State {
  var db = State {}
  db.budgets.insert("b", Budget { title: "2027", introduction: "", stage })
  db.lines.insert(("b", "music"), plain_line(100))
  db.lines.insert(("b", "youth"), plain_line(50))
  db.amendments.insert(("b", 1), amendment_by("ann"))
  db
}

fn plain_line(amount: Amount) -> Line { Line { name: "Line", note: "", amount, restriction: none } }

fn amendment_by(proposer_id: Str) -> Amendment {
  Amendment { proposer_id, from_id: "music", to_id: "youth", sum: 60, reason: "Camp" }
}

fn is_allowed(user_id: Str, role: Role, make_edit: fn(edit State)) -> Bool {
  before = sample_state(:proposing)
  var after = copy before, tx = saved_state.fake_tx(user_id, Moment.epoch(), role.rank())
  make_edit(edit after)
  saved_state.run_rules(before, after, edit tx)
  tx.broken_rule is none
}

test "only a treasurer can set someone else's name" {
  expect is_allowed("ann", :member, db => db.names.put("ann", "Ann"))
  expect not is_allowed("bo", :member, db => db.names.put("ann", "Ann"))
  expect is_allowed("bo", :treasurer, db => db.names.put("ann", "Ann"))
}

test "only a treasurer can change a budget or its lines" {
  role = each(Role.member, Role.treasurer)
  budget = Budget { title: "2027", introduction: "", stage: :drafting }
  expect is_allowed("bo", role, db => db.budgets.put("new", budget)) == (role is :treasurer)
  expect is_allowed("bo", role, db => db.lines.put(("b", "music"), plain_line(7)))
    == (role is :treasurer)
}

test "only a member proposes, and only they can change their amendment" {
  expect is_allowed("bo", :member, db => db.amendments.put(("b", 2), amendment_by("bo")))
  expect not is_allowed("bo", :waiting, db => db.amendments.put(("b", 2), amendment_by("bo")))
  expect not is_allowed("bo", :admin, db => db.amendments.put(("b", 2), amendment_by("ann")))
  expect not is_allowed("bo", :admin, db => db.amendments.put(("b", 1), amendment_by("bo")))
  expect not is_allowed(each("ann", "bo"), :admin, db => db.amendments.remove(("b", 1)))
}

test "an amendment's lines are in its budget" {
  astray = Amendment { ..amendment_by("ann"), to_id: "boat" }
  expect not is_allowed("ann", :member, db => db.amendments.put(("b", 1), astray))
  expect not is_allowed("tess", :treasurer, db => db.lines.remove(("b", each("music", "youth"))))
}
