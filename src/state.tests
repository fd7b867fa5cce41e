// These tests break each rule in `State.rules` on purpose. The mutations never do, so nothing else
// would notice if a rule were weakened or removed.

fn is_allowed(user_id: Str, role: Role, make_edit: fn(edit State)) -> Bool {
  before = State {}
  var after = copy before, tx = saved_state.fake_tx(user_id, Moment.epoch(), role.rank())
  make_edit(edit after)
  saved_state.run_rules(before, after, edit tx)
  tx.broken_rule is none
}

test "only a treasurer can set someone else's name" {
  expect is_allowed("ann", :member, db => db.names.put("ann", "Ann"))
  expect not is_allowed("bo", :member, db => db.names.put("ann", "Ann"))
  expect is_allowed("bo", :treasurer, db => db.names.put("ann", "Ann"))
}

test "only a treasurer can change a budget or its lines" {
  role = each(Role.member, Role.treasurer)
  budget = Budget { title: "2027", introduction: "", stage: :drafting }
  line = Line { name: "Music", note: "", amount: 100, restriction: none }
  expect is_allowed("bo", role, db => db.budgets.put("b", budget)) == (role is :treasurer)
  expect is_allowed("bo", role, db => db.lines.put(("b", "music"), line)) == (role is :treasurer)
}
