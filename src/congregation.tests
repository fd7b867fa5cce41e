// The people and the budgets that scenes begin with, and what those people do. The `with_`
// functions give five members and a small draft, and `parish_of` gives more of both.
import calls { Edit, ExportCall, Seen }
import server/scenarios { TestClient }
import ../share/money { Amount, Sum, Usd }
import ./account { signed_in }
import ./amendments { Listed, Numbered, Proposal }
import ./ballots
import ./budgets { Overview }
import ./closing
import ./lines { Details, DraftLine }
import ./people { id_of, invited }
import ./remarks
import ./reminders
import ./results { Fate }
import ./rows { Answer, Quorum, RemarkText, Restriction, Title }
import ./voting

// Tess is the treasurer, and `id` is her budget's. Ann, Bob and Cy are members, and Admin may vote
// too.
pub data Church { tess: TestClient, ann: TestClient, bob: TestClient, cy: TestClient, id: Text }

fn church_with(start_budget: fn(TestClient) -> Text fails calls.CallError) -> Church {
  tess = invited("Tess", :treasurer).0
  id = start_budget(tess)
  Church { tess, ann: invited("Ann").0, bob: invited("Bob").0, cy: invited("Cy").0, id }
}

// ## The small draft

pub fn with_draft() -> Church { church_with(tess => draft_by(tess)) }

// The draft has $1,000 for Music, of which $400 is restricted, $500 for Youth, and $2,000.50 for
// Roof, all of it restricted. Returns the budget's id.
pub fn draft_by(treasurer: TestClient) -> Text {
  id = treasurer.send(Server.budgets.start("2027"))
  lines = [
    line("Music", 1_000, Restriction { amount: 400, purpose: "Organ" }),
    line("Youth", 500, none),
    line("Roof", 2_000.50, Restriction { amount: 2_000.50, purpose: "Roof appeal" }),
  ]
  for details in lines { treasurer.send(Server.lines.add(id, details)) }
  id
}

pub fn with_published_draft() -> Church {
  church = with_draft()
  church.tess.send(Server.budgets.publish(church.id))
  church
}

// The first three amendments ask Music for more than the $600 that it can give.
pub fn with_amendments() -> Church {
  church = with_published_draft()
  _ = church.propose(church.ann, "Music", "Youth", 300)
  _ = church.propose(church.bob, "Music", "Roof", 450.25)
  _ = church.propose(church.cy, "Music", "Youth", 100)
  _ = church.propose(church.cy, "Youth", "Music", 50)
  church
}

pub fn with_open_vote() -> Church {
  church = with_amendments()
  church.tess.send(church.opening())
  church
}

// Amendment 2 gets four votes of four, 1 and 3 get three, and 4 gets two.
pub fn with_ballots() -> Church {
  church = with_open_vote()
  church.vote(church.ann, "YYYY")
  church.vote(church.bob, "NYYY")
  church.vote(church.cy, "YYNN")
  church.vote(church.tess, "YYYN")
  church
}

// ## The parish

// A congregation of any size from five up. `everyone` begins with Admin, Tess, Ann, Bob and Cy.
pub data Parish { church: Church, admin: TestClient, everyone: List<TestClient> }

// The published draft has $12,000 for Music, of which $2,000 is restricted, $5,000 for Youth,
// $9,000 for Roof and $4,000 for Outreach. It has no amendments yet.
pub fn parish_of(size: Int) -> Parish {
  parish = unpublished_parish_of(size)
  parish.church.tess.send(Server.budgets.publish(parish.church.id))
  parish
}

// The same, and Ann's amendment moves $300 from Music to Youth.
pub fn amended_parish_of(size: Int) -> Parish {
  parish = parish_of(size)
  _ = parish.church.propose(parish.church.ann, "Music", "Youth", 300)
  parish
}

pub fn unpublished_parish_of(size: Int) -> Parish {
  (admin, church) =
    (signed_in("admin"), church_with(tess => tess.send(Server.budgets.start("2027"))))
  var everyone: List<TestClient> = [admin, church.tess, church.ann, church.bob, church.cy]
  for i in everyone.size..size { everyone.push(invited("member{i}").0) }

  church.tess.send(Server.lines.add_all(church.id, [
    line("Music", 12_000, Restriction { amount: 2_000, purpose: "Organ" }),
    line("Youth", 5_000, none),
    line("Roof", 9_000, none),
    line("Outreach", 4_000, none),
  ]))
  Parish { church, admin, everyone }
}

// Admin proposes the first ten, Tess the next ten, and so on. Each moves as many cents as its
// number.
pub fn Parish.propose_many(self, count: Int, from: Str, to: Str) {
  proposal = @church.proposal(from, to, 1)
  for i in 0..count {
    proposing = Proposal { ..proposal, sum: Usd.units(i + 1) }
    _ = @everyone[i / 10].send(Server.amendments.propose(@church.id, proposing))
  }
}

// Everyone votes, so that each amendment gets this many yes, and Tess closes the vote.
pub fn Parish.vote_and_close(self, support: [Int]) {
  for i, voter in @everyone {
    @church.vote(voter, support.map(yes => if i < yes { "Y" } else { "N" }).join(""))
  }

  @church.tess.send(Server.closing.close_early(@church.id))
}

// Opens the vote, holds it with this support, and returns each amendment's fate by its number.
pub fn Parish.fates_with(self, support: [Int]) -> List<Fate> {
  @church.tess.send(@church.opening())
  @vote_and_close(support)
  decisions = @church.ann.send(Server.results.decisions(@church.id))
  decisions.sorted_by(it => it.number).map(it => it.fate)
}

// ## What people do

pub const voting_time = 72h

// The call that opens voting for that long.
pub fn Church.opening(self, quorum: Quorum = 3) -> ExportCall<()> {
  Server.voting.open(Seen.of(@overview(@tess)), Clock.now() + voting_time, quorum)
}

pub fn Church.close_unamended(self) {
  @tess.send(Server.closing.close_unamended(Seen.of(@overview(@tess))))
}

pub fn line(name: Title, amount: Amount, restriction: Restriction?) -> Details {
  Details { name, note: "", amount, restriction }
}

pub fn line_called(reader: TestClient, budget_id: Str, name: Str) -> DraftLine {
  everything = reader.send(Server.lines.list(budget_id))
  copy (everything.first_where(it => it.details.name == name) else panic("no such line"))
}

pub fn Church.line(self, name: Str) -> DraftLine { line_called(@tess, @id, name) }

pub fn Church.revise(self, name: Str, details: Details) {
  saved = @line(name)
  _ = @tess.send(Server.lines.update(@id, saved.id, Edit.of(saved.details, details)))
}

pub fn Church.proposal(self, from: Str, to: Str, sum: Sum, marks: List<Int> = []) -> Proposal {
  Proposal { from_id: @line(from).id, to_id: @line(to).id, sum, reason: "{to} needs it.", marks }
}

pub fn Church.propose(
  self,
  member: TestClient,
  from: Str,
  to: Str,
  sum: Sum,
  marks: List<Int> = [],
) -> Int {
  member.send(Server.amendments.propose(@id, @proposal(from, to, sum, marks: marks)))
}

pub fn Church.listed(self, number: Int) -> Listed {
  everything = @tess.send(Server.amendments.list(@id))
  copy (everything.first_where(it => it.number == number) else panic("no such amendment"))
}

// Each amendment's alternatives, in order.
pub fn Church.alternatives(self) -> List<List<Int>> {
  @cy.send(Server.amendments.list(@id)).map(it => it.alternatives)
}

pub fn Church.change(self, member: TestClient, number: Int, proposal: Proposal) {
  change = Edit.of(@listed(number).proposal, proposal)
  _ = member.send(Server.amendments.update(@id, number, change))
}

pub fn Church.mark(self, member: TestClient, number: Int, marks: List<Int>) {
  @change(member, number, Proposal { ..@listed(number).proposal, marks })
}

pub fn Church.withdraw(self, member: TestClient, number: Int) {
  seen = Seen.of(Numbered { number, proposal: @listed(number).proposal })
  member.send(Server.amendments.withdraw(@id, seen))
}

pub fn Church.remark(self, member: TestClient, number: Int, text: RemarkText) {
  listed = member.send(Server.amendments.list(@id))
  proposal =
    (listed.first_where(it => it.number == number) else panic("no such amendment")).proposal
  member.send(Server.remarks.add(@id, Seen.of(Numbered { number, proposal }), text))
}

pub fn Church.overview(self, reader: TestClient) -> Overview {
  reader.send(Server.budgets.overview(@id))
}

// "YN" says yes to amendment 1 and no to amendment 2.
pub fn answers(choices: Str) -> List<Answer> {
  List.filled_by(choices.size, i => Answer { number: i + 1, is_yes: choices[i] == 'Y' })
}

pub fn Church.first_ballot(self, choices: Str) -> ExportCall<()> {
  Server.ballots.cast(@id, Seen.of(answers("")), answers(choices))
}

pub fn Church.vote(self, voter: TestClient, choices: Str) {
  previous = Seen.of(voter.send(Server.ballots.mine(@id)))
  voter.send(Server.ballots.cast(@id, previous, answers(choices)))
}

pub fn Church.reminding(self, names: [Str]) -> ExportCall<Int> {
  Server.reminders.send(@id, names.map(name => id_of(@tess, name)))
}

// Returns how many Tess is told were reminded.
pub fn Church.remind(self, names: [Str]) -> Int { @tess.send(@reminding(names)) }

// What each line came to, in the draft's order.
pub fn Church.final_amounts(self) -> List<Usd> {
  @ann.send(Server.results.adopted(@id)).map(line => line.adopted)
}

// The address of one of the budget's screens.
pub fn Church.at(self, screen: Str = "") -> Text {
  if screen.is_empty() { "/budgets/{@id}" } else { "/budgets/{@id}/{screen}" }
}
