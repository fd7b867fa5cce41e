// What a budget's screens look like on paper. These run in Chromium, with the print styles in a
// window as wide as the printed part of an A4 sheet. They don't split the page into sheets.
import calls { Edit }
import test_tabs { BrowserTab, css }
import server/scenarios { TestClient }
import ../share/money { Sum }
import ./amendments { Proposal }
import ./budgets { Heading }
import ./congregation { Church, line, parish_of }
import ./lines { Details }
import ./main { play }
import ./rows { Prose, Reason, RemarkText, Restriction, Title, UserName }
import ./account

with scenarios, test_tabs

const paper_width = 717
const link = "https://docs.example.com/spreadsheets/d/1BxiMVs0XRA5nFMdKvBdBZjgmUUqptlbs74OgvE2upms/edit?usp=sharing"

fn printing(reader: TestClient, address: Str) -> BrowserTab {
  tab = reader.open_tab(address)
  tab.resize(paper_width, 1_000)
  tab.set_printing(true)
  tab
}

fn is_on_paper(tab: BrowserTab, target: Str) -> Bool {
  tab.bounding_boxes(target).all(box => box.x >= 0.0 and box.x + box.width <= F64(paper_width))
    and not tab.overflows_horizontally(target)
}

fn covers_an_amendment(tab: BrowserTab, target: Str) -> Bool {
  box = tab.bounding_box(target)
  tab.bounding_boxes(css(".amendment")).any(card => card.overlaps(box))
}

test "a long link in a note leaves every figure of the draft on the paper" {
  play(() => {
    church = parish_of(9).church
    church.tess.send(Server.lines.add(church.id, Details { ..line("Camp", 765, none), note: link }))
    tab = printing(church.ann, church.at())
    expect tab.texts(css("tbody td:nth-child(4)"))
      == ["$10,000.00", "$5,000.00", "$9,000.00", "$4,000.00", "$765.00"]
    expect tab.is_visible(link) and is_on_paper(tab, css("td"))
  })
}

test "a ballot's status bar stays in sight on screen, and covers no amendment on paper" {
  set_time_limit(2m)
  play(() => {
    parish = parish_of(9)
    church = parish.church
    parish.propose_many(12, "Music", "Youth")
    church.tess.send(church.opening())
    tab = printing(church.ann, church.at("ballot"))
    for status in ["Your ballot isn't cast yet.", "Your ballot is in."] {
      expect tab.has_text(css(".casting"), status)
      expect not covers_an_amendment(tab, css(".casting"))
      tab.set_printing(false)
      bar = tab.bounding_box(css(".casting"))
      expect 0.0 <= bar.y and bar.y + bar.height <= 1_000.0

      church.vote(church.ann, "Y".repeat(12))
      tab.reload()
      tab.set_printing(true)
    }
  })
}

// The screen's parts are all on the paper, hold what's in them, and don't cover each other.
fn expect_whole(tab: BrowserTab, parts: [Str]) {
  expect not tab.overflows_horizontally(css("html"))
  for part in parts {
    expect is_on_paper(tab, css(part))
    boxes = tab.bounding_boxes(css(part))
    for i in 1..boxes.size { expect not boxes[i].overlaps(boxes[i - 1]) }
  }
}

// `height` is more than one line of these figures takes, and less than two.
fn expect_unbroken(tab: BrowserTab, figures: Str, height: F64) {
  expect tab.bounding_boxes(css(figures)).all(box => box.height < height)
}

fn widest(size: Int, last: Str = "W") -> Text { "W".repeat(size - 1) + last }

test "every screen of a budget prints whole, with the longest words and the largest figures" {
  set_time_limit(5m)
  play(() => {
    parish = parish_of(9)
    church = parish.church
    Church { tess, ann, id, .. } = church
    (from, to) = (Title.of(widest(80, "A")) else never, Title.of(widest(80, "B")) else never)
    prose = Prose.of(widest(2_000)) else never
    gift = Restriction { amount: 100_000_000.01, purpose: to }
    var many = List.filled_by(101, i => line(Title.of("{i}") else never, 999_999_999.99, gift))
    many += [
      Details { ..line(from, 1_000_000_000, gift), note: prose },
      line(to, 1_000_000_000, none),
    ]
    tess.send(Server.lines.add_all(id, many))
    heading = Heading { title: from, introduction: prose }
    _ = tess.send(Server.budgets.describe(id, Edit.of(church.overview(tess).heading, heading)))
    _ = tess.send(Server.account.rename(Edit.of("Tess", UserName.of(widest(100)) else never)))
    for sum in [Sum(888_888_888.88), Sum(888_888_888.89)] {
      reason = Reason.of(widest(1_000)) else never
      proposal = Proposal { ..church.proposal(from, to, sum), reason }
      church.remark(
        tess,
        tess.send(Server.amendments.propose(id, proposal)),
        RemarkText.of(reason) else never,
      )
    }

    (table, cards) = ([".stats dd", "tbody td"], [".amendment", ".amendment > *"])
    reader = each(tess, ann)
    tab = printing(reader, church.at())
    expect_whole(tab, table)
    expect_unbroken(tab, "td:not(.wrap) b", 30.0)
    expect_unbroken(tab, ".stats dd", 45.0)
    tab.visit(church.at("amendments"))
    tab.click(css("#amendment-1 summary"))
    expect_whole(tab, cards)

    tess.send(church.opening())
    tab.visit(church.at("ballot"))
    expect_whole(tab, cards + [".amendment, .casting"])

    parish.vote_and_close([9, 8])
    for screen in ["ballot", "results"] {
      tab.visit(church.at(screen))
      expect_whole(tab, cards)
    }

    tab.visit(church.at("adopted"))
    expect_whole(tab, table)
    expect_unbroken(tab, "td:not(.wrap) :is(b, .success, .danger)", 30.0)
    expect_unbroken(tab, ".stats dd", 45.0)
    tab.visit("{church.at("adopted")}?history={church.line(from).id}")
    expect_whole(tab, [".history li", ".history li > *"])
  })
}
