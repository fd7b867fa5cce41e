// What a budget's screens look like on paper. These run in Chromium, with the print styles in a
// window as wide as the printed part of an A4 sheet. They don't split the page into sheets.
import test_tabs { BrowserTab, css }
import server/scenarios { TestClient }
import ./congregation { line, parish_of_nine }
import ./lines { Details }
import ./main { play }

with scenarios, test_tabs

const paper_width = 717
const link = "https://docs.example.com/spreadsheets/d/1BxiMVs0XRA5nFMdKvBdBZjgmUUqptlbs74OgvE2upms/edit?usp=sharing"

fn printing(reader: TestClient, address: Str) -> BrowserTab {
  tab = reader.open_tab(address)
  tab.resize(paper_width, 1_000)
  tab.set_printing(true)
  tab
}

fn is_on_paper(tab: BrowserTab, target: Str) -> Bool {
  tab.bounding_boxes(target).all(box => box.x >= 0.0 and box.x + box.width <= F64(paper_width))
    and not tab.overflows_horizontally(target)
}

fn covers_an_amendment(tab: BrowserTab, target: Str) -> Bool {
  box = tab.bounding_box(target)
  tab.bounding_boxes(css(".amendment")).any(card => card.overlaps(box))
}

test "a long link in a note leaves every figure of the draft on the paper" {
  play(() => {
    church = parish_of_nine().church
    church.tess.send(Server.lines.add(church.id, Details { ..line("Camp", 765, none), note: link }))
    tab = printing(church.ann, church.at())
    expect tab.texts(css("tbody td:nth-child(4)"))
      == ["$10,000.00", "$5,000.00", "$9,000.00", "$4,000.00", "$765.00"]
    expect tab.is_visible(link) and is_on_paper(tab, css("td"))
  })
}

test "a ballot's status bar stays in sight on screen, and covers no amendment on paper" {
  set_time_limit(2m)
  play(() => {
    parish = parish_of_nine()
    church = parish.church
    parish.propose_many(12, "Music", "Youth")
    church.tess.send(church.opening())
    tab = printing(church.ann, church.at("ballot"))
    for status in ["Your ballot isn't cast yet.", "Your ballot is in."] {
      expect tab.has_text(css(".casting"), status)
      expect not covers_an_amendment(tab, css(".casting"))
      tab.set_printing(false)
      bar = tab.bounding_box(css(".casting"))
      expect 0.0 <= bar.y and bar.y + bar.height <= 1_000.0

      church.vote(church.ann, "Y".repeat(12))
      tab.reload()
      tab.set_printing(true)
    }
  })
}
