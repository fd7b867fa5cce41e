import calls { Edit, Seen }
import test_tabs { css }
import server/scenarios
import ./amendments
import ./congregation { line, amended_parish_of, parish_of, with_draft, with_published_draft }
import ./main { play }

with scenarios, test_tabs

test "a member reads each line, what can be moved from it, and the totals" {
  play(() => {
    church = with_published_draft()
    tab = church.ann.open_tab(church.at())
    expect tab.texts(css(".stats dd")) == ["$3,500.50", "$2,400.50", "$1,100"]
    expect tab.texts(css("tbody td:nth-child(3)")) == ["$1,000.00", "$500.00", "$2,000.50"]
    expect tab.texts(css("tbody td:nth-child(4)")) == ["$600.00", "$500.00", "$0.00"]
    expect tab.texts(css("small.restricted"))
      == ["$400 restricted: Organ", "$2,000.50 restricted: Roof appeal"]
    expect tab.attribute(css("tbody tr:has(td):nth-of-type(1) .locked"), "style") == "width: 19.9%;"
    expect tab.attribute(css("tbody tr:has(td):nth-of-type(1) .free"), "style") == "width: 29.9%;"
    expect not tab.is_visible("Add a line") and not tab.is_visible("Edit Music")
    expect church.ann.open_tab("/").is_visible("$3,500.50 in 3 lines")
  })
}

test "a treasurer adds, edits and removes a line, and then publishes" {
  play(() => {
    church = with_draft()
    tab = church.tess.open_tab(church.at())
    tab.click("Add a line")
    tab.type("Name", "Flowers")
    tab.type("Amount", "1,250.75")
    tab.click("Some of this was given for a restricted purpose")
    tab.type("Given for", "Easter lilies")
    tab.type("Restricted amount", "250")
    tab.click("Add")
    expect tab.is_visible("Flowers has been added.") and tab.value("Name") == ""
    tab.click("Done")
    expect tab.texts(css(".stats dd")) == ["$4,751.25", "$2,650.50", "$2,100.75"]

    tab.click("Edit Youth")
    tab.type("Amount", "700")
    tab.click("Save")
    tab.click("Edit Roof")
    tab.click("Remove line")
    tab.click("Remove")
    expect tab.texts(css(".stats dd")) == ["$2,950.75", "$650", "$2,300.75"]

    expect church.ann.send(Server.lines.list(church.id)) fails e and e.kind is :not_found
    tab.click("Publish the draft")
    tab.click("Publish")
    expect church.ann.send(Server.lines.list(church.id)).size == 3
  })
}

test "a mistake in a line is explained" {
  play(() => {
    church = with_draft()
    tab = church.tess.open_tab(church.at())
    tab.click("Edit Music")
    tab.type("Amount", "-5")
    tab.click("Save")
    expect tab.is_visible("Enter an amount from $0 to $1,000,000,000.")
    tab.type("Amount", "399.99")
    tab.click("Save")
    expect tab.is_visible("The restricted part can't be more than the line's $399.99.")
    tab.type("Amount", "400")
    tab.type("Name", "youth ")
    tab.click("Save")
    expect tab.is_visible("There's already a line called Youth.")
  })
}

test "an extra space doesn't make a second line of the same name" {
  play(() => {
    church = with_draft()
    church.tess.send(Server.lines.add(church.id, line("Youth camp", 100, none)))
    expect church.tess.send(Server.lines.add(church.id, line("Youth  camp", 9, none))) fails e
      and e.message == "There's already a line called Youth camp."
  })
}

type Gap = space | tab | newline | no_break_space
type Unseen = zero_width_space | soft_hyphen | direction_mark | byte_order_mark

table Gap.text(self) -> Str {
  :space          => " "
  :tab            => "\t"
  :newline        => "\n"
  :no_break_space => "\u{a0}"
}

table Unseen.text(self) -> Str {
  :zero_width_space => "\u{200b}"
  :soft_hyphen      => "\u{ad}"
  :direction_mark   => "\u{200e}"
  :byte_order_mark  => "\u{feff}"
}

test "each line has a name that a voter can see, and can tell from the others" {
  gap = "{each(Gap.all).text()}{each("", " ")}"
  unseen = each("", each(Unseen.all).text())
  var db = State {}
  insert(edit db, "b", "first", line("Youth camp", 1, none))
  for name in ["{unseen}Youth{gap}camp", "You{unseen}th camp{gap}{unseen}", "{unseen}{gap}"] {
    title = Title.of(name) else continue
    expect insert(edit db, "b", "second", line(title, 1, none)) fails _
  }

  insert(edit db, "b", "second", line("Youthcamp", 1, none))
}

test "a line keeps its name until the amendments that name it are withdrawn" {
  play(() => {
    church = amended_parish_of(10).church
    refusal = "Amendment 1 names this line, so its name can't change."
    tab = church.tess.open_tab(church.at())
    tab.click("Edit Youth")
    tab.type("Name", "Pastor's car")
    tab.type("Amount", "5,500")
    tab.click("Save")
    expect church.ann.send(Server.amendments.list(church.id))[0].to_name == "Youth"
    expect tab.texts(css(".field-error")) == [refusal]
    expect church.line("Youth").details.amount == 5_000
    expect church.revise("Music", line("music", 12_000, none)) fails e and e.message == refusal

    church.revise("Youth", line("Youth", 5_500, none))
    camp = Details {
      ..line("Youth", 5_500, Restriction { amount: 9, purpose: "Camp" }),
      note: "Trips",
    }

    church.revise("Youth", camp)
    expect church.line("Youth").details == camp
    church.revise("Roof", line("Building", 9_000, none))

    _ = church.propose(church.bob, "Building", "Music", 5)
    expect church.revise("Music", line("Choir", 12_000, none)) fails e and e.message == refusal
    church.withdraw(church.ann, 1)
    church.revise("Youth", line("Pastor's car", 5_500, none))
    expect church.revise("Music", line("Choir", 12_000, none)) fails e
      and e.message.starts_with("Amendment 2 names")
  })
}

test "a member can't change a line" {
  play(() => {
    church = with_published_draft()
    (ann, id, youth) = (church.ann, church.id, church.line("Youth"))
    more = Edit.of(youth.details, line("Youth", 9_000, none))
    expect ann.send(Server.lines.add(id, line("Boat", 1, none))) fails e and e.kind is :forbidden
    expect ann.send(Server.lines.update(id, youth.id, more)) fails e and e.kind is :forbidden
    expect ann.send(Server.lines.remove(id, Seen.of(youth))) fails e and e.kind is :forbidden
  })
}

test "a screen that's out of date can't overwrite or remove a line" {
  play(() => {
    church = with_draft()
    (tess, id, youth) = (church.tess, church.id, church.line("Youth"))
    raise = Server.lines.update(id, youth.id, Edit.of(youth.details, line("Youth", 600, none)))
    cut = Server.lines.update(id, youth.id, Edit.of(youth.details, line("Youth", 400, none)))
    _ = tess.send(raise)
    expect tess.send(cut) fails e and e.code == "changed_elsewhere"
    expect tess.send(Server.lines.remove(id, Seen.of(youth))) fails e
      and e.code == "changed_elsewhere"
  })
}

test "a treasurer pastes lines, which are added all together or not at all" {
  play(() => {
    church = with_draft()
    tab = church.tess.open_tab(church.at())
    tab.click("Paste lines")
    tab.type("Rows", "Flowers\t100\nPantry\tlots")
    expect tab.is_visible("Row 2 needs an amount in its second column.")
    expect tab.is_disabled("Add these lines")
    tab.type("Rows", "Flowers\t100\nMusic\t20")
    tab.click("Add these lines")
    expect tab.has_text(css("dialog"), "There's already a line called Music.")
    expect church.overview(church.tess).line_count == 3

    tab.type("Rows", "Flowers\t100\nPantry\t$1,200.25\t200\tHarvest gift")
    expect tab.is_visible("That's $1,300.25 in 2 lines, of which $200 is restricted.")
    tab.click("Add these lines")
    expect tab.texts(css(".stats dd")) == ["$4,800.75", "$2,600.50", "$2,200.25"]
  })
}

test "a paste with ditto marks is refused by its row, and adds nothing" {
  play(() => {
    church = with_draft()
    tab = church.tess.open_tab(church.at())
    tab.click("Paste lines")
    rows = "Bells\t1000\t400\tSmith bequest\nChoir\t500\t200\t\"\nOrgan\t300\t100\t\"\nCamp\t700"
    tab.paste("Rows", rows)
    expect tab.has_text(css("dialog"), "Row 2 has a quotation mark")
    expect tab.is_disabled("Add these lines")

    tab.type("Rows", rows.replace("\"", "Smith bequest"))
    expect tab.is_visible("That's $2,500 in 4 lines, of which $700 is restricted.")
    tab.click("Add these lines")
    expect tab.texts(css(".stats dd")) == ["$6,000.50", "$3,100.50", "$2,900"]
  })
}

test "a pasted row's number counts the heading and a blank row, and a note of two lines as one" {
  play(() => {
    church = parish_of(10).church
    tab = church.tess.open_tab(church.at())
    tab.click("Paste lines")
    rows = "Line\tAmount\nBells\t1000\t\t\t\"Two\nlines\"\n\nCamp\tlots"
    tab.paste("Rows", rows)
    expect tab.is_visible("Row 4 needs an amount in its second column.")
    tab.type("Rows", rows.replace("lots", "700"))
    expect tab.is_visible("That's $1,700 in 2 lines, of which $0 is restricted.")

    tab.type("Rows", "\"The \"\"Ark\"\" fund\"\t250\nCamp\t700")
    expect tab.is_visible("That's $950 in 2 lines, of which $0 is restricted.")
    tab.click("Add these lines")
    expect church.line("The \"Ark\" fund").details.amount == 250
  })
}

fn numbered_lines(count: Size) -> List<Details> {
  List.filled_by(count, i => line(Title.of("Line {i}") else never, 1, none))
}

test "a budget can have 500 lines, and no more" {
  set_time_limit(2m)
  play(() => {
    church = with_draft()
    church.tess.send(Server.lines.add_all(church.id, numbered_lines(497)))
    expect church.tess.send(Server.lines.add(church.id, line("Boat", 1, none))) fails e
      and e.message == "A budget can have up to 500 lines."
  })
}

test "a line with several faults is refused for the first, and a full budget can be edited" {
  set_time_limit(2m)
  play(() => {
    church = amended_parish_of(10).church
    faulty = line("Musi\u{441}", 9_000, Restriction { amount: 99_999, purpose: "Organ" })
    expect church.revise("Youth", Details { ..faulty, amount: 5_000 }) fails e
      and e.message == "Amendment 1 names this line, so its name can't change."
    too_much = "The restricted part can't be more than the line's $9,000."
    expect church.revise("Roof", faulty) fails e and e.message == too_much

    church.tess.send(Server.lines.add_all(church.id, numbered_lines(496)))
    expect church.tess.send(Server.lines.add(church.id, faulty)) fails e and e.message == too_much
    for details in [line(faulty.name, 1, none), line("music", 1, none)] {
      expect church.tess.send(Server.lines.add(church.id, details)) fails e
        and e.message == "A budget can have up to 500 lines."
    }

    church.revise("Roof", line("Building", 9_000, none))
    expect church.line("Building").details.amount == 9_000
  })
}
