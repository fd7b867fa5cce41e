import calls { Seen }
import test_tabs { css }
import server/scenarios { wait }
import ../share/money { Sum }
import ./amendments { Numbered }
import ./congregation { voting_time, with_amendments, with_open_vote }
import ./main { play }

with scenarios

test "a remark is shown under its own amendment, on the list and on the ballot" with test_tabs {
  play(() => {
    church = with_amendments()
    church.remark(church.cy, 2, "The roof leaks.")
    tab = church.ann.open_tab(church.at("amendments"))
    tab.click("1 remark")
    tab.type("Your remark on amendment 2", "The choir needs it.")
    tab.click("Post your remark on amendment 2")
    expect tab.texts(css("#amendment-2 blockquote p")) == ["The roof leaks.", "The choir needs it."]
    expect tab.texts(css("summary"))
      == ["Add a remark", "2 remarks", "Add a remark", "Add a remark"]
    tab.click("Take back your remark on amendment 2")

    church.change(church.bob, 2, church.proposal("Music", "Roof", 9))
    church.tess.send(church.opening())
    tab.visit(church.at("ballot"))
    tab.click("1 remark")
    expect tab.texts(css("blockquote small")) == ["Cy, before the amendment was changed"]
  })
}

test "a member speaks once, can't take back another's words, and can't speak after closing" {
  play(() => {
    church = with_open_vote()
    (ann, id) = (church.ann, church.id)
    church.remark(ann, 1, "Yes!")
    expect church.remark(ann, 1, "Again!") fails e and e.message.contains("already")
    absent = Seen.of(Numbered { number: 9, proposal: church.proposal("Music", "Youth", 9) })
    expect ann.send(Server.remarks.add(id, absent, "Eh?")) fails e and e.kind is :not_found
    church.tess.send(Server.remarks.take_back(id, 1, Seen.of("Yes!")))
    expect church.tess.send(Server.remarks.list(id)).map(it => (it.text, it.is_own))
      == [("Yes!", false)]

    wait(voting_time + 1h)
    expect church.remark(ann, 2, "Late.") fails e and e.kind is :forbidden
    expect ann.send(Server.remarks.take_back(id, 1, Seen.of("Yes!"))) fails e
      and e.kind is :forbidden
  })
}

test "a remark isn't put under an amendment that changed while it was being written"
    with test_tabs {
  play(() => {
    church = with_amendments()
    church.remark(church.cy, 2, "The roof leaks.")
    tab = church.ann.open_tab(church.at("amendments"))
    tab.click("1 remark")
    tab.type("Your remark on amendment 2", "I back this.")
    church.change(church.bob, 2, church.proposal("Youth", "Music", 9))
    wait(10s)
    tab.click("Post your remark on amendment 2")
    expect tab.texts(css("blockquote small")) == ["Cy, before the amendment was changed"]
    expect tab.value("Your remark on amendment 2") == "I back this."

    // She has been told, so now it's her choice.
    tab.click("Post your remark on amendment 2")
    expect tab.texts(css("blockquote small")) == ["Cy, before the amendment was changed", "Ann"]
  })
}

type Timing = while_she_types | while_it_travels | after_it_arrives

test "a remark that isn't marked as outdated is about the move that's shown" with test_tabs {
  (from, to, sum): (Str, Str, Sum) =
    each(("Youth", "Roof", 450.25), ("Music", "Youth", 450.25), ("Music", "Roof", 9))
  timing = each(Timing.all)
  play(() => {
    church = with_amendments()
    changed = church.proposal(from, to, sum)
    church.remark(church.cy, 2, "The roof leaks.")
    tab = church.ann.open_tab(church.at("amendments"))
    tab.click("1 remark")
    tab.type("Your remark on amendment 2", "I back this.")

    if timing is :while_she_types { church.change(church.bob, 2, changed) }
    wait(10s)
    if timing is :while_it_travels { tab.set_network(:late_request(5s)) }
    tab.click("Post your remark on amendment 2")
    if timing is not :while_she_types { church.change(church.bob, 2, changed) }
    wait(30s)

    shown = church.tess.send(Server.remarks.list(church.id))
    expect shown.all(remark => remark.is_outdated)
    expect shown.size == if timing is :after_it_arrives { 2 } else { 1 }
  })
}
