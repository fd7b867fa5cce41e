// The members' remarks on one amendment, folded away beneath it.
import calls
import ../../src/amendments { Listed, Numbered }
import ../../src/budgets { Overview }
import ../../src/remarks { ListedRemark }

// `remarks` are the whole budget's.
pub view Discussion(
  overview: Overview,
  amendment: Listed,
  remarks: List<ListedRemark>,
  is_read_only: Bool = false,
) {
  live on_this = remarks.filter(remark => remark.number == amendment.number)
  live may_speak = overview.allowed.has(:remark) and not is_read_only

  if @may_speak or not @on_this.is_empty() {
    <details class="discussion">
      <summary>
        if @on_this.is_empty() {
          "Add a remark"
        } else {
          {@on_this.size.with_noun("remark", "remarks")}
        }
      </summary>
      for i, remark in @on_this key i {
        <Remark budget_id={overview.id} remark={remark} may_speak={@may_speak}/>
      }
      if @may_speak and not @on_this.any(remark => remark.is_own) {
        <RemarkForm budget_id={overview.id} amendment={amendment}/>
      }
    </details>
  }
}

view Remark(budget_id: Text, remark: ListedRemark, may_speak: Bool) {
  live decision = calls.deciding_on(remark.text)

  <blockquote>
    <p class="prose">{remark.text}</p>
    <small class="muted">
      {remark.author}
      if remark.is_outdated { ", before the amendment was changed" }
    </small>
    if remark.is_own and may_speak {
      <button
        class="link"
        aria-label="Take back your remark on amendment {remark.number}"
        on.click={await Server.remarks.take_back(budget_id, remark.number, @decision.seen)}
      >
        "Take back"
      </button>
    }
  </blockquote>
}

view RemarkForm(budget_id: Text, amendment: Listed) {
  live number = amendment.number
  live decision = calls.deciding_on(Numbered { number: @number, proposal: amendment.proposal })

  <form on.submit={await Server.remarks.add(budget_id, @decision.seen, form)}>
    <textarea
      name="text"
      aria-label="Your remark on amendment {@number}"
      placeholder="Every member will see this, with your name. It isn't a vote."
      required
    ></textarea>
    <div>
      <button class="small" aria-label="Post your remark on amendment {@number}">"Post"</button>
    </div>
  </form>
}
