// One line's way from its draft amount to its final one.
import icons { Icon }
import widgets/dialog
import ../../share/money { dollars, with_cents }
import ../../src/results { AdoptedLine, Entry }
import ./results_screen { FateBadge }

pub view HistorySheet(line: AdoptedLine, on.close) {
  <dialog.Sheet side={:right} aria-label="History" class="sheet" on.close={on.close()}>
    <div class="top">
      <h2>{line.name}</h2>
      <button class="ghost icon" aria-label="Close" on.click={on.close()}>
        <Icon name={icons.x}/>
      </button>
    </div>
    <ol class="history">
      <li class="has-balance">
        <span class="event">"In the draft"</span>
        <span class="balance">{with_cents(line.drafted)}</span>
        if line.restricted > 0 {
          <small class="restricted">
            <Icon name={icons.lock}/>"{dollars(line.restricted)} of it is restricted"
          </small>
        }
      </li>
      for entry in line.history { <HistoryEntry entry={entry}/> }
      <li class="has-balance final">
        <span class="event">"Final amount"</span>
        <span class="balance">{with_cents(line.adopted)}</span>
        if line.history.is_empty() {
          <small class="muted">"No amendment to this line was decided."</small>
        }
      </li>
    </ol>
  </dialog.Sheet>
}

view HistoryEntry(entry: Entry) {
  live direction = if entry.change < 0 { "to" } else { "from" }

  <li class.has-balance={entry.fate is :applied}>
    <span class="event">
      "Amendment {entry.number}: {dollars(entry.change.abs())} {@direction} {entry.other_line}"
    </span>
    if entry.fate is :applied { <span class="balance">{with_cents(entry.balance)}</span> }
    <div><FateBadge fate={entry.fate}/></div>
    if entry.fate is :left_out(reason) { <small class="muted">{reason}</small> }
  </li>
}
