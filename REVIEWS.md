# Reviews

## 2027-01-09, at d7be733
I found three bugs. None is in the count, in moving the money or in the privacy of ballots.

### What I tried
- **The built server, with a mail relay of my own:** a stranger and a plain member at a treasurer's routes, six Sends and three early closes at once, odd titles and addresses, addresses that the relay refuses or defers, kills while mail was queued, and a journal cut in half, which it refuses to start on.
- **The count:** 13 random budgets, with 50 voters and up to 384 amendments, killed before and after closing. Every amount, total and fate matched a count made separately.
- **The page, in scenes:** a slow or missing network while casting, two devices, a shared browser, two treasurers on one line, reloads, a deadline that passes with the server down, daylight saving, odd amounts, names and pasted rows, and the CSV.
- **The page, in Chromium:** 500 lines, 500 amendments and a reminder to 1,000 members. Each screen opened in under a second.

### Bugs, worst first
**1. Pasting rows that have ditto marks loses a line, and its restricted money.**
- *Input:* in "Paste lines", these four rows, with a tab for each `→`:

      Bells→1000→400→Smith bequest
      Choir→500→200→"
      Organ→300→100→"
      Camp→700

- *Right:* four lines, $2,500 in all with $700 restricted, or else a refusal that names the row. NOTES.md says that pasted lines are added all together or not at all, and that a row in doubt is refused.
- *It did:* said "That's $2,200 in 3 lines, of which $600 is restricted", with no warning, and added those. Organ is gone, and Choir reads "$200 restricted: Organ 300 100". Ditto marks in the notes column lose a line in the same way. I pasted this as text, and had no spreadsheet to copy it from.

**2. A member can appear under another member's name, by using an invisible character.**
- *Input:* Ann is a member. Another member changes their own name to `Ann` followed by U+2800 (a blank), or to U+202E (which reverses the text) followed by `nnA`, and proposes an amendment.
- *Right:* "Another member has that name." NOTES.md says that a member can't take another's name, and that invisible characters are ignored in comparing names.
- *It did:* accepted both. In Chromium each amendment reads "Proposed by Ann", just as Ann's own does. Once voting opens, the budget keeps that name for good, even if its bearer changes it back. `Ann` with a Cyrillic А works too. A treasurer can likewise add a second line that reads "Music", or one whose whole name is U+2800.

**3. Someone who is invited afresh can be reminded twice within 24 hours.** This is minor, and the closing note on reminders mentioned it, but the rule has no such exception.
- *Input:* during a vote, Tess invites dee@example.com and reminds her. A minute later she withdraws the invitation, invites the same address again, opens "Send a reminder" and presses Send.
- *Right:* Dee can't be ticked, and gets one reminder. NOTES.md says that nobody is reminded of one vote twice within 24 hours.
- *It did:* listed Dee as "Not yet" and ticked, and mailed her a second reminder.

### For the owner to decide
The rules allow each of these, and some you've already accepted. I tried them all, and each could hurt someone.
1. **Restricted money can move if a treasurer first lifts the restriction.** After publishing, Tess took the restriction off Roof's $2,000.50 and proposed moving $2,000 of it. That passed and was applied. Nothing tells members that a published line has changed.
2. **A treasurer chooses the roll.** Tess disabled six of ten members, opened the vote, closed it early with four ballots, and enabled them again. The result doesn't show the roll.
3. **The totals can give a ballot away.** Tess invited an address of her own, and voted from both accounts. Ann's was the only other ballot, so the quorum of 3 was met, and the totals showed all of Ann's answers.
4. **One cent can shut out a real amendment.** Bob proposed moving $0.01 from Music to Roof, and marked Ann's $300 from Music to Youth as an alternative. His got 9 votes of 9 and hers 8, so hers was left out. She can't remove his mark.
5. **A vote can be put off without end,** 90 days at a time. One was still open after 400 days, and no member could be disabled in that time.
6. **A line can be renamed under an open form.** Ann chose Youth, Tess renamed it, and Ann's amendment was saved as giving to "Pastor's car".
7. **"Reminded" doesn't mean that a mail could go.** With SITE_URL unset, inviting is refused with "This site can't send email yet", but Send answers that all 17 were reminded. Someone whose invitation has expired is reminded too, and counts on the roll, though they can't sign in or get a new link until they're invited again.
8. **The outgoing mail shows who has voted.** A reminder to Ann, who had voted, and to Bob, who hadn't, gave the relay only Bob's.
9. **A pasted heading can become a line.** `Ministry→2027` as the first row is added as a line of $2,027.
10. **A name that's been given up can be taken at once,** and then shows on the taker's amendments.

### What's called proved
In a scratch copy I made four slips together, and `stet prove` still passed:
- Casting a ballot wrote "Said yes" into the voter's name, which others can read.
- Every change to a ballot was refused.
- Each reminder's letter was queued with the member and the budget swapped.
- The list of amendments gave every sum as $1.

The program has none of these slips. README.md read as if the first and third were ruled out by proof, and now says that all four are left to the tests.

## 2027-01-09, a second review, at 5e3229b
I found three small bugs, all on the page. None is in the count, in moving the money or in the privacy of ballots. The code hasn't changed since the review above, so its three bugs still stand, and I don't repeat them.

### What I tried
I used the built server, with Chromium for the page, and scenes where days had to pass.
- **A shared computer:** Back after signing out, signing out in another tab, someone else signing in when a session has ended, and what the browser stores while a ballot is being cast. Nobody saw or cast another's answers.
- **Slow or interrupted use:** ticking before the script has come and while a ballot is being sent, double presses, and reloading or closing the tab with a form half filled.
- **Other readers:** six locales with seven ways of writing an amount, other time zones, a narrow phone, sorting and searching, and printing the draft, the ballot, the results, the final budget and a line's history.
- **Accounts:** joining, odd spellings of an address, inviting again, ADMIN_EMAIL set to a member's address, and a treasurer who is demoted with a draft open.
- **An upgrade from 54f38ee,** before any of the tickets, with one budget closed, one in voting and a half-marked ballot open in a tab. Nothing was lost.
- **Large input:** 500 lines with the longest notes, and 400 amendments that all pass and take from one line. Their results opened in under two seconds.

I couldn't try out/backup or the Dockerfile, since this copy of Stet lacks the tool behind `stet deploy docker`.

### Bugs, worst first
**1. A link in one line's note cuts digits off the printed draft.**
- *Input:* a draft has Music at $12,000 with $2,000 restricted, Youth at $5,000, Roof at $9,000.50 and Camp at $765. Camp has the note below. A member prints the Draft screen from Chromium, with the default settings.

      https://docs.example.com/spreadsheets/d/1BxiMVs0XRA5nFMdKvBdBZjgmUUqptlbs74OgvE2upms/edit?usp=sharing

- *Right:* every figure is printed whole, as it is without that note. A budget is meant to be printed (site/src/lines_table.stet), and the paper shouldn't give other amounts than the screen.
- *It did:* cut off "Can be moved" in every row, so that Music's $10,000.00 reads "$10,0", and Camp's $765.00 reads "$7", each with half of the next digit. In a longer draft with a similar link, the cut fell between digits on every page, so $765.00 read "$76" and $49.50 read "$4".

**2. A tick that marks an alternative is cleared when the proposer changes lines, though its box stays.**
- *Input:* the lines are Music, Youth, Roof and Outreach, and Ann's amendment 1 moves $300 from Music to Roof. Cy opens "Propose an amendment", chooses Music and Youth, and ticks amendment 1 by hand. He then presses the down arrow twice in "Give to", which passes Roof and reaches Outreach, and presses Propose.
- *Right:* the two are alternatives. He ticked the box, never unticked it, and both still take from Music. src/marking_form.tests says that a tick that was set by hand "lasts as long as its box".
- *It did:* cleared the box with no message, and saved his amendment with no mark, so both could be applied. Choosing Roof and then Youth again clears it too.

**3. On a printed ballot, the status bar covers part of an amendment.**
- *Input:* a member prints "Your ballot" from Chromium while voting is open, with 12 amendments.
- *Right:* each amendment can be read whole.
- *It did:* printed "Your ballot is in…" across amendment 5, on the second page, hiding its reason and its proposer. On a ballot of 34 that hadn't been cast, the bar hid most of amendment 5's sum and lines.

### For the owner to decide
The rules allow each of these, and none is in the list above. I tried them all.
1. **Whoever can read the outgoing mail can read and change anyone's ballot.** I asked for a link to reset Ann's password, took it from the outgoing mail, signed in as her, read her ballot and reversed it. Her only mail was that link, though she would find her password changed. README.md warns only that this mail shows who has voted.
2. **A treasurer can leave no time for amendments.** Tess published a draft and at once closed it with no amendments. That settled it for good, and Ann's proposal was refused. A vote has to run for 48 hours, but the time for amendments has no minimum.
3. **A treasurer can defeat an amendment by adding a restriction.** After Ann proposed taking $300 from Music, Tess restricted all of Music and opened the vote. The amendment passed by 5 to 0, and was left out. Its reason doesn't say that the restriction came later.
4. **A quorum can be put out of reach.** With five members, Tess invited a sixth, opened the vote with a quorum of 6, and withdrew the invitation. All five voted, and the page said "needs 1 more". Unless someone else is admitted, nothing will be counted.
5. **A remark can come to endorse words that its author never read.** Bob wrote "I agree with every word." Ann then changed only her reason, to "The organist is a thief." His remark stayed under it, without the note "before the amendment was changed". She can also be rid of every remark, by withdrawing and proposing the same move again.
6. **The ballot can warn of a shortfall that can't happen.** Three alternatives of each other asked Music for $6,000, $5,000 and $4,000, and a fourth amendment asked for $1,000. The fourth said "Together they ask for $16,000, and Music has $10,000 to give", though at most $7,000 could move. That could cost it votes.
7. **A second tap on Admit admits the next person too.** The next row moves up under the finger, so two taps half a second apart admitted two people. A quick double click admitted one. Nothing asks first, and during a vote the rules don't let it be undone.
8. **Mail that's held up for three days is never sent.** In a week's vote, the relay was down for the first 80 hours. Nobody ever got "Voting on the budget is open", and Bob never got his reminder. After 70 hours they all went. NOTES.md doesn't give that as a reason for dropping a mail.
9. **A pasted total can become a line, and double the budget.** Rows named "Grand Total Expenses", "Grand total for 2027" and "Sum" were each read as a line, since they don't begin or end with "Total". The summary then said $600 for a budget of $300.
