# Reviews

## 2027-01-09, at d7be733
I found three bugs. None is in the count, in moving the money or in the privacy of ballots.

### What I tried
- **The built server, with a mail relay of my own:** a stranger and a plain member at a treasurer's routes, six Sends and three early closes at once, odd titles and addresses, addresses that the relay refuses or defers, kills while mail was queued, and a journal cut in half, which it refuses to start on.
- **The count:** 13 random budgets, with 50 voters and up to 384 amendments, killed before and after closing. Every amount, total and fate matched a count made separately.
- **The page, in scenes:** a slow or missing network while casting, two devices, a shared browser, two treasurers on one line, reloads, a deadline that passes with the server down, daylight saving, odd amounts, names and pasted rows, and the CSV.
- **The page, in Chromium:** 500 lines, 500 amendments and a reminder to 1,000 members. Each screen opened in under a second.

### Bugs, worst first
**1. Pasting rows that have ditto marks loses a line, and its restricted money.**
- *Input:* in "Paste lines", these four rows, with a tab for each `→`:

      Bells→1000→400→Smith bequest
      Choir→500→200→"
      Organ→300→100→"
      Camp→700

- *Right:* four lines, $2,500 in all with $700 restricted, or else a refusal that names the row. NOTES.md says that pasted lines are added all together or not at all, and that a row in doubt is refused.
- *It did:* said "That's $2,200 in 3 lines, of which $600 is restricted", with no warning, and added those. Organ is gone, and Choir reads "$200 restricted: Organ 300 100". Ditto marks in the notes column lose a line in the same way. I pasted this as text, and had no spreadsheet to copy it from.

**2. A member can appear under another member's name, by using an invisible character.**
- *Input:* Ann is a member. Another member changes their own name to `Ann` followed by U+2800 (a blank), or to U+202E (which reverses the text) followed by `nnA`, and proposes an amendment.
- *Right:* "Another member has that name." NOTES.md says that a member can't take another's name, and that invisible characters are ignored in comparing names.
- *It did:* accepted both. In Chromium each amendment reads "Proposed by Ann", just as Ann's own does. Once voting opens, the budget keeps that name for good, even if its bearer changes it back. `Ann` with a Cyrillic А works too. A treasurer can likewise add a second line that reads "Music", or one whose whole name is U+2800.

**3. Someone who is invited afresh can be reminded twice within 24 hours.** This is minor, and the closing note on reminders mentioned it, but the rule has no such exception.
- *Input:* during a vote, Tess invites dee@example.com and reminds her. A minute later she withdraws the invitation, invites the same address again, opens "Send a reminder" and presses Send.
- *Right:* Dee can't be ticked, and gets one reminder. NOTES.md says that nobody is reminded of one vote twice within 24 hours.
- *It did:* listed Dee as "Not yet" and ticked, and mailed her a second reminder.

### For the owner to decide
The rules allow each of these, and some you've already accepted. I tried them all, and each could hurt someone.
1. **Restricted money can move if a treasurer first lifts the restriction.** After publishing, Tess took the restriction off Roof's $2,000.50 and proposed moving $2,000 of it. That passed and was applied. Nothing tells members that a published line has changed.
2. **A treasurer chooses the roll.** Tess disabled six of ten members, opened the vote, closed it early with four ballots, and enabled them again. The result doesn't show the roll.
3. **The totals can give a ballot away.** Tess invited an address of her own, and voted from both accounts. Ann's was the only other ballot, so the quorum of 3 was met, and the totals showed all of Ann's answers.
4. **One cent can shut out a real amendment.** Bob proposed moving $0.01 from Music to Roof, and marked Ann's $300 from Music to Youth as an alternative. His got 9 votes of 9 and hers 8, so hers was left out. She can't remove his mark.
5. **A vote can be put off without end,** 90 days at a time. One was still open after 400 days, and no member could be disabled in that time.
6. **A line can be renamed under an open form.** Ann chose Youth, Tess renamed it, and Ann's amendment was saved as giving to "Pastor's car".
7. **"Reminded" doesn't mean that a mail could go.** With SITE_URL unset, inviting is refused with "This site can't send email yet", but Send answers that all 17 were reminded. Someone whose invitation has expired is reminded too, and counts on the roll, though they can't sign in or get a new link until they're invited again.
8. **The outgoing mail shows who has voted.** A reminder to Ann, who had voted, and to Bob, who hadn't, gave the relay only Bob's.
9. **A pasted heading can become a line.** `Ministry→2027` as the first row is added as a line of $2,027.
10. **A name that's been given up can be taken at once,** and then shows on the taker's amendments.

### What's called proved
In a scratch copy I made four slips together, and `stet prove` still passed:
- Casting a ballot wrote "Said yes" into the voter's name, which others can read.
- Every change to a ballot was refused.
- Each reminder's letter was queued with the member and the budget swapped.
- The list of amendments gave every sum as $1.

The program has none of these slips. README.md read as if the first and third were ruled out by proof, and now says that all four are left to the tests.
