# Church Budget

This web app lets a congregation amend its budget from home. At a meeting, amendments are debated one after another, and each is decided knowing what the last one did. From home, everyone votes on all of them at once, so two that pass may want the same money. The app works out which of them can stand together, and says why any was left out.

Ballots are private, money that was given for a restricted purpose never moves, and the budget's total stays the same to the cent.

## From draft to result
A treasurer runs the budget, and is also a member with a vote. An admin can do all that a treasurer can, and gives out the roles.

1. **Gather the members.** A treasurer invites people from the People screen. Anyone can also create an account, and then waits there to be admitted.
2. **Write the draft.** The treasurer starts a budget, and types its lines or pastes them from a spreadsheet. Part of a line can be restricted, and only the rest can be moved. Members see the draft once it's published.
3. **Propose amendments.** Any member can propose moving a sum from one line to another, with a reason, and can remark on any amendment. A proposer can mark other amendments as alternatives to their own, so that the two are never both applied.
4. **Vote.** The treasurer chooses when to open the vote, and sets its deadline and its quorum, which is the fewest ballots that will be counted. From then on, the lines and the amendments can't change. Each member says yes or no to every amendment, and can change their ballot until voting ends. The treasurer can remind members by mail, or allow more time.
5. **Read the result.** Voting closes by itself at the deadline, or the treasurer can close it early once everyone has voted. Without a quorum, the draft stands. Otherwise the amendments with more yes than no are applied in order of support, leaving out any that would overdraw its line or is an alternative to one already applied. There's no final vote. Members see each amendment's totals, and each line's history.

A budget with no amendments can be closed without a vote. Members are mailed when a budget is published, when voting opens and when it closes. NOTES.md has the exact rules.

## An example
Start a new server from this folder. It saves in data/, and prints its mail in place of sending it.

    ADMIN_EMAIL=admin@example.com ADMIN_PASSWORD=a-long-password stet run

Open http://127.0.0.1:8080. You'll play three people, so press **Sign out** and sign in again whenever the person changes.

1. Sign in as admin@example.com, with that password. Go to **People**, and use **Invite someone** for Ann at ann@example.com, and for Bob at bob@example.com.
2. The server prints a link for each of them. Open each link, choose a password, and press **Set password** and then **Sign in with it**.
3. As the admin, press **Start a budget**, and call it 2027. Press **Add a line**, and add these four. For Music, tick "Some of this was given for a restricted purpose". Press **Done**, and then **Publish the draft** and **Publish**.

   | Name | Amount | Given for | Restricted amount |
   |-|-|-|-|
   | Music | 12000 | Organ | 2000 |
   | Youth | 5000 | | |
   | Roof | 9000 | | |
   | Outreach | 4000 | | |

4. As Ann, press **Read the draft** and **Propose an amendment**. Take 6000 from Music and give it to Youth, say why, and press **Propose**. As Bob, propose 5000 from Music to Roof in the same way, and don't tick Ann's amendment as an alternative.
5. As the admin, press **Read the draft** and **Open voting**. Keep the suggested deadline and the quorum of 3, and press **Open the vote**.
6. As each of the three, press **Vote now**, answer, and press **Cast my ballot**. Ann says yes to amendment 1 and no to amendment 2. Bob and then the admin say yes to both.
7. As the admin, press **Close early** and **Close and count**.

Both amendments passed, but Music had only $10,000 to give. Under **Results**, amendment 1 is applied, and amendment 2 is left out:

> When its turn came, Music had only $4,000 left to give, which is $1,000 short. Amendment 1 had more support, and took $6,000. Another $2,000 in the line is restricted (Organ), and can't move.

Under **Final budget**, Music has $6,000, Youth $11,000, Roof $9,000 and Outreach $4,000.

## Limits
These are known, and the app doesn't prevent them.

### Privacy
- Whoever runs the server can read the ballots in its data folder and its backups, and see in its log who voted. Choose someone whom the congregation trusts.
- Whoever reads the outgoing mail can reset a password, and so read and change that member's ballot.
- Someone who has voted gets no reminder, so the outgoing mail also shows who had voted. That includes the relay's log, a Sent folder, and the bounces and automatic replies that reach MAIL_FROM. So don't use a treasurer's own mailbox for the relay or for MAIL_FROM.
- A unanimous total shows how everyone voted, and voters who compare notes can work out the rest of a small vote. So could a treasurer who admitted false accounts. The exact totals are shown anyway, since members need them to check the order of support.
- Once the ballots reach the roll, which is the number of members who may vote, everyone can tell that every member has voted.

### The treasurer is trusted
- Treasurers admit, invite and disable members, so they decide who is on the roll. One could disable members just before a vote and close it early with a few friends, or admit false accounts. So check the roll, which every member sees while voting is open, against the church's own register. If a vote was closed early, check its number of ballots in the same way.
- Until voting opens, a treasurer can change a line's amount, lift its restriction, or restrict it after an amendment names it.
- A treasurer can leave no time for amendments, and can put a vote off repeatedly.
- Withdrawing an invitation can leave the quorum out of reach.

### Amendments
- A tiny amendment can shut out a large one that it marks as an alternative.
- A remark is flagged if its amendment's sum or lines change afterward, but not if only the reason changes.
- Reloading an amendment's form a second time can bring back an earlier choice of line.
- An amendment carries a warning if it and others ask for more than their line has to give, but the warning can miss a shortfall. Of others that are alternatives it counts only the largest, though the rest may come to more. Say that Music has $10,000 to give, and amendment 1 asks for $3,000. Amendment 2 asks for $5,000, and is an alternative to 3 and to 4, which ask for $4,000 and $3,500. Amendment 1 has no warning, though 1, 3 and 4 together ask for $10,500. The count doesn't use the warnings, so no line is overdrawn.

### Entering lines and people
- A pasted heading, or a total under another name, can be read as a line.
- A second tap on Admit can admit the next person, which can't be undone during a vote.
- A name is refused if it has one of three disguises: the blank U+2800, a character that controls the direction of text, or a word that mixes Latin letters with Cyrillic or Greek ones. Other look-alikes pass, such as a capital I for a small l, or "Вера" written wholly in Cyrillic beside "Bepa" in Latin. So do names that were saved before this check. If in doubt, a treasurer can tell people apart by their addresses on the People screen.

### Mail
- Mail that's held up for three days is never sent.
- Someone can count as reminded when no mail can go.

## What's proved
A proof shows that a rule holds for every input, where a test tries only some. Apart from one about warnings, the proofs are about the server, and not the page or the mail. They take Stet's store and sign-in on trust, and say nothing of a call that crashes. Here, "a treasurer" includes an admin.

**The result follows the rules** (src/audit.stet, src/rules.stet). However a budget closes, its result follows from its own lines, amendments and ballots:
- The ballots are counted if they reach that vote's quorum, and not otherwise. Each amendment's totals are the numbers of ballots that said yes and no to it.
- Each amendment that wasn't withdrawn is decided once, in order of support. It's applied exactly when it passed, no alternative to it has been applied, and its line can afford it at its turn.
- Two amendments that are alternatives are never both applied.
- A line changes only by the amendments that were applied, and keeps its restricted money. The total stays the same to the cent. This goes by the draft as it stood when voting opened.
- The result records when the budget closed, and which treasurer closed it, unless the deadline did. It keeps the names that this treasurer, the proposers and the authors of remarks had then.

**Members are sent that result** (src/results.stet, src/amendments.stet).
- Any member who asks gets those decisions, totals and amounts, or the draft if nothing was counted.
- A line's history has each amendment that names it, with the balance after its turn.
- An amendment that passed but was left out has a reason, made from true facts. If alternatives to it were applied first, the facts are which ones, and why each went first. Otherwise they're what its line had left, how far short that was, what's restricted, and which amendments took from the line first and why. Putting the facts into words is only tested.
- An amendment is listed with all of its alternatives, and no others. Two are alternatives if either marks the other, neither is withdrawn, and they take from the same line or give to the same line.

**A warning doesn't add up alternatives** (site/src/amendment_card.stet). Of the other amendments that are chosen for a warning, no two are alternatives to each other. That the right ones are chosen, that the amendment's own alternatives are left out, and the warning's sum and words are only tested.

**Some changes can't happen** (src/rules.stet, src/state.stet). No request or background job can:
- change a line, an amendment, its marks, a title or an introduction once voting opens, or as it opens;
- open a vote with less than 48 hours to run, counting in whole minutes;
- open a vote without recording how many may vote and what each proposer is called, or change that record during the vote;
- end a vote before its deadline while someone who may vote has no ballot, or with fewer ballots than there were voters at its opening;
- move a budget back a stage, change a closed one, or change a remark once voting ends;
- cast or change a ballot for someone else, for someone who hasn't been admitted, or while voting isn't open;
- remove a ballot, or save one that doesn't answer every amendment;
- add a mark, unless it would make the two amendments alternatives;
- change another member's amendment, marks or remark;
- let anyone but a treasurer change a draft, or set someone else's name;
- give a person or a line a new name in which the app finds a disguise (see "Limits"). Finding one is only tested;
- rename or remove a line that an amendment names, unless that amendment has been withdrawn, or save an amendment whose lines aren't in its budget;
- delete a budget once it has had an amendment, or add a member's fifty-first amendment to one.

**No voter is disabled during a vote** (src/roll.stet, src/people.stet). Disabling someone, or putting them back to waiting, is refused if they may vote and a vote is open. The compiler checks that the app has no other way to disable an account or set a role. Nor can it remove an account, except by withdrawing an invitation that hasn't been accepted. That's allowed during a vote, and does take that person's vote away.

**Reminders are limited** (src/rules.stet, src/reminders.stet).
- Only a treasurer can record a reminder, only while that vote is open, and only for someone who may vote.
- No account is recorded as reminded of one vote twice within 24 hours, and no record can be backdated or erased. Someone whose invitation is withdrawn and sent afresh has a new account, so their 24 hours start over.
- During the vote, a treasurer's Send is accepted unless it names nobody. It records a reminder for each person named who can be reminded, and for nobody else, and tells her how many that was.
- It changes no ballot, deadline, quorum, result or account.

That's all about the record. That the right mail is queued, and then delivered or dropped, is only tested.

**A first ballot and a closing can't be wrongly refused** (src/ballots.stet, src/closing.stet).
- A member's first ballot is accepted if it's complete and in time. That a changed ballot is accepted is only tested.
- Any ballot that's accepted is saved as it was cast.
- A treasurer can close early exactly when everyone who may vote has voted, and the ballots reach both the roll and the quorum.
- The deadline's job closes a vote that's due. That it runs on time is only tested.

**The main replies don't give a ballot away** (src/privacy.stet, src/closing.stet, src/main.stet).
- The answers on someone else's saved ballot make no difference to what you're told when you read a budget, cast a ballot or close early. They show only in the result's totals.
- The list for reminders, the reply to Send and the dates that it saves are the same whoever has voted.
- No totals are worked out without a quorum. Closing a vote saves them only in that budget's result, and announces only that it has closed.
- Only three things can open a saved ballot: a function that shows it to its own voter, the count at closing, and the checks on each change. Only casting can make a ballot, so no other code can make one up to test a guess.

The proofs of privacy leave these things out:
- That casting a ballot doesn't also copy its answers to somewhere that others can read is only tested.
- Apart from reminders, it's only tested that nobody learns who has voted.
- They cover just the requests that src/privacy.stet names. A new one could list who has voted, or tell whether someone gave the same answers on two budgets, so it needs its own proof and scenes.
- For the turnout and the list for reminders, they cover making the reply, and not the two lines of code that fetch its data.
- They say nothing of how long a reply takes.

## What's checked at run time
The rules above about saved rows are also checked at each change, and a release with new invariants audits the results that it starts with. One more is checked at each change, and isn't proved: a count has at least three ballots, and each amendment's yes and no add up to their number.

## What's only tested
Most tests are scenes, which run the real page against the real server on a simulated network, disk and clock.
- **The other routes give no ballot away, and none says who voted.** Scenes are played twice with different ballots, and everything that the others are sent is compared. The closing mail is compared too.
- **The rules and the audit refuse a bad change.** That needs tests, since a rule that allowed too much would still be proved.
- **Only members can read a budget, and only treasurers an unpublished one.** The function that decides this is proved, but not that every query calls it, and the list of budgets isn't.
- **Members are shown the names that were kept,** so that a closed budget reads the same, and nobody can take another member's name.
- **Marks are saved as they were ticked.** A good one is accepted, and one that has stopped counting stops nobody.
- **A tick that's set by hand on an amendment's form stays as it was left,** after any run of steps.
- **Every pasted row becomes a line of its own, or nothing is added,** wherever two rows have quotation marks.
- **Each of a budget's screens prints whole,** with the longest words and the largest figures. src/printing.tests measures them in Chromium at the width of A4, but doesn't split them into sheets.
- **Data from earlier releases opens,** with no marks, with nobody reminded, with its names as they were, and with its waiting mail. src/upgrade.tests starts on folders that those releases wrote.
- **Only treasurers see the list for reminders,** and it shows the right people and dates. A reminder is dropped if its member has voted, voting has ended or a newer one was sent.
- **What's typed is what's saved and listed,** for lines, amendments, remarks, and a vote's deadline and quorum.
- **A remark or a treasurer's final decision is stopped** if what they saw has changed.

The rest is only tested too. That's the wording of each reason, the roll that members see, the figures in a budget's overview, the other limits in NOTES.md, accounts, roles and invitations, the mail, and everything on the page.

Scenes also cover races, stale screens, lost replies and crashes, and src/walkthrough.tests plays the example above. test/large_budget.py takes 500 lines and 200 amendments, with up to 20 marks each, and a round of reminders through the built server.

## Finding your way
- `stet test` runs the tests, and `stet prove` the proofs. They need Node 22.15 or later. The tests also need Chromium, and `stet test --scripts` needs Python 3.9.
- src/ is the server. rows.stet and state.stet have what's saved, access.stet says who may see and do what, alternatives.stet says which marks count, audit.stet says what a right result is, letters.stet sends the mail about budgets, and routes.stet lists the rest. AGENTS.md says where the tests' helpers are.
- site/ is the page, which starts in site/src/app.stet. share/ is for both.
- The page uses Stet's look, data_table, dialog, menus, toasts, icons and avatar. It leaves widgets/tabs, since a budget's sections are links with their own addresses. It leaves combobox, since a plain select is easier on a phone for someone who doesn't know the lines' names, and its MultiSelect, since a proposer has to see each alternative's wording beside its tick. It leaves data_table's grid, which edits existing rows, where a treasurer pastes new ones. Its clipboard_text only unquotes each pasted cell, since given a whole paste it breaks up a note of several lines if another cell has a stray quotation mark. The list for reminders is a data_table with ticks of its own, since the table's selection can't keep a row from being ticked.

## Putting it online
Stet's pages are experimental, and `stet doc KNOWN.pages` lists their known bugs.

For a hosting service, run `stet release --verify --target x86_64-linux-gnu` and then `stet deploy docker`, which adds a Dockerfile and out/backup. Ship everything in out/, and give it these settings. `stet doc DEPLOY BACKUPS` has the rest.
- HOST=0.0.0.0 serves other machines, and PORT is 8080 by default. HOSTS lists the names that people call it by, separated by commas, such as notes.example.com or a router's nas.lan or nas.fritz.box. The server refuses any other, apart from an address or a local name such as localhost.
- STET_BEHIND_PROXY=https says that a proxy in front of it handles TLS. With no proxy, as on a local network, set it to `none`. Passwords and cookies then travel unencrypted.
- DATA is the folder that it saves in, which has to be on a disk that lasts. After the first start, set DATA_THERE=1, so that it won't start empty if that disk is missing. Back it up with `out/backup --from FOLDER --to NEW_FOLDER`, and never with cp. Do that before an upgrade too, since an earlier release refuses data that has been saved with a later one's fields.
- ADMIN_EMAIL and ADMIN_PASSWORD add an admin. Use an address that's yours, since its mail can reset the password. If no admin can sign in, a new address adds another.
- Admins give roles, and can demote or disable each other. Treasurers admit, invite and disable members. While a vote is open, nobody who may vote can be disabled, even if their account has been stolen, though an admin can still make them a plain member.
- SMTP is the mail relay's HOST:PORT, and SMTP_LOGIN is user:password@HOST if it needs a login. MAIL_FROM is the sender's address, and SITE_URL is where a mail's links lead. Without mail, nobody can join, be invited or reset a password. If the server dies just as the relay takes a mail, that mail can arrive twice.
