# Notes
SPEC.md says what the app is for, and README.md says how it's used and gives its limits.

## Rules that always hold

### Who may see and do what
- **A visitor** sees only the forms to sign in and to join.
- **Someone who has joined** sees no budget until a treasurer admits them.
- **A member** is whoever a treasurer has admitted or invited. A member reads every published budget, proposes amendments, changes or withdraws their own, remarks on any, and casts one ballot on each budget.
- **A treasurer** is a member who also writes the draft, publishes it, opens and closes voting, sends reminders, and admits people. Only treasurers see a draft before it's published, or the list of who was reminded. They can't touch another member's amendment or remark.
- **An admin** is a treasurer who also gives out roles.

### Names
- Wherever a person's or a line's name is entered or changed, it's refused, with the reason, if it has the blank U+2800, a direction control (U+202A to U+202E, or U+2066 to U+2069), or a word that mixes Latin letters with Cyrillic or Greek ones. A word ends at a space, a symbol or any punctuation but an apostrophe, so "Петрова-Smith" is two words, and "O'Анна" is one.
- A name that's already saved stops nothing. Its line can be corrected, and its bearer can keep it, or be invited again under it.
- No two lines of a budget have the same name, ignoring case, extra spaces and invisible characters.
- An admitted member can change their own name, but not to one that's the same, in that sense, as another member's, even one who is invited or disabled. Someone who is waiting has no claim to a name, and one that's been given up is free, even while a budget still shows it. A treasurer can admit or invite two people of one name, and each can keep it, but can't respell it.
- A line can be renamed just while no standing amendment names it, even if a member is writing one. Otherwise not even its case can change, and the refusal gives the first such amendment, and saves no part of the edit.
- From the opening of the vote, each amendment keeps the name that its proposer had then. A closed budget also keeps the names that it showed at closing, of the authors of remarks and whoever closed it. Where an earlier release kept no name, the present one is shown.

### A budget's stages
- A budget only goes forward: draft, amendments, voting, closed. A closed budget never changes, and always reads the same.
- Once voting opens, no amendment, mark or line is added, changed or removed, and the budget's title and introduction stay as they are. Opening the vote changes none of them either.
- Once voting ends, no remark is added, changed or taken back.

### Pasting lines
- Every pasted row that gives a line's name and amount becomes a line of its own, or nothing is added.
- A row in doubt is refused: one whose name begins or ends with "Total" or "Subtotal", one with a sixth column, or one whose figure isn't written as in 1200, 1,200.5 or $1,200.50. A real line with such a name can be added by itself.
- A cell in quotation marks can have several lines, and its row counts as one. The paste is refused, naming the row where they begin, if they would draw a tab into a cell. So it is if a cell of several lines, other than the name, is followed by a figure, which may be another row's amount. A quotation mark that has no partner is read as it's typed.

### Marks and alternatives
- An amendment's proposer, and nobody else, can mark up to 20 others as its alternatives. A new mark has to name another standing amendment of that budget that takes from the same line, or gives to the same line. Any other is refused by its number, and nothing is saved.
- Two amendments are alternatives if either marks the other, while both stand and share such a line. That doesn't chain. Those that an earlier release saved have no marks.
- A mark that doesn't count for now is hidden, and never stops either proposer from changing or withdrawing. It counts again if the two amendments come to share a line. If a change would leave more than 20 marks, the hidden ones give way, from the highest number down.
- An amendment's form has a box for each amendment that it may mark. On that form alone, a box that the proposer has ticked or unticked stays that way for as long as it's listed, and counts as untouched if it leaves and comes back. For a new amendment, an untouched box is ticked just while both lines are the same, up to the first 20, even one that's proposed while the form is open.
- Each amendment names its alternatives, in the list, on the ballot and in the result. Where there are any, the ballot explains that members may say yes to several. Until voting closes, amendments with both lines the same that aren't alternatives each say that they add to the other.
- A warning never adds up two alternatives. An amendment's rivals are the others that take from its line, apart from its own alternatives. Its warning goes through them, largest sum first and lower number first in a tie, and counts each unless it's an alternative to one already counted. It names those in order of number, and appears only if they and the amendment ask for more than the line has to give.

### Ballots
- Nobody sees my ballot but me, not even a treasurer or an admin. Others learn only how many ballots have been cast, and the totals after closing.
- Nobody else can cast, change or remove my ballot, and I have only one.
- A ballot says yes or no to every amendment.
- No ballot is cast or changed before voting opens, or after it ends.

### The vote
- When voting opens, its deadline is at least 48 hours away. That's counted in whole minutes, as the form is, so while the clock shows 12:00 on Monday, noon on Wednesday will do.
- No vote ends before its deadline while a member who may vote hasn't voted.
- A vote's roll is the number of members who may vote, now or at its opening, whichever is larger. It counts those who are invited, and not those who are disabled. For a vote whose opening wasn't counted, it's those who may vote now.
- Closing early needs the ballots to reach both the roll and the quorum. Until then it isn't offered, and is refused with the number still needed. At the deadline, the quorum is enough.
- While any vote is open, nobody who may vote can be disabled or put back to waiting, whoever asks, and whether or not they've voted. An invitation that hasn't been accepted can still be withdrawn.

### Reminders
- Only a treasurer can send a reminder, and only while that vote is open. It changes no ballot, deadline, quorum or result.
- A reminder goes only to someone who may vote, and no account is reminded of one vote twice within 24 hours, going by when Send was pressed. Exactly 24 hours is enough, and putting off the deadline doesn't reset that. Each budget's vote is separate, and a fresh invitation is a new account.
- A request skips anyone who can't be reminded, and the treasurer is told how many were, even if that's none. One that names nobody is refused.
- Nothing that a treasurer is shown or told about reminders depends on who has voted. So someone who has voted gets no mail, but is counted, dated and held for 24 hours like anyone else.
- "Send a reminder" lists everyone who may vote, even if they're only invited, with their address and when they were last reminded of that vote. All who can be reminded start ticked. Someone who is admitted, or whose 24 hours run out, while the list is open starts unticked.
- A reminder's mail has the budget's title, the time left as it goes out, and a link to the ballot. It's dropped if by then its member has voted or may no longer vote, voting has ended, or a newer one has been sent.

### The result
- A result follows from its own budget's lines, amendments and ballots. The ballots are counted just if they reach that vote's quorum.
- A result records which treasurer's account closed the budget and when, or else that its deadline did.
- An amendment passes with more yes than no, so a tie fails.
- The amendments that passed are applied in order of support. Of two with equal support, the one that was proposed first goes first, even if its proposer has changed it since. None is applied in part, and none gets a second turn.
- One that passed is left out just if an alternative to it has already been applied, or it would overdraw its line at its turn. So two alternatives are never both applied, and one that was defeated or left out blocks nothing.
- Money given for a restricted purpose never moves elsewhere, and no line goes below zero.
- The budget's total stays the same to the cent.
- Every passing amendment that is left out has a stated reason, and the reason is true. If alternatives were applied before its turn, the reason names each and says why it went first, with no word of a shortfall.

### On paper
- With Chromium's default settings, every figure and every amendment prints whole, on each of a budget's screens. A long word is broken to fit, and an amendment or a line stays on one sheet if it can. The ballot's status bar, which stays in sight on screen, is printed after the last amendment.

## Other rules that a user would notice
- Amounts are in US dollars, and a line has at most $1,000,000,000. A budget has up to 500 lines, and needs two to be published, though they can be removed afterward.
- Money that's moved into a line isn't restricted, even if part of the line is.
- A treasurer can correct the draft until voting opens, even the amount, note and restriction of a line that an amendment names, but can't remove such a line. If a correction leaves too little for an amendment, it stays on the ballot with a warning.
- Opening the vote, closing with no vote and deleting are stopped if the heading, a line or any part of an amendment has changed since the treasurer looked. They're told, and can press again.
- A budget can be deleted until someone proposes an amendment to it, even one that's later withdrawn.
- An amendment needs a reason, and can't ask for more than its line can give in the draft. Two can't propose the same sum between the same lines, since it would move twice.
- A member has up to 10 amendments to a budget at a time, and can propose 50 in all, counting those withdrawn. A withdrawn amendment's number isn't used again.
- A member has one remark on each amendment, under their name, and can post it or take it back until voting ends. If the amendment or its own marks change while they write, they're told, and have to post again.
- A quorum is at least 3, because the totals of one or two ballots would show how people voted. It can't be more than the number of members as voting opens, and can't change afterward.
- Someone who is admitted, invited or enabled during a vote may vote in it, and a ballot still counts if its voter is disabled afterward.
- A deadline is at most 90 days away. It can be put off until it passes, but can't be brought forward.
- While voting is open, every member sees the number of ballots beside the roll, as in "3 of 10".
- If an earlier release let someone be disabled after voting, the ballots can reach the roll while a member hasn't voted. Closing early is still refused then, with no number.
- A member can read their ballot after voting ends. Answers that haven't been cast are lost on a reload, since they aren't stored on the device.
- A mail that announces a budget's stage is dropped if, by the time it can go, that stage is over or its member may no longer vote.
