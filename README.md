# Church Budget

A congregation amends its budget from home. The treasurer publishes a draft, members propose moving sums between its lines and remark on each other's proposals, and then everyone privately says yes or no to every amendment. At closing, the app applies those that passed in order of support, says why any was left out, and shows each line's history. NOTES.md has the rules.

## Starting it

    ADMIN_EMAIL=you@example.com ADMIN_PASSWORD=a-long-password stet run

Open the address that it prints, and sign in as that admin, who can do all that a treasurer can. Others create an account and wait to be admitted on the People screen, or are invited from there. A vote needs at least three members. `stet run` prints the mail that it would send, with its codes and links.

`stet test` runs the tests, and `stet prove` the proofs. They need Node 22.15 or later, and `stet test --scripts` also needs Python 3.9 and Chromium.

## What's proved
Given the lines and each amendment's totals, the settlement (src/settlement.stet):
- keeps the budget's total to the cent, and leaves every line with at least its restricted money;
- decides each amendment once, in order of support, and changes a line only by those that it applies;
- applies an amendment exactly when it passed and its line can afford it at its turn. For one that passed and is left out, it records what the line really had to give.

No mutation or job can (src/rules.stet):
- change a line or an amendment once voting opens, move a budget back a stage, or change a closed one;
- cast or change a ballot for someone else, for someone who hasn't been admitted, or while voting isn't open, or remove a ballot;
- change another member's amendment or remark, or let anyone but a treasurer change a draft.

It's also proved that ballots aren't counted without a quorum, and that a decision to leave an amendment out is given a reason in words. The compiler checks that only three functions can look inside a saved ballot: one that's proved to show it only to its voter, the count at closing, and the rule that a ballot is complete.

## What's only tested
- **Counting the ballots, and handing the right lines to the settlement.** As a result is saved, the server also checks it against the saved lines and amendments, for its total, its restricted money and the number of votes (src/invariants.stet). It checks on every call that a ballot answers every amendment.
- **That no reply gives a ballot away.** Scenes are played twice with different ballots, and everything that the others are sent is compared.
- **The wording of each reason,** each line's history, who may read a draft, closing on time, the mail, and everything on the page.

Scenes also cover races, stale screens, lost replies and crashes. test/large_budget.py takes 500 lines and 200 amendments through the built server.

## What privacy can't cover
- Whoever runs the server can read the ballots in its data folder and its backups, and see in its log who voted. Choose someone whom the congregation trusts.
- A unanimous total shows how everyone voted, and voters who compare notes can work out the rest of a small vote. So could a treasurer who admitted false accounts.

## Finding your way
- src/ is the server. rows.stet and state.stet have what's saved, access.stet says who may see and do what, and routes.stet lists the rest. congregation.tests has the people and the budget that most scenes use.
- site/ is the page, which starts in site/src/app.stet. share/ is for both.
- The page uses Stet's look, data_table, dialog, menus, toasts, icons and avatar. It leaves widgets/tabs, since a budget's sections are links with their own addresses. It leaves combobox, since a plain select is easier on a phone for someone who doesn't know the lines' names. It leaves data_table's grid, which edits existing rows, where a treasurer pastes new ones.

## Putting it online
Stet's pages are experimental, and `stet doc KNOWN.pages` lists their known bugs.

For a hosting service, run `stet release --verify --target x86_64-linux-gnu` and then `stet deploy docker`, which adds a Dockerfile and out/backup. Ship everything in out/, and give it these settings. `stet doc DEPLOY BACKUPS` has the rest.
- HOST=0.0.0.0 serves other machines, and PORT is 8080 by default. HOSTS lists the names that people call it by, separated by commas, such as notes.example.com or a router's nas.lan or nas.fritz.box. The server refuses any other, apart from an address or a local name such as localhost.
- STET_BEHIND_PROXY=https says that a proxy in front of it handles TLS. With no proxy, as on a local network, set it to `none`. Passwords and cookies then travel unencrypted.
- DATA is the folder that it saves in, which has to be on a disk that lasts. After the first start, set DATA_THERE=1, so that it won't start empty if that disk is missing. Back it up with `out/backup --from FOLDER --to NEW_FOLDER`, and never with cp.
- ADMIN_EMAIL and ADMIN_PASSWORD add an admin. Use an address that's yours, since its mail can reset the password. If no admin can sign in, a new address adds another.
- Admins give roles, and can demote or disable each other. Treasurers admit, invite and disable members.
- SMTP is the mail relay's HOST:PORT, and SMTP_LOGIN is user:password@HOST if it needs a login. MAIL_FROM is the sender's address, and SITE_URL is where a mail's links lead. Without mail, nobody can join, be invited or reset a password.
