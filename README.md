# A Fairer Server for Us

A game's lag desk for groups of friends. Each member types in the delay that the game shows them for
each server. The app ranks the servers by the group's worst delay, and then by the gap between its
best and worst, and shows who would gain or lose. The group asks for a move, and an engineer, who
also sees private capacity notes, offers one or declines. A member can accept once everyone whom it
slows down has agreed, on the figures as they are now. An engineer then starts the move, makes it in
the game, and marks it as done or failed. [NOTES.md](NOTES.md) has the rules.

Figures belong to one group, and a player who is in several can save theirs to all of them at once.

The app can't check against the game which server a group is on, so each member confirms it before
the group can ask, and it takes an engineer's word for how a move went.

## Starting it

It's written in Stet, and needs Node 22.15 or later to build and test.

    ADMIN_EMAIL=you@example.com ADMIN_PASSWORD=… stet run --watch    # http://127.0.0.1:8081
    stet prove --thorough && stet test --thorough --scripts          # the page tests need Chromium

Sign in as that admin, add the game's servers under Servers, and make engineers under People. Anyone
can create a player's account, with a code that's mailed to them. With no mail settings, mail is
printed. The app also starts with no settings at all, but then nobody can add a server. Any admin can
demote or disable another.

## What's proved, and what's only tested

These limits apply to every proof below.

- **The whole page is only tested.** That includes what it sends for a form or a press, its wording and
  warnings, and the sums that it does itself, such as a server's gap and the desk's saving. It also
  includes that, on the forms for your figures, the group's settings and your name, a reply leaves your
  typing alone, and you're told if a press wasn't saved.
- **The proofs trust Stet's store and sign-in,** and say nothing about a call that panics. Who can make
  someone an engineer is only tested.
- **Nothing is checked against the game:** that a figure is the one it showed, that a group is on the
  server that its members confirmed, or that a move was really made.
- **They go by account and by server, and not by name.** Two people can share a name. A person or a
  server that's renamed keeps its figures and agreements, and old lines of history show the new name.
- **They go by who is in the group at the time.** A captain can remove someone between offers, and a
  move then doesn't need their agreement. An engineer who has left a group counts as outside it.

### Proved for every change that the server can save

These also hold for a route that's added later (`State.rules` in src/state.stet, and src/rules.stet).

- **Outsiders.** Nobody outside a group changes it, except by joining it, or as an engineer who answers
  its request or starts or ends its move. An engineer changes only how far the request has got, and the
  server when a move is done.
- **Figures.** Only you can enter your figures, or put yourself in a group.
- **Confirming.** Only you can confirm a server for yourself, which you also do by starting a group,
  joining it or correcting its server. Only the captain corrects it, and only while no request is open.
  That ends everyone else's confirmation. Nothing else does, so it carries over when a move is done.
  While a request is open, every member has confirmed.
- **Requests.** A request is in its asker's name, and isn't rewritten. Only they or the captain withdraw
  it. Once it's closed it stays as it is, until a member asks again.
- **Offers.** Only an engineer outside the group offers a move or declines, in their own name, and only
  while the request is open. An offer is of another server, and is made only when everyone has a figure
  for both. It's never rewritten. Only the captain, or someone whom it slows, turns it down.
- **Agreeing.** Only you can agree to a move for yourself, or take that back. Every agreement ends when a
  figure changes, or someone joins or leaves, and none passes to another offer.
- **Accepting.** Only a member accepts an offer, in their own name, and only once everyone has a figure
  for both servers and everyone whom it slows has agreed. While the offer is open, the acceptance ends
  just when a figure changes, someone joins or leaves, or an agreement is taken back. It never passes to
  another offer.
- **Starting a move.** Only an engineer outside the group starts one, in their own name, and only while
  its acceptance stands and nobody whom it slows is disabled. Until it ends, the members, the
  figures and the request stay as they are, the group isn't deleted, and the new server isn't retired.
- **Ending a move.** Only an engineer outside the group marks a move as done or failed, and only one that
  has started. A failure is in their name. While a request is open, the group's server changes only when
  its move is done, and only to the one on offer. The request is marked as moved just then, with both
  servers. No member is slowed who hasn't agreed.
- **Retired servers.** One isn't offered, agreed to, accepted or moved to, and no move to it starts.
- **The captain** is always a member. Only they remove someone else, and not while an offer is open. Only
  they change the group's name or link. Who takes over when they leave is only tested.
- **Receipts.** Nobody else changes what's kept of your saves to all groups.
- **Engineers** alone change the servers, their capacity notes, or someone else's name.
- **History.** Only a group's members add to it, and engineers once it has asked for a move. A line is
  saved with its author and its real time, is never edited, and is deleted only with its group. It can't
  contradict the group as it was then saved. Any change to the members, figures, server, confirmations
  or request adds a line. That it's about that change, and lists the right figures and lapsed
  agreements, is only tested.

Data that was saved earlier isn't held to these. But the server won't start if a captain isn't a member,
if someone hasn't confirmed the server while a request is open, or if an accepted move lacks a figure
or an agreement.

### Proved of what the server answers

These cover just the calls that are named (their claims, and src/truth.stet). A new one needs its own.

- **The ranking** (`groups.show`, `groups.mine`, `desk.review`). A group compares its own server and
  those in service. Each is ranked, once, if it has everyone's figure, and is otherwise listed as
  unranked. They're in order of worst delay and then gap, with the right worst, best and place, and what
  each member would gain or lose. The order of ties, and whom a server waits for, are only tested.
- **A group's progress** (the same three). An offer lists just those whom it slows, by how much, and
  whether they've agreed. Who has confirmed is right. An acceptance and a start are shown just when there
  is one, with who and when. So is a finished move, with both servers, and a failed one, with its reason.
  A request is marked as waiting for figures just when it needs an answer, another server is in service,
  and none has the figures for an offer. Whose figures are asked for is only tested.
  The rest is only tested, such as what an offer is said to need, and which buttons someone gets.
- **The desk's requests** (`desk.queue`). Every open request is listed, with the right worst delay and
  fairest server, and a finished move has the right servers. It's marked as waiting for figures just as
  above. The order, and which other requests are shown as needing an answer, are only tested.
- **The moves to make** (`move_list.all`). It has just the groups whose move is accepted or under way,
  each with its name, size and servers, when it was accepted, and who started it and when. A move is
  overdue just when it started over an hour ago. Those under way come first, by when they started, and
  then the rest, by when they were accepted.
- **The players to move** (`access.members_to_move`) are just the group's members, and only while its
  move is accepted or under way. That the engineer gets the right email addresses is only tested.
- **The moves that a disabled player holds up** (`disabled.holdups`) use the same proved test as Start.
  That each is listed, with the right names, and that no player can tell who is disabled, are only tested.
- **The list of removed players** (`removals.since_move`) has at most five, each once, and none who is a
  member. That it names the right people, or anyone at all, is only tested.
- **Who may look.** Only members get a group, their form or its link (`groups.show`, `groups.mine`,
  `figures.mine`, `membership.invite_code`). The desk only gets groups that have asked for a move. An
  invitation takes the group's current link. That no reply gives away anything else, such as another
  group or an email address, is only tested.
- **The receipt for a save to all** (`receipts.of_press`) is the caller's own, and is for the press that
  they name.
- **Reading the history** (`history.page`). It gives only that group's lines, and only to its members
  or, once it has asked, to engineers. That all the lines are there, in order, with the right author and
  words, is only tested.

### Proved of what a press does

These too cover just the calls that are named. The daily limits in NOTES.md can still refuse one.

- **Confirming** (`groups.confirm`) goes through just when a member names the server that the group is
  on, and is then saved.
- **Joining** (`membership.join`) takes the group's current link. A newcomer also has to name the server
  that the group is on, which is the one that the invitation shows.
- **Agree, Accept, Offer, Decline, Start, Done and Failed** (in src/requests.stet, src/desk.stet and
  src/moving.stet) go through just when the rules allow that step and the screen was up to date. A press
  is refused if the request, the offer, the members or a figure isn't what was shown. It's also refused
  if, during that offer, a figure or a member changed or an agreement was taken back, even if that was
  then undone. An engineer's is refused too if a move has since been accepted, started or ended. Each
  step is then saved, though for Decline that's only tested. A second acceptance changes nothing.
- **Taking back an agreement** (`requests.take_back`) works at any time while the offer is open and its
  move hasn't started.
- **Leaving** (`membership.leave`) deletes the group just when the member was told that it would.
- **"Save to all my groups"** (`figures.save_to_all`) changes nobody's figures but yours, and nothing in a
  group that you aren't in. It saves the form that was sent, and copies each figure on it to your other
  groups, wherever their form has that server and no move is under way. Your place and your other
  figures there stay as they were, so nothing is blanked. A group gets one line of history if a figure
  changed, and otherwise none. That a valid save goes through, that a refused one saves nothing, and
  which groups are named afterward are only tested.

For any other press, that it goes through when it should and saves what was sent is only tested. So is
the reason that a refusal gives.

### Capacity notes

The compiler checks that only the engineers' list of servers and their form for one can read a note
(`servers.managed` and `servers.update`), and both need an engineer. It's proved that saving a note puts
none of it where players can see, and that no note changes the answer to any query that a player can
call today (src/privacy.stet). That no note shows in the reply to a player's save is only tested.
Nothing stops an engineer from typing a note into a message.

### Checked on every call

A name, a figure or a message is within its limits, and a player is within their daily limit. A new
offer's id differs from that of the one it replaces, which the proofs about offers rest on.

### Only tested

Everything else is only tested, such as the limits on a group's size and a player's groups, the figures
that a group needs before it asks, that removing someone replaces the link, the upgrade of earlier data,
the mail and the accounts. The tests include races, lost replies, crashes, and generated histories that
are compared with plain models.

## The code

- src/ is the server. Start with group.stet, ranking.stet and moves.stet, which work on plain values,
  and then state.stet and access.stet. moving.stet has an engineer's steps in a move. rules.stet and
  truth.stet say what's proved, and don't call the code that they judge. receipts.stet keeps the reports
  of each player's last ten saves to all groups, since such a save can only reply with its form.
  routes.stet lists the files whose exports the page calls. src/proofs/ has the
  steps that carry the rules through a save to many groups.
- site/src/ is the page, and share/ has what both use.
- The .tests files are the tests. Most use the group in src/owls.tests.
- After changing a saved type, run `stet accept`. src/upgrade.stet reads groups in their first form,
  and its tests open the data in src/golden/.

The page uses Stet's look, data tables, dialogs, menus, toasts, avatars, icons and relative times. It
leaves out widgets/tabs, since a group's three parts are links with addresses of their own;
widgets/combobox, since a game has few enough servers for a plain select; and widgets/tooltips, since
choosing a server lists each dot's figure. Stet has no charts, so those are drawn by hand.

## Putting it online
Stet's pages are experimental, and `stet doc KNOWN.pages` lists their known bugs.

For a hosting service, run `stet release --verify --target x86_64-linux-gnu` and then `stet deploy docker`, which adds a Dockerfile and out/backup. Ship everything in out/, and give it these settings. `stet doc DEPLOY BACKUPS` has the rest.
- HOST=0.0.0.0 serves other machines, and PORT is 8080 by default. HOSTS lists the names that people call it by, separated by commas, such as notes.example.com or a router's nas.lan or nas.fritz.box. The server refuses any other, apart from an address or a local name such as localhost.
- STET_BEHIND_PROXY=https says that a proxy in front of it handles TLS. With no proxy, as on a local network, set it to `none`. Passwords and cookies then travel unencrypted.
- DATA is the folder that it saves in, which has to be on a disk that lasts. After the first start, set DATA_THERE=1, so that it won't start empty if that disk is missing. Back it up with `out/backup --from FOLDER --to NEW_FOLDER`, and never with cp.
- Take a backup before you deploy over a release that had no confirmations, or in which accepting an offer moved the group. Its data opens, but going back takes that backup. The same goes for a release that kept no receipts for "Save to all my groups".
- ADMIN_EMAIL and ADMIN_PASSWORD add an admin. Use an address that's yours, since its mail can reset the password. If no admin can sign in, a new address adds another.
- SMTP is the mail relay's HOST:PORT, and SMTP_LOGIN is user:password@HOST if it needs a login. MAIL_FROM is the sender's address, and SITE_URL is where a mail's links lead.
