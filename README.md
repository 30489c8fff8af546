# A Fairer Server for Us

A game's lag desk for groups of friends. Each member types in the delay that the game shows them for
each server. The app ranks the servers by the group's worst delay, and then by the gap between its
best and worst, and shows who would gain or lose. The group asks for a move, and an engineer, who
also sees private capacity notes, offers one or declines. A member can accept once everyone whom it
slows down has agreed, on the figures as they are now. An engineer then starts the move, makes it in
the game, and marks it as done or failed. [NOTES.md](NOTES.md) has the rules.

Figures belong to one group, and a player who is in several can save theirs to all of them at once.

The app can't check against the game which server a group is on, so each member confirms it before
the group can ask, and it takes an engineer's word for how a move went.

## Starting it

It's written in Stet, and needs Node 22.15 or later to build and test.

    ADMIN_EMAIL=you@example.com ADMIN_PASSWORD=… stet run --watch    # http://127.0.0.1:8081
    stet prove --thorough && stet test --thorough --scripts          # the page tests need Chromium

Sign in as that admin, add the game's servers under Servers, and make engineers under People. Anyone
can create a player's account, with a code that's mailed to them. With no mail settings, mail is
printed. The app also starts with no settings at all, but then nobody can add a server. Any admin can
demote or disable another.

## What's proved, and what's only tested

The proofs trust Stet's store and sign-in, and say nothing about a call that panics. They stop at the
server's reply, so the whole page is only tested, with its wording and the sums that it does itself,
such as a server's gap and the desk's saving. Nothing can check that a figure is the one that the game
showed, that a group is on the server that its members confirmed, or that a move was really made.

**Proved for every change that the server can save,** including those of a route that's added later
(`State.rules` in src/state.stet, and src/rules.stet). Rows that were saved earlier aren't checked,
except that the server won't start if a group's captain isn't a member, if someone hasn't confirmed
the server of a group whose request is open, or if an accepted move lacks a figure or an agreement.

- Nobody outside a group changes it, apart from joining it, and an engineer's answering its request
  or starting or ending its move. Those change only the request's stage, and the server when a move is
  done. Only its members add to its history, and engineers once it has asked for a move.
- Only you can enter your figures, put yourself in a group, or agree to a move for yourself. Nobody
  else can take back your agreement while the offer, the members and the figures stay the same.
- When a figure changes, or someone joins or leaves, no agreement is left standing. Nobody's agreement
  is carried over to another offer. Each such change, and each agreement that's taken back, starts a
  new round of the offer, and an old round never returns.
- A request is made in its asker's name and isn't rewritten. Only they or the captain withdraw it.
  Once it's closed it stays as it is, until a member asks again.
- Only an engineer outside the group offers a move or declines, in their own name, and only while the
  request is open. An offer is of another server, and everyone has a figure for both. Its server,
  engineer and remark never change. Only the captain, or someone whom it slows, turns it down.
- Only you can confirm a server for yourself. Starting a group, joining it or correcting its server
  confirms it. Only the captain corrects it, and only while no request is open. That ends everyone
  else's confirmation, and nothing else ends one. While a request is open, every member has confirmed.
- Only a member accepts an offer, in their own name, and only once every member has a figure for both
  servers and everyone whose delay would rise has agreed. While the offer is open, the acceptance ends
  just when a figure changes, someone joins or leaves, or an agreement is taken back. It never passes to
  another offer. Each one adds to a count that never falls.
- A move starts only on an acceptance that stands, with those figures and agreements. From then until
  it's done or failed, the members, the figures and the request stay as they are, the group isn't
  deleted, and the new server isn't retired. Only an engineer outside the group starts or ends one. A
  start or a failure is in their own name, and only a move that has started can fail.
- While a request is open, the group's server changes only when such an engineer marks a started move as
  done, and only to the one on offer. The request is marked as moved just then, with both servers, and
  nobody is slowed who hasn't agreed. A retired server isn't offered, agreed to, accepted or moved to,
  and no move to it starts.
- The captain is always a member. Only they remove someone else, and not while an offer is open. Only
  they change the group's name or link. Who takes over when they leave is only tested.
- Only engineers change the servers, their capacity notes, or someone else's name.
- A line of history has its author's account and its real time, is never edited, and goes just when
  its group does. The name that's shown for an account is whatever it's called today. It can't tell of
  a step that the saved group doesn't bear out. Any change to a group's members, figures, server,
  confirmations or request adds a line. That the line is about that change, and which figures and lapsed
  agreements it lists, are only tested.

**Proved for each of today's queries and mutations that's named here** (their claims, and
src/truth.stet). A new one needs its own claim.

- In `groups.show`, `groups.mine` and `desk.review`, the ranking has just the servers that are in
  service or are the group's own, and that have everyone's figure. Each comes once, with its true
  worst and best, its place, and what each member would gain or lose. They're in order of worst delay
  and then gap, and the other servers that the group compares are listed as unranked. An offer lists
  just those whom it slows, by how much, and whether they've agreed. Each member is shown as having
  confirmed just when they have, and a move with the servers that it was between. An acceptance and a
  start are shown just when there is one, with who and when, and a failure with its reason. The order
  of servers that tie, whom an unranked server waits for, the sentence about what an offer needs, who is
  said to have corrected the server and from what, and which buttons someone gets are only tested.
- `desk.queue` has every open request. Its worst delay now is right, no ranked server is fairer than
  its fairest, and a move has the right servers. That the oldest comes first is only tested.
- `move_list.all` has every group whose move is accepted or under way, and no other. Each has its name,
  its size, both servers, when it was accepted, and who started it and when. It's overdue just when it
  started over an hour ago. Those under way come first, by their start, and the rest by their acceptance.
- `access.members_to_move` gives just a group's members, and only while its move is accepted or under
  way. That `contacts.for_move` gives their email addresses and nobody else's is only tested.
- `removals.since_move` names at most five people, each once, and none who is a member. That they're
  the latest to have been removed since the last move, and when, are only tested.
- `groups.confirm` goes through just when a member names the server that the group is on, and they've
  then confirmed it. A newcomer gets through `membership.join` only by naming that server, which is
  the one that `membership.invitation` shows. The daily limits come on top of that.
- `requests.agree`, `requests.accept`, `desk.offer`, `desk.decline`, `moving.start`, `moving.mark_done`
  and `moving.mark_failed` go through exactly when they should, and never if the request, the offer, its
  round, the members or a figure differs from what was on the screen. An engineer's press also needs the
  same count of acceptances, and the move to have got just as far. The daily limits in NOTES.md come on
  top of that, and aren't in these claims. `requests.take_back` goes through for any member while an
  offer is open and its move hasn't started. An agreement, its taking back, an offer, an acceptance, a
  start, a move and a failure are then saved, and a second acceptance changes nothing in the group or
  its history. Done looks again at the agreements and the new server, which the rules above keep as they
  were at the start. `membership.leave` deletes the group just when the member was told that it would.
  That the other mutations accept a valid call and save what was typed is only tested, and so is the
  reason that a refusal gives.
- When `figures.save_to_all` goes through, nobody's figures have changed but yours, and nothing in a
  group that you aren't in. No other group has lost a figure of yours, or your place. The form is saved
  as it was typed. Each figure on it replaces yours in just those of your other groups whose form has
  that server and whose move isn't under way, and your other figures there stay. A group gets one line
  of history if a figure changed, and otherwise none. That a valid save goes through, that a refused
  one saves nothing, and which groups the reply names are only tested.
- `groups.show`, `groups.mine`, `figures.mine` and `membership.invite_code` answer only a group's
  members, and `desk.review`, `desk.queue` and `removals.since_move` only about groups that have asked.
  `history.page` gives a group's own lines, only to its members and, once it has asked, to engineers.
  `membership.invitation` and `membership.join` take a group's current link. That nothing else in a
  reply gives away another group, or an email address, is only tested.

**Capacity notes.** Their table is private to src/state.stet and src/capacity_notes.stet. The compiler
checks that only `servers.managed` and `servers.update`, which take an engineer, can look inside a
note, and that only an export in src/servers.stet can call those. None does today, and one that did
would need an engineer too. It's proved that `servers.save`, which writes a note, puts none of it
where players can see, and that no note changes the reply or the refusal of any query listed in
src/privacy.stet. Today that's every query in src/ that a player can call. Mutations have no such
proof, but scenes that differ only in their notes test every route. Nothing stops an engineer from
typing a note into a message.

**Checked at run time:** that a new offer's id differs from that of the one it replaces, which the
proofs about offers rest on, that a name, a figure or a message is within its limits, and that a
player is within their daily limit.

**Everything else is only tested,** such as the limits on a group's size and a player's groups, the
figures that a group needs before it asks, that removing someone replaces the link, the upgrade of
earlier data, the mail and the accounts. The tests include races, lost replies, crashes, and generated
histories that are compared with plain models.

## The code

- src/ is the server. Start with group.stet, ranking.stet and moves.stet, which work on plain values,
  and then state.stet and access.stet. moving.stet has an engineer's steps in a move. rules.stet and
  truth.stet say what's proved, and don't call the
  code that they judge. routes.stet lists the files whose exports the page calls. src/proofs/ has the
  steps that carry the rules through a save to many groups.
- site/src/ is the page, and share/ has what both use.
- The .tests files are the tests. Most use the group in src/owls.tests.
- After changing a saved type, run `stet accept`. src/upgrade.stet reads groups in their first form,
  and its tests open the data in src/golden/.

The page uses Stet's look, data tables, dialogs, menus, toasts, avatars, icons and relative times. It
leaves out widgets/tabs, since a group's three parts are links with addresses of their own;
widgets/combobox, since a game has few enough servers for a plain select; and widgets/tooltips, since
choosing a server lists each dot's figure. A save to all groups is reported in the form and not in a
toast, since it may name twenty of them. Stet has no charts, so those are drawn by hand.

## Putting it online
Stet's pages are experimental, and `stet doc KNOWN.pages` lists their known bugs.

For a hosting service, run `stet release --verify --target x86_64-linux-gnu` and then `stet deploy docker`, which adds a Dockerfile and out/backup. Ship everything in out/, and give it these settings. `stet doc DEPLOY BACKUPS` has the rest.
- HOST=0.0.0.0 serves other machines, and PORT is 8080 by default. HOSTS lists the names that people call it by, separated by commas, such as notes.example.com or a router's nas.lan or nas.fritz.box. The server refuses any other, apart from an address or a local name such as localhost.
- STET_BEHIND_PROXY=https says that a proxy in front of it handles TLS. With no proxy, as on a local network, set it to `none`. Passwords and cookies then travel unencrypted.
- DATA is the folder that it saves in, which has to be on a disk that lasts. After the first start, set DATA_THERE=1, so that it won't start empty if that disk is missing. Back it up with `out/backup --from FOLDER --to NEW_FOLDER`, and never with cp.
- Take a backup before you deploy over a release that had no confirmations, or in which accepting an offer moved the group. Its data opens, but going back takes that backup.
- ADMIN_EMAIL and ADMIN_PASSWORD add an admin. Use an address that's yours, since its mail can reset the password. If no admin can sign in, a new address adds another.
- SMTP is the mail relay's HOST:PORT, and SMTP_LOGIN is user:password@HOST if it needs a login. MAIL_FROM is the sender's address, and SITE_URL is where a mail's links lead.
