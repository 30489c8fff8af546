# A Fairer Server for Us

This web app is an online game's lag desk, for friends who play from different countries. Each member of
a group types in the delay that the game shows them for each server. The app ranks the servers by the
group's worst delay, and then by the gap between its best and worst, and shows who would gain or lose.

The group can then ask for a move. An engineer, who also sees private notes on each server's capacity,
offers one or declines. A member can accept the offer once everyone whom it slows down has agreed. The
app doesn't talk to the game, so an engineer starts the move here, makes it in the game, and marks it as
done or failed. [NOTES.md](NOTES.md) has the rules in full.

## Trying it

The app is written in Stet, and needs Node 22.15 or later to build. Start it from this folder:

    ADMIN_EMAIL=admin@example.com ADMIN_PASSWORD=try-this-at-home stet run

It serves http://127.0.0.1:8080, and saves its data in data/. This example has three people, so give each
a browser or a browser profile of their own.

1. **The admin lists the servers.** Sign in with the address and the password above. Under Servers, use
   "Add a server" to add London, Dallas and Tokyo. An admin is also an engineer.
2. **Ann starts a group.** Press "Create an account", and join as Ann, with ann@example.com and the same
   password. The code that it asks for is printed in the terminal, under "Your code to join". Press
   "Start a group", and start the Owls on London, playing from Austin.
3. **Bo joins it.** Copy the link from Ann's Members screen, and open it in Bo's browser. Create his
   account with bo@example.com, say that he plays from Leeds, and press "Join the group".
4. **They enter their figures.** Under Figures, each types their own column of this table and presses
   "Save my figures". The Overview then ranks the servers in this order.

   | Rank | Server | Ann | Bo  | Worst  | Gap    |
   |------|--------|-----|-----|--------|--------|
   | 1    | Dallas | 40  | 120 | 120 ms | 80 ms  |
   | 2    | London | 200 | 15  | 200 ms | 185 ms |
   | 3    | Tokyo  | 150 | 240 | 240 ms | 90 ms  |

   It also shows that on Dallas, Ann would be 160 ms faster and Bo 105 ms slower.
5. **Ann asks.** On the Overview, press "Ask for a move", say what's wrong, and press "Send the request".
6. **The admin offers Dallas.** Under Desk, open the Owls, and press "Offer Dallas…" and "Send the offer".
7. **Bo agrees and accepts.** On the Overview, press "Agree to 105 ms slower", and then "Accept the move"
   and "Accept".
8. **The admin makes the move.** Press "Start…" and "Start the move", and then "Done…" and "Mark it done".
   Ann and Bo now read "You moved from London to Dallas".

Only `stet run` prints mail when there are no mail settings. The built program lets nobody create an
account until mail is set up, as "Putting it online" describes. Without an admin, nobody can add a server.
An admin makes other engineers and admins under People.

## What's proved, and what's only tested

This command checks the proofs and runs the tests, some of which need Chromium:

    stet prove --thorough && stet test --thorough --scripts

The proofs are about the server. They trust Stet's store and sign-in, and say nothing about a call that
panics. They go by account and not by name, and by who is in a group at the time. Nothing is checked
against the game, so the app takes people's word for their figures, their server and how a move went.

**These are proved of every change that the server can save,** even by a route that's added later.

- Only you can put yourself in a group, enter your figures, confirm its server, agree to a move or take
  that agreement back.
- A move never slows a member who hasn't agreed to it. Every agreement ends when a figure changes or
  someone joins or leaves, and so does an acceptance. Neither passes to another offer.
- While a request is open, every member has confirmed the group's server, and that changes only when a
  move is done. At other times only the captain corrects it, and the others have to confirm it again.
- Only an engineer outside the group offers, declines, starts or ends a move. They can only offer
  another server that's in service, and only when everyone has a figure for both.
- A move starts only once a member has accepted it, and never while someone whom it slows is disabled.
  Until it ends, the members and their figures don't change, and the new server isn't retired.
- Only the captain removes someone else, and never during an offer. An outsider changes a group only by
  joining it, or by those steps of an engineer's. Only engineers change the servers and their notes.
- A request, an offer or a line of history is never rewritten. Each is in its author's name, and a change
  to the members, figures, server or request adds a line. That the line has the right details is only tested.

Data that an earlier release saved isn't held to these, but the server won't start if a group lacks its
captain, or a confirmation, figure or agreement that its request needs.

**These are proved of today's queries and presses.** A new one needs claims of its own.

- A server that's in service, or that the group is on, is ranked just when everyone has a figure for it.
  The order, the worst and best delays, and each member's gain or loss are right. The order of ties is
  only tested.
- An offer lists just those whom it slows, and whether they've agreed. A request is marked as needing an
  answer, or as waiting for figures, just when it is. Which other step it has reached is only tested.
- The desk gets every open request, with the right fairest server. It gets just the moves that are
  accepted or under way, in the right order. The order of the requests is only tested.
- The queries for a group, its link and its history answer only its members. Once it has asked for a
  move, engineers get the group and its history too.
- No capacity note changes the answer to a query that a player can call.
- Confirm, Agree, Accept, Offer, Decline, Start, Done and Failed go through just when the rules allow it
  and the screen was up to date, though a daily limit can still refuse one. Each is then saved, but for
  Decline that's only tested.
- "Save to all my groups" copies your figures to each of your other groups that has those servers and
  isn't moving. It blanks nothing there, and changes nobody else's figures. That a valid save goes
  through, and which groups its receipt names, are only tested.

**These are checked on every call.** A name, a figure or a message is within its limits, and so are a
player's lines for the day. A new offer's id differs from the last one's, which the proofs rest on.

**The rest is only tested.** That includes the whole page, with its wording, its buttons and its own
sums, such as a server's gap. It includes the accounts and roles, the mail, the other presses, the reason
that a refusal gives, the limits on groups, and the upgrade of earlier data. It's also only tested that no
reply gives away another group, an email address or who is disabled. The tests cover races, lost replies
and crashes, and compare generated histories with plain models.

## The code

- src/ is the server. Start with group.stet, ranking.stet and moves.stet, which work on plain values. Then
  read state.stet for what's saved, access.stet for who may do what, and routes.stet for the files that
  the page calls.
- state_rules.stet lists the rules for every change, by topic, and rules.stet spells them out. truth.stet
  says what the page has to be told. Those two repeat the code on purpose, so that one slip can't be in both.
- site/src/ is the page, and share/ has what both sides use.
- The .tests files are the tests, and src/scenes/ has the groups and the steps that they share.
- After changing a saved type, run `stet accept`. src/upgrade.stet reads groups in their first form.

The page uses Stet's look, data tables, dialogs, menus, toasts, avatars, icons and relative times. It
leaves out widgets/tabs, since a group's three parts are links with addresses of their own;
widgets/combobox, since a game has few enough servers for a plain select; and widgets/tooltips, since
choosing a server lists each dot's figure. Stet has no charts, so those are drawn by hand.

## Putting it online
Stet's pages are experimental, and `stet doc KNOWN.pages` lists their known bugs.

For a hosting service, run `stet release --verify --target x86_64-linux-gnu` and then `stet deploy docker`, which adds a Dockerfile and out/backup. Ship everything in out/, and give it these settings. `stet doc DEPLOY BACKUPS` has the rest.
- HOST=0.0.0.0 serves other machines, and PORT is 8080 by default. HOSTS lists the names that people call it by, separated by commas, such as notes.example.com or a router's nas.lan or nas.fritz.box. The server refuses any other, apart from an address or a local name such as localhost.
- STET_BEHIND_PROXY=https says that a proxy in front of it handles TLS. With no proxy, as on a local network, set it to `none`. Passwords and cookies then travel unencrypted.
- DATA is the folder that it saves in, which has to be on a disk that lasts. After the first start, set DATA_THERE=1, so that it won't start empty if that disk is missing. Back it up with `out/backup --from FOLDER --to NEW_FOLDER`, and never with cp.
- Take a backup before you deploy over a release that had no confirmations, or in which accepting an offer moved the group. Its data opens, but going back takes that backup. The same goes for a release that kept no receipts for "Save to all my groups".
- ADMIN_EMAIL and ADMIN_PASSWORD add an admin. Use an address that's yours, since its mail can reset the password. If no admin can sign in, a new address adds another.
- SMTP is the mail relay's HOST:PORT, and SMTP_LOGIN is user:password@HOST if it needs a login. MAIL_FROM is the sender's address, and SITE_URL is where a mail's links lead.
