# A Fairer Server for Us

A game's lag desk for groups of friends. Each member types in the delay that the game shows them for
each server. The app ranks the servers by the group's worst delay, and then by the gap between its
best and worst, and shows who would gain or lose. The group asks for a move, and an engineer, who
also sees private capacity notes, offers one or declines. It goes ahead once everyone whom it slows
down has agreed, on the figures as they are now. [NOTES.md](NOTES.md) has the rules.

## Starting it

It's written in Stet, and needs Node 22.15 or later to build and test.

    ADMIN_EMAIL=you@example.com ADMIN_PASSWORD=… stet run --watch    # http://127.0.0.1:8081
    stet prove --thorough && stet test --thorough --scripts          # the page tests need Chromium

Sign in as that admin, add the game's servers under Servers, and make engineers under People. Anyone
can create a player's account, with a code that's mailed to them. With no mail settings, mail is
printed. The app also starts with no settings at all, but then nobody can add a server. Any admin can
demote or disable another.

## What's proved, and what's only tested

Proved for every change that the server can save (`State.rules` in src/state.stet, and src/rules.stet):

- Only you can enter your figures, put yourself in a group, or agree to a move for yourself.
- Once a group has asked for a move, its server changes only to the one on offer. By then every
  member has a figure for both servers, and everyone whose delay would rise has agreed.
- When a figure changes, or someone joins or leaves, no agreement is left standing. Nobody's
  agreement is carried over to another offer.
- Only an engineer outside the group offers a move or declines, and only a server that has everyone's
  figure is offered. Nobody else outside a group can change it, apart from joining it.
- Only the captain removes someone else, and not while an offer is open. Only the captain changes the
  group's name or link.
- Only engineers change the servers or their capacity notes.
- A line of history is added only in its author's name, is never edited, and goes only with its group.

Proved for one function each:

- Of the servers that it's given, `ranking.rank` ranks just those that have everyone's figure, with
  their true worst and best, in order of worst delay and then gap. Choosing those servers, numbering
  their places, and working out who gains are only tested.
- `moves.accept` moves a group exactly when the figures and agreements are all there. That the move
  is then saved, and is refused if its server has been retired, is only tested.
- `own_group`, `visible_group` and `group_to_review`, in src/access.stet, refuse just those who may
  not see a group. That each call gets its group from that file is only tested.

The compiler checks that only `access.capacity`, which takes an engineer, can read a saved capacity
note. That no reply to a player depends on one is tested.

Everything else is only tested: that an agreement is refused if the screen was out of date, that
joining takes the group's link, that each event gets its line of history, the mail, the accounts, and
the whole page. The tests include races, lost replies, crashes, and generated histories that are
compared with a plain model. Nothing can check that a figure is the one that the game showed.

## The code

- src/ is the server. Start with group.stet, ranking.stet and moves.stet, which work on plain values,
  and then state.stet and access.stet. routes.stet lists the files whose exports the page calls.
- site/src/ is the page, and share/ has what both use.
- The .tests files are the tests. Most use the group in src/owls.tests.
- After changing a saved type, run `stet accept`.

The page uses Stet's look, data tables, dialogs, menus, toasts, avatars, icons and relative times. It
leaves out widgets/tabs, since a group's three parts are links with addresses of their own;
widgets/combobox, since a game has few enough servers for a plain select; and widgets/tooltips, since
choosing a server lists each dot's figure. Stet has no charts, so those are drawn by hand.

## Putting it online
Stet's pages are experimental, and `stet doc KNOWN.pages` lists their known bugs.

For a hosting service, run `stet release --verify --target x86_64-linux-gnu` and then `stet deploy docker`, which adds a Dockerfile and out/backup. Ship everything in out/, and give it these settings. `stet doc DEPLOY BACKUPS` has the rest.
- HOST=0.0.0.0 serves other machines, and PORT is 8080 by default. HOSTS lists the names that people call it by, separated by commas, such as notes.example.com or a router's nas.lan or nas.fritz.box. The server refuses any other, apart from an address or a local name such as localhost.
- STET_BEHIND_PROXY=https says that a proxy in front of it handles TLS. With no proxy, as on a local network, set it to `none`. Passwords and cookies then travel unencrypted.
- DATA is the folder that it saves in, which has to be on a disk that lasts. After the first start, set DATA_THERE=1, so that it won't start empty if that disk is missing. Back it up with `out/backup --from FOLDER --to NEW_FOLDER`, and never with cp.
- ADMIN_EMAIL and ADMIN_PASSWORD add an admin. Use an address that's yours, since its mail can reset the password. If no admin can sign in, a new address adds another.
- SMTP is the mail relay's HOST:PORT, and SMTP_LOGIN is user:password@HOST if it needs a login. MAIL_FROM is the sender's address, and SITE_URL is where a mail's links lead.
