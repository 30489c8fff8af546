# Notes

## Open questions

The first two let a captain get round someone's agreement, so settle them before a release.

- **Who says which server a group is on?** Its captain does, until it first asks, and every slowdown is
  measured from there. A captain whose group is on London can say Tokyo and ask. An offer of Dallas
  then "slows nobody down", and they accept it alone, though it adds 105 ms for someone on London. The
  others aren't mailed, and see it only on the group's screens. Once the group has asked, nobody can
  correct even an honest mistake. Instead, each member could confirm the server, or the engineer could
  check it against the game and correct it.
- **May a captain remove someone who won't agree?** Not while the offer is open. They can turn it
  down, remove that member and wait for another offer, since a group also needs a way to drop someone
  who has stopped playing. They can then invite them back, on the slower server. The engineer can see
  all of that in the history, but nothing points it out. Instead, removal could be barred while a
  request is open, or need an engineer.
- **May two people have the same name?** They may, and a name is shown as it is today, even on old
  lines. So a member can take a friend's name or an engineer's, and write what looks like their
  message. Figures and agreements go by account, and aren't affected. A group's name is free text too,
  and is mailed to its members with any link that's in it. Instead, names could be unique or carry a
  number, and mail could leave the group's out.
- **What if the captain is disabled, or has stopped playing?** Nobody can remove or replace them. If a
  move needs their figure or their agreement, the others have to start a new group. Instead, an
  engineer could hand the group to another member.
- **What if a group's own server has shut down?** It still needs everyone's figure for that server
  before it can ask or move, and a newcomer can only make one up. Instead, such a move could need
  everyone's agreement.
- **May an engineer answer a group that they've just left?** They may, and can then rejoin by its link
  and accept their own offer. Those whom it slows still have to agree. Instead, anyone who has been a
  member since it asked could be barred.
- **Should renaming a server end agreements?** It doesn't, since it's taken to be the same place. If
  an engineer renames Dallas to Sydney, its figures and agreements now stand for Sydney. Instead, a new
  name could end them, or be refused during an offer.
- **How long is history kept?** For as long as its group, in memory. One account can add about 2 MB a
  day, and anyone can make more accounts. Instead, old lines could expire, or be kept on disk.
- **Which figures are "those figures"?** The brief asks for fresh agreement "whenever any of those
  figures change". We take the widest reading: any member's figure, for any server. A figure for a
  third server can change which move is fairest, and so the reason for agreeing. Someone joining or
  leaving counts too.
- **Who makes the move?** The brief ends at the engineer's offer. Here any member accepts it, once
  everyone whom it slows has agreed, and the desk then records the group's new server. The app
  doesn't talk to the game.

## Rules that must always hold

Who may see and do what:

- A **visitor** sees only the screens for signing in and joining.
- A **player** sees the list of servers, and the groups that they're in. They can start a group, or
  join one by its link. In a group they enter their figures, write messages, ask for a move, agree
  to one, accept one, and leave.
- A group's **captain** also renames it, replaces its link, removes members, turns down an offer
  and withdraws a request.
- An **engineer** keeps the list of servers and their capacity notes. They see a group once it has
  asked for a move, write to it, and offer a move or decline. They also see every account's email
  address, and can invite and disable players.
- An **admin** is an engineer who also gives out roles.

The rules:

1. A server is ranked only when every member has given a figure for it.
2. Servers are ranked by the group's worst delay, and then by the gap between its best and worst.
3. Nobody can enter or change my figures, or put me in a group, but me.
4. Nobody can agree to a move for me, or take my agreement back.
5. While I'm in a group, it never moves to a server that's slower for me without my agreement, or
   while a figure that would tell is missing. That's measured from the server that it's recorded as on.
6. When any figure in the group changes, or someone joins or leaves, every agreement lapses.
   Changing it back doesn't bring them back, and nor does an agreement pass to another offer. An
   agreement that arrives late doesn't count if one was taken back, or a figure changed, meanwhile.
7. Only an engineer can offer a move or decline a request, only while it's open, and never for a group
   that they're in. Their answer changes nothing else about the group.
8. Only a ranked server is offered, and never the one that the group is on.
9. Only the captain can remove someone else, and never while an offer is open.
10. Only engineers can read or write capacity notes, or change the list of servers.
11. Nobody outside a group sees it, apart from engineers once it has asked for a move, and whoever
    holds its link, who sees its name, its captain, its server and its size.
12. A group's history is never rewritten, and nobody can write in it as someone else's account. It
    tells only of what happened, and only those who may see the group write in it.
13. A request or an offer is never rewritten, and a closed request stays closed. A request is marked
    as moved only when the group moves.

## Other rules that a user would notice

- A figure is a whole number of milliseconds from 1 to 9,999. A blank means that it isn't known.
- Figures belong to one group. A player can fill their blanks from another of their groups.
- Servers that tie on both measures share a rank, and are listed by name.
- A move slows someone down if it adds even 1 ms.
- A group has at most 16 members, and a player is in at most 20 groups.
- A player adds at most 500 lines to their groups' histories in a day (UTC). Leaving, removing someone,
  withdrawing, turning down and taking back don't count, and still work after that. Engineers have no
  such limit. Any account's page can save 5,000 times in 24 hours.
- The captain is whoever started the group. If they leave, the member who joined next takes over. When
  the last member leaves, the group and its history are deleted, and they're always told so first.
- Removing someone also replaces the group's link. The figure changes of someone who has gone stay in
  the history.
- The captain can correct which server the group is on, until it first asks for a move.
- A group can ask once its own server and one other are ranked, and has one open request at a time.
  Whoever asked can withdraw it too. After it's closed the group can ask again.
- Engineers go on seeing a group after its request is closed, with all of its messages, but never its
  link. The desk lists every open request, and the 100 closed ones that were made most recently.
- An engineer may offer any ranked server, even a less fair or a full one, while the group's own is
  ranked too. A new offer replaces the last, and they can still decline while one is open.
- An offer doesn't expire. Someone whom it would slow down can turn it down, which sends the request
  back to the engineers, and can take back their agreement until the group moves.
- Nobody can agree or accept while a figure for either server is missing.
- If the figures change or an agreement is taken back while someone has the group's screen open, their
  next press to agree, accept, offer or decline only tells them so, unless that change brought the button.
- Saving the same figures again, or a new place, doesn't make an agreement lapse.
- A retired server can't be offered, agreed to or moved to. It's ranked only for a group that's on it.
- Members are mailed about an offer, a declined request, a move, and their own lapsed agreement,
  unless they caused it themselves.
- A disabled player stays in their groups, and holds up a move like anyone else, until the captain
  removes them.
