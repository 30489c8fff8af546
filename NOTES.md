# Notes

## Open questions

None.

## Rules that must always hold

Who may see and do what:

- A **visitor** sees only the screens for signing in and joining.
- A **player** sees the list of servers, and the groups that they're in. They can start a group, or
  join one by its link. In a group they confirm its server, enter their figures, write messages, ask
  for a move, agree to one, accept one, and leave.
- A group's **captain** also renames it, corrects its server, replaces its link, removes members,
  turns down an offer and withdraws a request.
- An **engineer** keeps the list of servers and their capacity notes. They see a group once it has
  asked for a move, write to it, offer a move or decline, and carry out a move that it has accepted.
  They also see every account's email address, which no player does, and can invite and disable players.
- An **admin** is an engineer who also gives out roles, and can demote or disable another admin.

The rules:

1. A server is ranked only when every member has given a figure for it. Servers are ranked by the
   group's worst delay, and then by the gap between its best and worst.
2. Nobody but me can put me in a group, enter or change my figures, confirm a server for me, agree to a
   move for me, or take my agreement back.
3. While I'm in a group, it never moves to a server that's slower for me, by even 1 ms, without my
   agreement, or while a figure that would tell is missing. That's measured from the server that I confirmed.
4. Every agreement ends, and so does the acceptance, when someone joins or leaves, or any member's
   figure for any server changes. The acceptance also ends when an agreement is taken back. Undoing the
   change brings neither back, and neither passes to another offer. Saving the same figures again, a new
   place or a new name ends nothing.
5. A press counts only for what was on its screen. One to agree, accept, offer or decline is refused if
   a figure or a member has changed since, or an agreement was taken back. During an offer, that's so even
   if the change was undone. An engineer's is also refused if a move has since been accepted, started or
   ended, even when another has followed. One to confirm or to join is refused if the group isn't on the
   server that was shown.
6. Only an engineer can offer a move, decline a request, or start or end a move, only while the request
   is open, and never for a group that they're in. That changes nothing else about the group, apart from
   its server when a move is done.
7. Only a ranked server is offered, and never the one that the group is on.
8. While a request is open, every member has confirmed the server that the group is on, and it changes
   only when a started move is marked as done.
9. A move starts only if a member has accepted it, and everyone whom it slows has agreed and isn't
   disabled. The members and their figures then can't change until it ends, as done or failed.
10. A request or an offer is never rewritten, and a closed request stays closed. A request is marked
    as moved only when the group moves, and goes on saying from where and to where.
11. A group's captain is always one of its members. Only they can remove someone else, and never while
    an offer is open.
12. Only engineers can read or write capacity notes, change the list of servers, or tell who is disabled.
13. Nobody outside a group sees it, apart from engineers once it has asked for a move, and whoever
    holds its link, who sees its name, its captain, its server and its size. If they try to join
    during a move, they're told that one is under way.
14. A group's history is never rewritten, and nobody can write in it as someone else's account. It
    tells only of what happened, and only those who may see the group write in it.
15. Saving to all my groups changes nobody's figures but mine, and only in groups that I'm in. It never
    blanks a figure in another group.
16. On the forms for my figures, the group's settings and my name, a save's reply never alters what I've
    typed or selected since the press, and a fresh press is either saved or I'm told that it wasn't. One
    before the reply is refused with "That wasn't saved, since your last save was still on its way." That
    stays in the form until its next press, and the first save is still reported. A double click is one press.

## Other rules that a user would notice

### Groups and people

- A group has at most 16 members, and a player is in at most 20 groups.
- A player adds at most 500 lines to their groups' histories in a day (UTC). Leaving, removing someone,
  withdrawing, turning down and taking back don't count, and still work after that. Engineers have no
  such limit. Any account's page can save 5,000 times in 24 hours.
- The captain is whoever started the group. If they leave, the member who joined next takes over. A
  group's history is kept until its last member leaves, when both are deleted. They're always told so first.
- Removing someone also replaces the group's link. The figure changes of someone who has gone stay in
  the history.
- The engineer's screen for an open request names those whom a captain has removed since the group's last
  move was done, or else since it started: the latest five, each once, latest first, with when. It leaves
  out anyone who is a member again, but not someone who came back and then left.
- Two people may have the same name. A person or a server that's renamed keeps its figures, confirmations
  and agreements, and old lines of history show the new name.
- A disabled player stays in their groups, and holds up a move like anyone else, until the captain
  removes them. Nobody can remove or replace a captain who is disabled or has stopped playing, so if a
  move needs them, the others have to start a new group.

### Figures

- A figure is a whole number of milliseconds from 1 to 9,999. A blank means that it isn't known.
- Figures belong to one group. A player can fill their blanks from another of their groups.
- Someone in more than one group also has "Save to all my groups". It saves the form, and copies every
  figure on it, edited or not, over theirs in each group that they're in when it arrives, if that group's
  form has the server and its move isn't under way. Places aren't copied, and the groups aren't linked.
  A copied figure that differs is a change like any other, with a line of history. If the form is refused,
  or the lines would pass the daily limit, no group is saved.
- Before that press, the form names each other group in which an agreement or an acceptance stands,
  unless its move is under way, and warns that changing a figure there ends it. That doesn't stop the save.
- After it, a receipt names the groups in which a figure changed, or says that none did, and names any
  that would have changed but for its move. It's shown on whichever screen they've reached, until they
  dismiss it, save their figures again, reload the page or sign out.
- Servers that tie on both measures share a rank, and are listed by name.
- A retired server can't be offered, agreed to or moved to. It's ranked only for a group that's on it,
  which still needs everyone's figure for it, even a newcomer's, before it can ask or move.

### Confirming the server

- Starting a group, joining it or correcting its server confirms that server. A member who follows the
  link again confirms nothing.
- A correction ends everyone else's confirmation, even if it goes back to an earlier server. Nothing else
  ends one, so after a move is done everyone has confirmed the new server. So has everyone in a group that
  was saved before there were confirmations.
- Until everyone has confirmed, the group's screen tells of the latest correction and names those who
  haven't. A confirmation goes in the history, and a second one changes nothing.

### Requests and offers

- A group can ask once everyone has confirmed its server, and that and one other are ranked. It has one
  open request at a time. Whoever asked can withdraw it too. After it's closed the group can ask again.
- Engineers go on seeing a group after its request is closed, with all of its messages, but never its
  link. The desk lists every open request, and the 100 closed ones that were made most recently.
- An engineer may offer any ranked server, even a less fair or a full one, while the group's own is
  ranked too. A new offer replaces the last, and they can still decline while one is open. One who has
  left a group may answer it, and may then rejoin by its link and accept.
- A request needs an answer until it has an offer of a server that's in service. If missing figures
  leave nothing to offer, a member with a blank on their form reads "Your figures are needed", and the
  others, the desk and the engineer's screen "Waiting for figures". The desk doesn't count it as needing
  an answer. It stays open, can be declined or withdrawn, and still shows a failed move or a retired offer.
  If no other server is in service, figures wouldn't help, so it goes on needing an answer.
- An offer doesn't expire. Someone whom it would slow down can turn it down, which sends the request
  back to the engineers, and can take back their agreement until the move starts.
- Nobody can agree or accept while a figure for either server is missing. An accepted offer is still open
  until its move starts, and a second acceptance changes nothing, whoever's it is.
- If one of rule 5's changes comes while someone has the screen open, their next press only tells them
  so, unless that change brought the button.

### Moves

- A Start is refused while the new server is retired, or, with their names, while anyone whom the move
  slows is disabled. The agreements and the acceptance stand meanwhile. The desk lists the move as "Server
  retired", or else as "Player disabled", and the engineer's screen names those players above its Start.
- While a move is under way, changing a figure, joining, leaving, removing, taking back, turning down,
  withdrawing, offering, declining and retiring the new server are refused, with the reason. Members see
  who started it, and when. Messages, names, places and replacing the link still work.
- Any engineer outside the group can end a move, even if a player has been disabled. Time never does.
- Failed needs a reason. Until the request is answered or withdrawn, the group's heading is "The move to
  Dallas failed", with the reason below, and its history has it after that. The offer and its agreements
  are gone, and the request needs an answer again.
- The desk lists the moves to make above the requests, where they also stay. Those under way come first,
  by when they started, and then the accepted ones, by when they were last accepted, oldest first. One
  that has been under way for over an hour is overdue.
- While a move is accepted or under way, the engineer's screen gives each member's email address.

### Messages and mail

- A form that empties once it's sent (a message, an invitation or a new password) holds back the keys until
  the reply, and then enters them or quotes them in a notice. A selection or a deletion may be lost.
- Members are mailed about a corrected server, an offer, a declined request, an acceptance, a move that
  starts, is done or fails, and their own lapsed agreement, unless they caused it themselves. A mail has
  the group's name as it was typed.
- Whoever made an offer is mailed when it's accepted, if they're still an engineer and aren't disabled.
  If they've joined the group, they only get what a member does.
- The member who accepted is mailed when someone else ends that, even by turning the offer down or
  withdrawing. After an engineer's new offer or refusal, they only get the mail about that.
