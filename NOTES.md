# Notes

## Open questions

None.

## Rules that must always hold

Who may see and do what:

- A **visitor** sees only the screens for signing in and joining.
- A **player** sees the list of servers, and the groups that they're in. They can start a group, or
  join one by its link. In a group they confirm its server, enter their figures, write messages, ask
  for a move, agree to one, accept one, and leave.
- A group's **captain** also renames it, corrects its server, replaces its link, removes members,
  turns down an offer and withdraws a request.
- An **engineer** keeps the list of servers and their capacity notes. They see a group once it has
  asked for a move, write to it, offer a move or decline, and carry out a move that it has accepted.
  They also see every account's email address, which no player does, and can invite and disable players.
- An **admin** is an engineer who also gives out roles.

The rules:

1. A server is ranked only when every member has given a figure for it.
2. Servers are ranked by the group's worst delay, and then by the gap between its best and worst.
3. Nobody can enter or change my figures, or put me in a group, but me.
4. Nobody can agree to a move for me, or take my agreement back.
5. While I'm in a group, it never moves to a server that's slower for me without my agreement, or
   while a figure that would tell is missing. That's measured from the server that I confirmed.
6. When any figure in the group changes, or someone joins or leaves, every agreement lapses.
   Changing it back doesn't bring them back, and nor does an agreement pass to another offer. An
   agreement that arrives late doesn't count if one was taken back, or a figure changed, meanwhile.
7. Only an engineer can offer a move, decline a request, or start or end a move, only while the request
   is open, and never for a group that they're in. That changes nothing else about the group, apart from
   its server when a move is done.
8. Only a ranked server is offered, and never the one that the group is on.
9. Only the captain can remove someone else, and never while an offer is open.
10. Only engineers can read or write capacity notes, or change the list of servers.
11. Nobody outside a group sees it, apart from engineers once it has asked for a move, and whoever
    holds its link, who sees its name, its captain, its server and its size. If they try to join
    during a move, they're told that one is under way.
12. A group's history is never rewritten, and nobody can write in it as someone else's account. It
    tells only of what happened, and only those who may see the group write in it.
13. A request or an offer is never rewritten, and a closed request stays closed. A request is marked
    as moved only when the group moves, and goes on saying from where and to where.
14. While a request is open, every member has confirmed the server that the group is on, and it changes
    only when an engineer outside the group marks a started move as done.
15. Nobody can confirm a server for me.
16. A group's captain is always one of its members.
17. A move starts only if a member has accepted it and everyone whom it slows has agreed, on the members
    and figures as they are then. Those can't change until it ends, as done or failed.
18. An acceptance ends when a figure changes, someone joins or leaves, or an agreement is taken back.
    Undoing that doesn't bring it back, and it never passes to another offer.
19. An engineer's press counts only for what was on their screen. It's refused if the group has since
    accepted, or if the acceptance or the start that they saw has ended, even when another has followed.
20. Saving to all my groups changes nobody's figures but mine, and only in groups that I'm in.
21. Saving to all my groups never blanks a figure in another group.
22. On the forms for my figures, the group's settings and my name, a save's reply never alters what I've
    typed or selected since the press. That doesn't cover the forms that empty once they're sent.
23. No move starts while someone whom it slows is disabled. Only engineers are told who is disabled.
24. On the three forms of rule 22, a fresh press is either saved, or I'm told that it wasn't.

## Other rules that a user would notice

- A figure is a whole number of milliseconds from 1 to 9,999. A blank means that it isn't known.
- Figures belong to one group. A player can fill their blanks from another of their groups.
- Someone in more than one group also has "Save to all my groups". It saves the form, and copies every
  figure on it, edited or not, over theirs in each group that they're in when it arrives, if that group's
  form has the server. Blanks, places and figures that aren't on the form aren't copied. It happens once,
  and links nothing. Another group whose move is under way is left out, and is named if a figure there
  would have changed.
- A copied figure that differs is a change like any other: its group gets a line of history, and its
  agreements and acceptance end. The screen names the groups in which a figure changed, or says that
  none did. If the form is refused, or the lines would pass the daily limit, no group is saved.
- Before the press, the form names each of my other groups in which an agreement or an acceptance stands,
  unless its move is under way, and warns that changing a figure there ends it. That doesn't stop the save.
- The report of a save to all is shown on whichever screen I've reached. It stays until I dismiss it,
  save my figures again or reload the page.
- The figures, the group's settings and my name can still be edited while they're being saved. A press
  before the reply is refused, with "That wasn't saved, since your last save was still on its way." That
  stays in the form until its next press, and the first save is reported as usual. A double click is one
  press.
- A form that empties once it's sent (a message, an invitation or a new password) holds back the keys until
  the reply, and then enters them or quotes them in a notice. A selection or a deletion may be lost.
- Servers that tie on both measures share a rank, and are listed by name.
- A move slows someone down if it adds even 1 ms.
- The card that compares another server is headed "If the group moved to Dallas", even during a move.
- A group has at most 16 members, and a player is in at most 20 groups.
- A player adds at most 500 lines to their groups' histories in a day (UTC). Leaving, removing someone,
  withdrawing, turning down and taking back don't count, and still work after that. Engineers have no
  such limit. Any account's page can save 5,000 times in 24 hours.
- The captain is whoever started the group. If they leave, the member who joined next takes over. When
  the last member leaves, the group and its history are deleted, and they're always told so first.
- Removing someone also replaces the group's link. The figure changes of someone who has gone stay in
  the history.
- A captain may remove someone between offers. The engineer's screen for an open request names those
  whom a captain has removed since the group last moved, or else since it started: the latest five,
  each once, latest first, with when. It leaves out anyone who is a member again, or who only left by
  choice. Someone who was removed, came back and then left is still named. A move counts once it's done.
- Starting a group confirms its server, and so does joining it. A join is refused if the group isn't on
  the server that the invitation showed. A member who follows the link again confirms nothing.
- The captain can correct the server whenever no request is open. That counts as their confirmation,
  and ends everyone else's, even if it goes back to an earlier server. Nothing else ends one, and after
  a move is done everyone has confirmed the new server. So has everyone in a group that was saved
  before there were confirmations.
- Until everyone has confirmed, the group's screen tells of the latest correction and names those who
  haven't. A confirmation is refused if the group isn't on the server that the member's screen showed.
  It goes in the history, and a second one changes nothing.
- A group can ask once everyone has confirmed its server, and that and one other are ranked. It has one
  open request at a time. Whoever asked can withdraw it too. After it's closed the group can ask again.
- Engineers go on seeing a group after its request is closed, with all of its messages, but never its
  link. The desk lists every open request, and the 100 closed ones that were made most recently.
- An engineer may offer any ranked server, even a less fair or a full one, while the group's own is
  ranked too. A new offer replaces the last, and they can still decline while one is open.
- A request needs an answer until it has an offer of a server that's in service. If missing figures
  leave nothing to offer, a member with a blank on their form reads "Your figures are needed", and the
  others, the desk and the engineer's screen "Waiting for figures". The desk doesn't count it as needing
  an answer. It stays open, can be declined or withdrawn, and still shows a failed move or a retired offer.
  If no other server is in service, figures wouldn't help, so it goes on needing an answer.
- An offer doesn't expire. Someone whom it would slow down can turn it down, which sends the request
  back to the engineers, and can take back their agreement until the move starts.
- Nobody can agree or accept while a figure for either server is missing.
- Any member accepts an offer, once everyone whom it slows has agreed. It then waits for an engineer,
  and is still an open offer until the move starts. A second acceptance changes nothing, whoever's it is.
- The app doesn't talk to the game. An engineer presses Start, which needs the new server in service,
  and makes the move there. Any engineer outside the group ends it, as Done or Failed. Time never does.
- While a move is under way, changing a figure, joining, leaving, removing, taking back, turning down,
  withdrawing, offering, declining and retiring the new server are refused, with the reason. Members see
  who started it, and when. Messages, names, places and replacing the link still work.
- Failed needs a reason. Until the request is answered or withdrawn, the group's heading is "The move to
  Dallas failed", with the reason below, and its history has it after that. The offer and its agreements
  are gone, and the request needs an answer again.
- The desk lists the moves to make above the requests, where they also stay. Those under way come first,
  by when they started, and then the accepted ones, by when they were last accepted, oldest first. One
  that has been under way for over an hour is overdue. An acceptance stands while its server is retired.
- While a move is accepted or under way, the engineer's screen gives each member's email address.
- A move from before engineers carried them out stays moved, and its line of history is the acceptance.
- An engineer who has left a group may answer it, and may then rejoin by its link and accept.
- If the figures change or an agreement is taken back while someone has the group's screen open, their
  next press to agree, accept, offer or decline only tells them so, unless that change brought the button.
  The same goes for a press to confirm or to join, if the server has changed, and for any of an
  engineer's, if a move has been accepted, started or ended.
- Any member's figure for any server ends the agreements when it changes, even one for a third server.
  Saving the same figures again doesn't, and nor does a new place.
- A server that's renamed is the same place, and keeps its figures, confirmations and agreements.
- A retired server can't be offered, agreed to or moved to. It's ranked only for a group that's on it,
  which still needs everyone's figure for it, even a newcomer's, before it can ask or move.
- Members are mailed about a corrected server, an offer, a declined request, an acceptance, a move that
  starts, is done or fails, and their own lapsed agreement, unless they caused it themselves. A mail has
  the group's name as it was typed.
- Whoever made an offer is mailed when it's accepted, if they're still an engineer and aren't disabled.
  If they've joined the group, they only get what a member does.
- The member who accepted is mailed when someone else ends that, even by turning the offer down or
  withdrawing. After an engineer's new offer or refusal, they only get the mail about that.
- A disabled player stays in their groups, and holds up a move like anyone else, until the captain
  removes them. Nobody can remove or replace a captain who is disabled or has stopped playing, so if a
  move needs them, the others have to start a new group.
- A Start is refused, with their names, while anyone whom the move slows is disabled, whoever disabled
  them. Their agreement and the acceptance stand, so it can start once they're enabled again. A move
  that's under way can still be ended. While an accepted move is held up in this way, the engineer's
  screen says so above its Start, and the desk lists it as "Player disabled".
- Two people may have the same name, and a name is shown as it is today, even on old lines. Figures,
  confirmations and agreements go by account.
- A group's history is kept for as long as the group is.
