# Reviews

## 2027-01-09, at a4cf68d

I ran the built server, and drove its page in Chromium through a proxy that delayed or lost replies.
Ann, Bo, Cy, the Owls and the Larks are as in TICKET.md's cases.

### Bugs

Both are in the page. I found none in the server.

**1. A figure that's typed while "Save to all my groups" is on its way is joined to the old one.**

- **Input:** Replies take a second. On the Owls' form, where Dallas is 40, Ann presses "Save to all my
  groups". Before the reply comes, she selects Dallas's 40 and types 45. After it, she presses again.
- **Right answer:** Dallas is 45, as it is after the same steps with "Save my figures". The ticket says
  that the new button "saves the form as today".
- **What it did:** The field became **4045**, with no warning, under "Your figures changed in Larks."
  The second press saved 4,045 ms in both groups.
- The field does the same whether she selects by Tab, a double click or Ctrl+A, and even if she only
  types once the reply has come. If the first press also changed London to 190, the second is stopped
  once with "This changed while you were editing", though the only change was her own save.

**2. Someone who leaves the form before the reply comes isn't told that a group was left out.**

- **Input:** The Owls' move is under way, and replies take a second. On the Larks' form, Ann changes
  London to 170, presses "Save to all my groups", and clicks Overview straight away to see the ranking.
- **Right answer:** She's told that the Larks changed, and that nothing was copied to the Owls. The
  ticket says "Afterward the screen names the groups in which a figure changed", and NOTES.md that it
  names one that's left out. After the same steps, "Save my figures" still says that it has saved.
- **What it did:** It said nothing, on the overview or when she went back to the form. The Larks had 170
  and the Owls still had 200, so she has no reason to save again, and they go on ranking by her old
  figure. With no move under way, the groups that changed aren't named either.

### For the owner to decide

NOTES.md or README.md allows each of these. I tried them, and they could hurt a user.

1. **A captain can hide that they removed someone who would be slowed.** Ann removes Bo, whom Dallas
   would slow by 105 ms, and then lets five spare accounts join and removes those. The engineer's list
   has just the five, with no sign of more, and the group moves. Only its history still names Bo.
2. **Renaming a server keeps the agreements to it.** Bo agreed to Dallas and accepted it, and an engineer
   renamed it Sydney. The move still waits to start, and the history now reads "bo accepted the move to
   Sydney". Nothing tells of the new name, which matters if an entry is ever reused for another place.
3. **A save to all ends another group's agreements, with no warning.** Ann pressed it on the Larks' form
   without editing, and that ended Bo's agreement and the acceptance in the Owls. She's only told that
   her figures changed there.
4. **A save to all can leave figures from an old provider.** A group whose move is under way never gets
   the copy unless Ann saves again. And if Tokyo is retired when she saves, her old 150 counts again in
   every group once it's back, with nothing to ask her for a new one.
5. **A disabled captain holds up a move for good.** Cy is disabled, and Dallas would slow Cy. Ann can't
   accept, and can't remove Cy. She's only told "It can go ahead once cy has agreed."
6. **A player can pass for an engineer.** Bo renamed himself Admin, and his message appeared as "Admin
   wrote", above "Admin offered a move to Dallas". A real one only differs by "from the desk".
7. **A captain can put their own words and link in the desk's mail.** A group's name gave "There's news
   for you. Sign in at https://evil.example now." It goes to the members, and to the offer's engineer.
8. **An engineer can answer their own request,** by leaving, making the offer, rejoining and accepting.
   The start still needs an engineer who is outside the group.

### What else I tried, and found right

- **Saving to all:** blanks, odd numbers ("45,5", "1.000", "４７", 0 and 10000), double clicks, a reload
  or a restart during the save, replies lost for 45 seconds, a save from another device, and a server
  that's added, renamed or retired while the form is open. The new headings are as the ticket says.
- **Old screens:** Agree, Accept, Turn down, Withdraw and Start after the offer or a figure had changed,
  and the captain's form left open through a whole move.
- **Strangers:** a visitor and an outside player on a group's queries, the desk's, and the save to all,
  and another group's history cursor. Also the daily limit, and mail with line breaks in a group's name.
- **Size:** 20 groups of 16 with 100 servers, many ties and the longest names, on a phone's width. Every
  ranking matched one worked out separately, and a save to all took under 0.1 s. Twelve callers saving at
  once left each player's groups alike, and that survived a kill.

## 2027-01-09, a second review, at cc90ee8

The code is the same as above, so those two bugs still stand. I left "Save to all my groups" alone, and
looked at accounts, mail, the engineers' screens and the saved data. I ran the built server with a mail
relay that I could make fail, and drove its page in Chromium. The Owls are Ann, Bo and Cy, on London.

### Bugs

I found no new one.

### For the owner to decide

Nothing in SPEC.md, NOTES.md or README.md rules these out. I saw each, and the worst come first.

1. **Disabling a player locks in their agreement.** Eve is an engineer who plays in the Owls, and would
   gain from Dallas. Once Bo had agreed to 105 ms slower, she disabled him and accepted. He couldn't take
   it back, and got no mail. The engineer who made the move saw "Agreed", and no sign that he was disabled.
2. **A group isn't told that its own server has been retired.** With Oslo retired, a group on it still
   read "No ranked server is fairer than Oslo", and the desk gave Oslo as its fairest, saving 0 ms.
   Neither its overview nor the engineer's screen for it says "retired". Once someone joins, it can't
   ask until they give a figure for Oslo, which the game may no longer show.
3. **A newcomer can stall a request while everyone is told to wait.** Dee joined after the Owls had asked,
   and entered nothing. No server was ranked, so the engineer could only decline or write. Yet the desk
   said "Needs an answer", and Dee's own screens said "With the engineers", with no "Enter my figures".
   The only sign on her overview is "waiting for Dee", under the ranking.
4. **Anyone with the link can cost a group its offer.** A stranger joined after the Owls had accepted,
   which ended the acceptance and both agreements. The move then waited for his figures, and Ann
   couldn't remove him without turning the offer down.
5. **A captain can flood the members' mail.** Correcting the server back and forth sent Bo 499 copies of
   "Please confirm your group's server" in a second. Each member gets their own, from the desk's address.
6. **Two servers can look the same.** "US East" was accepted again with two spaces, and with a no-break
   space, and so was "Dallas" with a zero-width space in it. A pasted name could split a group's figures.
7. **An engineer's half-written offer closes when another server becomes the fairest.** Eve was writing
   about Dallas, which the screen had chosen for her, when new figures put Tokyo first. Her text was
   quoted in a notice, so she could copy it.
8. **Searching People for "Disabled" or "Invited" gives "No results",** though the Role column shows both.

### What else I tried, and found right

- **Accounts:** joining from a group's link with a reload before the code, an address that's taken,
  inviting twice, withdrawing, changing a password, and two admins demoting each other at once. A
  demoted engineer's and a removed player's open screens emptied. Nobody's typing reached the next
  person to sign in, or another group's form.
- **Open dialogs:** Offer, Decline, Done, Failed, Accept, Turn down, Withdraw, Remove, Leave and Ask,
  while someone else changed the group. Also two engineers editing one server, and a double click on Agree.
- **Mail:** one address that was refused and one that was deferred held up nobody else's. Deferred mail
  survived a kill, and came five minutes later.
- **Races:** 60 rounds of two Starts, a take-back, a decline and a withdrawal at once never started a
  move twice, or after one of the others. Twenty joins at once stopped at 16 members.
- **Saved data:** a store that the build at db1e547 wrote opened with the same histories, and its
  open offer went on to a move. A second server on one folder and a log that was cut short were refused.
  A linked folder worked, and the order of captains survived a restart.
- **Size:** with 10,000 open requests and 30 servers, the desk's query took 0.25 s, and its search worked.
  A group with 39,000 long messages was deleted in 0.5 s.
- **Text and layout:** markup and Arabic in names, the history's pages, unsaved figures through a reload
  while servers were added, and the engineers' screens at 320 pixels wide.
