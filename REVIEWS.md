# Reviews

## 2027-01-09, second review, of ec8f4d8

**Two bugs found, both in how the room is drawn.** I saw no wrong delay, route, verdict or holder, no leak, and no loss of saved data.

### Bugs
1. **In a larger drill, the list of colleagues is drawn on top of itself, and a click can open the wrong person.**
   - Input: start a drill of 20 players, with names such as "Bo Hansen" and the posts that the form suggests. Open a player's room in Chromium, with a page of 1366 × 650, as on a small laptop.
   - Right answer: every name and post can be read, and clicking either opens that colleague. Posts are a player's only clue to who needs a fact, and nothing limits the number of players.
   - What it did: each name was printed over the post above it, and the list scrolled by only 6 pixels. Clicking the middle of Bo Hansen's post, "Duty seismologist", opened Cy Okafor's conversation.
   - The rows overlap from 15 players, or from 24 at 1920 × 950. If every third post is "Duty seismologist, offshore network, night shift", they overlap with 11, and with 16 the first colleague's name is out of sight. A phone is fine with 30.
2. **A name in Hebrew or Arabic scrambles the line on a fact's card.** This is minor.
   - Input: a player named דנה כהן ticks a fact to a colleague.
   - Right answer: under "What you know", the card reads "From NAME, 0:11 ago", as for any other name.
   - What it did: the time was drawn before the name, as "From 0:11 ,NAME ago".

### What I tried
All of it was on the built server, and the pages were in Chromium.
- A shared desk: Back after signing out, signing out in another tab, a session that ends mid-message, and someone else then signing in. Nobody saw another's messages, drafts or half-written facts.
- Accounts: inviting or withdrawing a member or someone of higher rank, a link used twice, two admins demoting each other at once, and a restart with a member's address as ADMIN_EMAIL.
- The controller's forms: a reload, dropping every need, a chosen player being removed, and a fact being removed, replaced or released under an open dialog.
- A debrief of 30 players, with clashing, emoji and right-to-left names. I sorted the Players tab, searched and paged the messages, and opened each tab on a phone.
- Load: with 13 pages open, 3,000 messages saved and five more a second, marks and facts came within a quarter of a second. Eight tabs in one browser worked, as did a device whose clock was an hour fast.
- A data file cut in half, emptied or with one bit changed, and a second server on the same folder. Each time the server refused to start, and said why.

### For the owner to decide
1. **A new fact moves the tick boxes, so a click can tick the wrong one.** At 1366 × 650, Ana had "Station KR-07 has stopped sending data". A second fact arrived, the first box moved up a row, and the new one took its exact place. A click there ticked the new fact.
2. **Someone who never accepted their invitation can be named as a holder.** Neither the desk's list of players nor the room shows that Ivy has no password yet. The drill started, a fact was released to her, and the debrief said that she held it.
3. **The controller's lessons can look like a player's.** With both named Cy, both lessons are signed "Cy". Only players get a number, and the controller can change their name after the end.
4. **Escape throws away a filled-in "New fact" form,** without asking. After a reload, its words are quoted, but the chosen players are gone.
5. **On a phone, "New fact" notices can cover the message box and Send,** as two at once did while the player was typing.

## 2027-01-09, of 907d523

**No bug found.**

### What I tried
- Four random drills on the built server, each with 6 players, 14 facts and a `kill -9` halfway. In Chromium, the marks, verdicts, delays, routes, holders, totals and Players tab all agreed with a separate model.
- Calls by a visitor, an outsider and a player to what isn't theirs, ticks of facts that the sender lacked, the same tick twice, and joining with an invited address.
- Typing during a slow send, changing conversation before a refusal, going offline, a stopped server, a lost reply to a release, drafts in two tabs, a draft cut off by the end, and Enter in Japanese input.
- Clashing edits of one fact, odd allowances such as "1,5" and "2:30", going Back from one debrief to another, HTML in messages, and long names and allowances from 0:06 to 24 hours on a phone.
- Size: with 20 players, 50 facts and 6,000 messages of 5 ticks each, the debrief was drawn in 3 seconds.

### For the owner to decide
The first three are gaps that README.md or NOTES.md names. I tried each, and each could hurt a user.
1. **Two players can be shown with the same name.** With "Ana Lee" and "Ana  Lee" (two spaces), neither gets a number, and the debrief reads "Released to Ana Lee at 0:00. Ana Lee (Analyst) needed it". Nobody can tell which one held the fact. A player can choose such a name before the start, and it's then fixed.
2. **A colleague can have a fact that isn't marked.** If Ana tells Bo and Bo tells Cy, Ana sees no "Cy has this", and may tell her again. The ticket asks for a mark on each fact that a colleague has, but that would give away others' messages. This is the open question in NOTES.md.
3. **A flood of messages can make a debrief unreadable for good.** Each of these was accepted, and then debrief/get gave 507, over its memory limit. All would take a script.
   - Eight players each sent 2,000 messages of 2,000 emoji.
   - Ten players each sent 2,000 messages with 50 facts ticked.
   - One player sent 2,000 messages with 700 facts ticked, which also stopped the desk. README.md said that one player couldn't. With 150 facts the debrief opened, but took Chromium 27 seconds.
4. **A message can arrive unnoticed.** If a player has scrolled up in the open conversation, a new message with no new fact is counted as read. There's no badge, toast or change of title, and it's out of sight.
5. **A long paste is cut without a word.** Of 2,103 characters put in the message box at once, it kept the first 2,000.
6. **The Messages tab can't be searched by time.** "0:05" finds nothing, even when a row shows 0:05.
