# Reviews

## 2027-01-09, of 907d523

**No bug found.**

### What I tried
- Four random drills on the built server, each with 6 players, 14 facts and a `kill -9` halfway. In Chromium, the marks, verdicts, delays, routes, holders, totals and Players tab all agreed with a separate model.
- Calls by a visitor, an outsider and a player to what isn't theirs, ticks of facts that the sender lacked, the same tick twice, and joining with an invited address.
- Typing during a slow send, changing conversation before a refusal, going offline, a stopped server, a lost reply to a release, drafts in two tabs, a draft cut off by the end, and Enter in Japanese input.
- Clashing edits of one fact, odd allowances such as "1,5" and "2:30", going Back from one debrief to another, HTML in messages, and long names and allowances from 0:06 to 24 hours on a phone.
- Size: with 20 players, 50 facts and 6,000 messages of 5 ticks each, the debrief was drawn in 3 seconds.

### For the owner to decide
The first three are gaps that README.md or NOTES.md names. I tried each, and each could hurt a user.
1. **Two players can be shown with the same name.** With "Ana Lee" and "Ana  Lee" (two spaces), neither gets a number, and the debrief reads "Released to Ana Lee at 0:00. Ana Lee (Analyst) needed it". Nobody can tell which one held the fact. A player can choose such a name before the start, and it's then fixed.
2. **A colleague can have a fact that isn't marked.** If Ana tells Bo and Bo tells Cy, Ana sees no "Cy has this", and may tell her again. The ticket asks for a mark on each fact that a colleague has, but that would give away others' messages. This is the open question in NOTES.md.
3. **A flood of messages can make a debrief unreadable for good.** Each of these was accepted, and then debrief/get gave 507, over its memory limit. All would take a script.
   - Eight players each sent 2,000 messages of 2,000 emoji.
   - Ten players each sent 2,000 messages with 50 facts ticked.
   - One player sent 2,000 messages with 700 facts ticked, which also stopped the desk. README.md said that one player couldn't. With 150 facts the debrief opened, but took Chromium 27 seconds.
4. **A message can arrive unnoticed.** If a player has scrolled up in the open conversation, a new message with no new fact is counted as read. There's no badge, toast or change of title, and it's out of sight.
5. **A long paste is cut without a word.** Of 2,103 characters put in the message box at once, it kept the first 2,000.
6. **The Messages tab can't be searched by time.** "0:05" finds nothing, even when a row shows 0:05.
