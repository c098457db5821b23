# Notes

## Rules that always hold

### Who may do what
- People see only the drills that they're in, whatever their role. A controller can also create drills, and invite, disable or enable any member. An admin can also give roles.
- Only a drill's own controller can choose its players, prepare its facts, start it, release a fact or end it, and they never play in it. The one exception is that disabling a controller ends the drills that they were running, even if the admin who does it is playing.

### During a drill
- A drill is prepared, then runs, and then ends. It never goes back, and once it has ended, its players, facts and messages never change.
- A player is **absent** if they **haven't joined** (they haven't accepted their invitation) or have **left** (they're disabled, or their invitation was withdrawn). No message or release reaches an absent player, and no fact that they need is released. A drill doesn't start with someone who has left, or take them as a latecomer.
- A player keeps the name that they had when the drill started, or when they were added if that was later.
- A fact has one or more **needs**, each a player and their own allowance. No player has two of them, and its first recipient has none.
- A fact is released once, by hand, while the drill runs. It goes to its first recipient alone, and neither it nor its needs can be changed or removed afterward.
- A message goes from its real sender to one other player, while the drill runs, and can't be edited or taken back. A player sends at most 2,000 in a drill, however many the others send.
- Messages keep the order that the server saved them in, and "first" goes by that order and not by the clock.
- A player receives a fact only by its release, or by a message on which it's ticked, and can pass on only facts that they have received.
- A fact's box says "Bo has this" just if the writer has ticked it to Bo in this drill, or he has ticked it to them. So it never says that of someone who lacks the fact, and never gives away how else he got it. It changes nothing about what can be sent, or about the debrief.
- A click lands on what was aimed at. However many play, every colleague's name, post and unread count can be read and clicked, and a fact's arrival moves no other fact's box.

### Until a drill ends
- Nobody can read a message that they didn't send or receive, and a player's room tells nothing of what the others send each other. The controller sees only who has passed which fact to whom.
- No player can see a fact that they haven't received. Nor can they see who needs a fact, how many do or how soon, even if they need it themselves.

### When it ends
- Its controller and its players all see the same debrief. Of a fact that was never released, it has only the number and the headline.
- A need's delay runs from the fact's release to the first message that brings it to that person, and its route is the messages that first told each person on the way. Its delay, route and verdict are what they'd be if nobody else needed the fact.
- A fact's **holders** are everyone who had it and never passed it along. If it reached all who needed it, those people are left out.
- No time is negative, and a route's legs add up to its delay. Unless the server's clock was changed, no delay or time held is longer than the drill ran.

## Other rules

### Setting up
- A drill needs one fact to start, and can be deleted only before then. A player can be removed only before then too, and not while a fact names them.
- While a drill runs, its controller can still add players, change posts and the briefing, and add, change or remove facts that haven't been released. One who loses the role keeps their drills, but can't add players or run a drill again.
- If two players have the same name, one gets a number, as in "Ana (2)". In comparing and sorting names, case is ignored, and any run of white space counts as one space. Names that a drill has already fixed stay, even if they clash.
- Needs are listed with the shortest allowance first, and ties in the order entered. In a fact's form, rows stay where they are, new ones go last, an example fills in only the first row's allowance, and a refusal says what's wrong.

### Absent players
- While a drill runs, an absent player is marked "Has left" or else "Hasn't joined" in the rooms, on the desk and in the fact's form, within about two seconds. Nobody is marked after the end.
- Before the start, only the controller sees marks, and only on those who never accepted. A member who joined and was then disabled stays unmarked, and the refused start names them.
- Someone who hasn't joined can be added, and the drill can start with them. A fact can be prepared for any absent player. A refused message or release names all who are absent, and says why, and the message stays in its form.
- What reached a player before they were absent stands. The mark and the refusals end once they can sign in.

### The room
- A message needs words, a tick, or both. Its sender isn't told whether it has been read.
- Ticking a fact to someone who had ticked it to you is **sending it back**. That's allowed, and the debrief shows it, but it isn't passing the fact along. Every other tick is, even to someone who already knew.
- "Bo has this" comes within about two seconds, and leaves ticks and a half-written message alone. It has the name that he plays under, and stays if he leaves.
- The list of facts to tick keeps its size, and scrolls. A new fact goes last, even if the server's clock was set back, though after a reload they go by their times.
- On a phone, nothing scrolls sideways, a conversation keeps its height, and notices are at the top of the window.
- A message is unread, beside its sender's name and in the tab's title, until it or a later one in that conversation has been in sight in a tab that's showing. Opening a conversation, or sending in it, goes to its end. A message that arrives doesn't move a reader who has scrolled up.
- A half-written message or lesson is kept on its writer's device until they send it, discard it or sign out. A message that the end cut off is shown to them under the debrief.

### The desk and the debrief
- However many need a fact, it's shown once. The desk gives each need its own countdown, or its delay and route.
- A need that's met exactly as its allowance runs out is on time. One that hadn't been met, and still had time at the end, is **cut short**. A report's badge is the first of these that any of its needs has: Never arrived, Late, Cut short, On time.
- The totals count needs, leaving out those that were cut short, and facts that were never released. "Longest delay" is the longest of any need.
- A holder is marked "(needed it too)" if they did, and "(it had already arrived)" if they heard after all who needed it. They're marked "(time was left)" if some need was cut short and none has the verdict Never arrived. If there's no holder and a need wasn't met, the report names all who never got it.
- On the Players tab, a fact counts at most once in each column. "Held" leaves out those for which time was left. "Passed on" and "Slowest to pass on" leave out those that only that player needed.
- A timeline has a row for each person in the order that they heard, and then for those who needed the fact and never got it. It picks out every route, and has a due mark for each need.
- A timeline runs a quarter past the latest of its messages and allowances, leaving out any allowance of more than three times both the shortest allowance and the latest message. A due mark that falls past its edge is an arrow, which the key always explains.
- Times since a release, and "Ran for", are rounded up to a whole second. Other times since the start are rounded down.
- Once a drill has ended, anyone in it can add up to 100 lessons, and remove their own.
- "Run it again" copies the players and every fact with its needs, released or not. The controller is told to change a few, since the players have read the first debrief.
