# Notes

## Open questions
- **Before the start, should everyone who has left be marked?** An invitee is marked before the start too, and only as "Has left" if she has also left. So the desk shows that for an invitee who is withdrawn or disabled. It shows nothing yet for a member who joined and was then disabled, since nobody has asked for that. The start is refused for either, by name.

The owner's answers to earlier ones are under "Settled by the owner".

## Rules that always hold

### Who may do what
- A **member** sees only the drills that they're in.
- A **controller** can also create drills, and invite, disable or enable any member. An **admin** can also give roles. Neither role shows them more of someone else's drill.
- Only a drill's own controller can choose its players, prepare its facts, start it, release a fact or end it. The one exception is that disabling a controller ends the drills that they were running, so that the players get their debrief.
- Nobody plays in a drill that they control, since they know where its facts have to go.

### During a drill
- A drill is prepared, then runs, and then ends. It never goes back, and once it has ended, its players, facts and messages never change.
- Someone has **left** if they're disabled, or their invitation was withdrawn. A drill doesn't start with them, or take them as a latecomer.
- No message or release reaches a player who has left, or who hasn't accepted their invitation, and no fact that they need is released.
- A player keeps the name that they had when the drill started, or when they were added if that was later.
- A fact has one or more **needs**, each a player and their own allowance. No player has two of them, and its first recipient has none.
- A fact is released once, by hand, while the drill runs. It goes to its first recipient and to nobody else, and can't be changed or removed afterward, and nor can its needs.
- A message goes from one player to one other, while the drill runs. Nobody can send one in another's name, and it can't be edited or taken back.
- A player sends at most 2,000 messages in a drill, however many the others send.
- A drill's messages keep the order that the server saved them in, and "first" goes by that order and not by the clock.
- A player can pass on only facts that they have received.
- A player receives a fact only by its release, or by a message on which it's ticked.
- A fact is never marked for a colleague who doesn't have it.
- Those marks change nothing about what can be sent, or about any delay, route, verdict or holder.
- A click on a colleague opens that colleague. However many play, every name, post and unread count can be read, by scrolling if need be.
- A fact's arrival moves no other fact's box.

### Until a drill ends
- Nobody can read a message that they didn't send or receive.
- A player's room tells them nothing of what the others send each other.
- No player can see who needs a fact, how many do, or how long they're allowed, even if they need it themselves.
- No player can see a fact that they haven't received.

### When it ends
- Everyone in it sees the same debrief, with each need's route and delay, and who held each fact without passing it along.
- A need's delay runs from the fact's release to the first message that brings it to that person.
- Every need that was met has a route: the messages that first told each person on the way, who may need the fact too.
- Each need's delay, route and verdict are just what they'd be if that person alone needed the fact.
- If anyone who needed a fact never got it, its holders are everyone who had it and never passed it along. Otherwise they're those people, less all who needed it.
- Unless the server's clock was changed, no delay or time held is longer than the drill ran.
- Of a fact that was never released, a player is sent only its number and headline.

## Other rules
- Writing about a fact doesn't pass it on. Only the tick does.
- Ticking a fact to someone who had ticked it to you in an earlier message is **sending it back**, and isn't passing it along. Every other tick is, even to someone who already knew. The room and the debrief both go by this, however long ago the drill ended.
- Sending a fact back is allowed, and the debrief shows the message.
- In the list of facts to tick, one is marked "Bo has this" just if the writer has ticked it to Bo in this drill, or he has ticked it to them. The mark has the name that he plays under, and stays if he leaves.
- The list of facts to tick keeps its size, and scrolls. A new fact goes last, even if the server's clock was set back, though after a reload they go by their times. Each row keeps a place for its mark.
- On a phone, a conversation keeps its height too, and a room's notices are at the top of the window. They cover the boxes only if the page has been scrolled that far.
- A mark appears within about two seconds, and the boxes' order, their ticks and a half-written message stay. On a phone it stays with its headline, and nothing scrolls sideways, so a long line on a card under "What you know" wraps.
- A fact is refused if it has no need, names a player twice, or has its first recipient among its needs, and the refusal says which.
- Wherever needs are listed, the shortest allowance comes first, and ties stay in the order entered. In the fact's form, rows don't move while it's open, and new ones go last.
- An example in the form fills in the allowance of the first need only.
- However many need it, a fact has one release, one card, one tick, one report, one timeline and one list of holders.
- The desk shows each need under its fact, with its own countdown, or its delay and route. The timeline has a row and a due mark for each, and picks out all the routes. Its rows are in the order that people heard, and then come those who needed it and never got it.
- A timeline runs a quarter past its last message or its longest allowance, whichever is later. That leaves out any allowance of more than three times the later of the shortest allowance and the last message. If the server's clock was set back, the last message is the one with the latest time.
- A due mark that falls past a timeline's right edge is a small arrow at the end of that person's row, and the time stays under their name. One that's exactly on the edge is an ordinary mark. The key always explains the arrow.
- If a fact has no holder and someone who needed it never got it, the debrief says that everyone who had it passed it on, and names all who never got it.
- A need that's met exactly as its allowance runs out is on time.
- A need that hadn't been met, and still had time at the end, is **cut short**, and is left out of the totals. For naming holders, that person still never got it.
- The totals count needs, and say so. "Longest delay" is the longest of any need.
- A report's badge is the first of these that any of its needs has: Never arrived, Late, Cut short, On time.
- **Time was left** if some need was cut short and none has the verdict Never arrived. Just then, the fact's holders are marked "(time was left)", and it's left out of "Held" on the Players tab, where the other columns count it.
- A holder who needed the fact is marked "(needed it too)". One who heard after everyone who needed it is marked "(it had already arrived)".
- On the Players tab, someone who needed a fact and got it counts under "Needed and got". If it has several needs, they also count under "Passed on" and "Slowest to pass on" if they passed it along, or under "Held" if they're a holder. A fact counts at most once in each column.
- Times since a release, and the debrief's "Ran for", are rounded up to a whole second. Other times since the start are rounded down.
- If the server's clock is set back during a drill, no time is negative, and a route's legs still add up to its delay.
- While a drill runs, its controller can still add players, change posts and the briefing, and add, change or remove facts that haven't been released.
- While a drill runs, a player who has left is marked "Has left" in the others' rooms and on the desk, within about two seconds. One who hasn't accepted their invitation, and hasn't left, is marked "Hasn't joined" in the same way. The fact's form shows both marks.
- Before the start, only the controller sees marks, and only on players who never accepted: "Hasn't joined", or "Has left" if they have. A drill that has ended shows no mark.
- Someone who hasn't joined can be added to a drill, and it can start with them.
- A message or a release that's refused because of such players names them all, and says who hasn't joined and who has left. The message's writer keeps their draft. A fact can still be prepared for them, but not released.
- What happened before a player left stands, including the facts that they hold or need. So does whatever an earlier version let reach an invitee. The mark and the refusals end once a player can sign in, by being enabled again or by accepting.
- A drill needs one fact to start, and can only be deleted before it starts. A player can only be removed before then too, and not while a fact goes first to them or any need names them.
- A fact that was never released is listed in the debrief by its headline, and isn't counted. "Run it again" copies it whole, and copies every fact's needs.
- A fact that was saved before there could be several needs has one.
- A message needs words, a ticked fact, or both. Its sender isn't told whether it has been read.
- A message is unread, beside its sender's name and in the tab's title, until it or a later one in that conversation has been in sight in a tab that's showing. So opening a conversation, or sending in it, goes to its end and reads it all, unless the page has been scrolled away from it. A message that arrives doesn't move a reader who has scrolled up.
- If two players have the same name, one is shown with a number, as in "Ana (2)". In comparing and sorting names, case is ignored, and any run of white space counts as one space. Names that a drill has already fixed stay, even if they clash.
- A half-written message or lesson is kept on its writer's device until they send it, discard it or sign out. A message that the end cut off is shown to them under the debrief.
- Once a drill has ended, anyone in it can add up to 100 lessons, and remove their own.
- A controller who loses the role keeps their drills, but can't add players to them or run them again.

### Settled by the owner
- A drill that's run again has the same facts and destinations. Its players can read the destinations of those that were released in the first debrief, so the controller is told to change a few.
- An admin who is playing can end the drill by disabling its controller, and it can't be started again.
- If the server's clock is changed during a drill, a delay is out by that much, so a late fact can be shown as on time.
- With a script, a player can see the moment at which anyone saves anything, though not who or what.
- The limit of 2,000 messages from each player stays.
- "Everyone", when a drill ends, is its controller and its players. People outside a drill never see it.
- During a drill, the controller sees who has passed which fact to whom. They read the words with everyone else at the end.
- "Bo has this" isn't shown when Bo got the fact from someone else, or by its release. A room tells nothing of what the others send each other.
