# Reviews

## 2027-01-09, of cd0bb73
Three bugs, all seen in Chromium against the built server. None is in the crossings, in merging or in who may see what.

West is at (0, 0), East at (400, 0) and North at (200, 600). "March" is the survey in TICKET.md's cases, with groups at (230, 227) and (816, 388).

### Bugs
1. **While a song is being sent, a tap on the dial is lost or overwrites that song, and Just now does nothing.**
   - Input: a listener enters 05:40 and 45°, and presses Report song. Before the reply comes, a second group sings, so they tap Just now and then west on the dial. With no signal the wait is about 30 s. I also tried it with replies that take 3 s.
   - Right: the first song is still 05:40 at 45°, and the second is either kept or refused in words, as typing is ("The form was busy, so it didn't take what you typed"). NOTES.md says that a song that hasn't been sent stays on the device until it's sent or discarded.
   - With no signal, the form changed to 05:40 and 270°, and later said "The server can't be reached. Please try again." Trying again saved **05:40 at 270°**, which has one song's time and the other's bearing. The 45° was gone.
   - With a slow reply, the form showed 270°, and was then emptied when the first song was saved. Nothing was left of the second, even after a reload, and nothing said so.
2. **Two named groups can have a name that reads the same.**
   - Input: in March, name one group `Big Fig`, and the other `Big  Fig`, with two spaces.
   - Right: the second is refused. NOTES.md says that no two share a name, and that extra spaces in the middle don't count. TICKET.md says that a line must mean one group.
   - Both were saved, and the survey listed "Big Fig" twice. On March 2, one likely group had "Big Fig, Confirmed" and the other "Big Fig, Heard once", in the same survey. The server takes those two names for a morning's posts too.
3. **On a survey's map, a group that's named with a number reads as an unnamed one.**
   - Input: in March, enter a group named `1` at (816, 388), as a team that numbers its known groups would.
   - Right: the two groups can be told apart, since the legend says "A number is an unnamed group's."
   - Both were labeled "1": that group, and Unnamed 1 at (230, 227). The list and the download were right.

### For the owner to decide
README.md or NOTES.md names each of these gaps. I tried them, and each could hurt a user.
- **One watch that's two minutes fast can replace two real groups with a false one, and nothing flags it.** Groups sing at (400, 700) at 05:40 and at (800, 600) at 05:42. West, East and North report 30°, 0° and 63°, and then 53°, 34° and 90°. With good watches both are found. With North's at 05:42 and 05:44, the only likely group is at (1025, 927), about 400 m from the nearer real one.
- **A survey can confirm a group that was heard once.** Mornings on two dates at sites "A" and "B", each with a group at (200, 200) from its own camp, gave one Confirmed group. Nothing pointed out that the sites' names differ.
- **Neighbors become one group.** Likely groups at (200, 200) and (200, 449) in one morning became one at (200, 325), at the starting reach. That's as the ticket asks, but it lowers the count.
- **A grid line runs through a morning's top numbers on a phone,** so that -500 is hard to tell from 500. This is NOTES.md's open question.
- **Anyone can join, and then save without limit.** A new account with no post changed its name 3,000 times in 1.6 s, and none was refused. README.md says that any save has an open survey worked out again.

### What else I tried
- 250 random mornings (11,452 crossings) and 100 random surveys, through the built server, against my own model in Python. The crossings, their support, the surveys' groups and a morning's lines all agreed.
- Twelve listeners reporting while the leader closed, and then `kill -9` and a restart. The results had as many songs as were accepted, and were the same afterward.
- A visitor, a listener with no post and a leader asking for an open morning's bearings. A leader replacing or deleting an admin's invitation. A second listener on a device with the first one's unsent song. Nothing was given away or changed.
- A morning's lines after corrections, a bearing set aside and restored, and a jump through the browser's history. An unsent song when its morning closes. Dates in the years 0 and 9999, and markup, commas and formulas in names and downloads.
- The most crowded morning's map (57,910 crossings) came in 6 s, and a survey of ten such mornings in 4 s. Reports took under 10 ms while that survey was open.
