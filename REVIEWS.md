# Reviews

## 2027-01-09, of cd0bb73
Three bugs, all seen in Chromium against the built server. None is in the crossings, in merging or in who may see what.

West is at (0, 0), East at (400, 0) and North at (200, 600). "March" is the survey in TICKET.md's cases, with groups at (230, 227) and (816, 388).

### Bugs
1. **While a song is being sent, a tap on the dial is lost or overwrites that song, and Just now does nothing.**
   - Input: a listener enters 05:40 and 45°, and presses Report song. Before the reply comes, a second group sings, so they tap Just now and then west on the dial. With no signal the wait is about 30 s. I also tried it with replies that take 3 s.
   - Right: the first song is still 05:40 at 45°, and the second is either kept or refused in words, as typing is ("The form was busy, so it didn't take what you typed"). NOTES.md says that a song that hasn't been sent stays on the device until it's sent or discarded.
   - With no signal, the form changed to 05:40 and 270°, and later said "The server can't be reached. Please try again." Trying again saved **05:40 at 270°**, which has one song's time and the other's bearing. The 45° was gone.
   - With a slow reply, the form showed 270°, and was then emptied when the first song was saved. Nothing was left of the second, even after a reload, and nothing said so.
2. **Two named groups can have a name that reads the same.**
   - Input: in March, name one group `Big Fig`, and the other `Big  Fig`, with two spaces.
   - Right: the second is refused. NOTES.md says that no two share a name, and that extra spaces in the middle don't count. TICKET.md says that a line must mean one group.
   - Both were saved, and the survey listed "Big Fig" twice. On March 2, one likely group had "Big Fig, Confirmed" and the other "Big Fig, Heard once", in the same survey. The server takes those two names for a morning's posts too.
3. **On a survey's map, a group that's named with a number reads as an unnamed one.**
   - Input: in March, enter a group named `1` at (816, 388), as a team that numbers its known groups would.
   - Right: the two groups can be told apart, since the legend says "A number is an unnamed group's."
   - Both were labeled "1": that group, and Unnamed 1 at (230, 227). The list and the download were right.

### For the owner to decide
README.md or NOTES.md names each of these gaps. I tried them, and each could hurt a user.
- **One watch that's two minutes fast can replace two real groups with a false one, and nothing flags it.** Groups sing at (400, 700) at 05:40 and at (800, 600) at 05:42. West, East and North report 30°, 0° and 63°, and then 53°, 34° and 90°. With good watches both are found. With North's at 05:42 and 05:44, the only likely group is at (1025, 927), about 400 m from the nearer real one.
- **A survey can confirm a group that was heard once.** Mornings on two dates at sites "A" and "B", each with a group at (200, 200) from its own camp, gave one Confirmed group. Nothing pointed out that the sites' names differ.
- **Neighbors become one group.** Likely groups at (200, 200) and (200, 449) in one morning became one at (200, 325), at the starting reach. That's as the ticket asks, but it lowers the count.
- **A grid line runs through a morning's top numbers on a phone,** so that -500 is hard to tell from 500. This is NOTES.md's open question.
- **Anyone can join, and then save without limit.** A new account with no post changed its name 3,000 times in 1.6 s, and none was refused. README.md says that any save has an open survey worked out again.

### What else I tried
- 250 random mornings (11,452 crossings) and 100 random surveys, through the built server, against my own model in Python. The crossings, their support, the surveys' groups and a morning's lines all agreed.
- Twelve listeners reporting while the leader closed, and then `kill -9` and a restart. The results had as many songs as were accepted, and were the same afterward.
- A visitor, a listener with no post and a leader asking for an open morning's bearings. A leader replacing or deleting an admin's invitation. A second listener on a device with the first one's unsent song. Nothing was given away or changed.
- A morning's lines after corrections, a bearing set aside and restored, and a jump through the browser's history. An unsent song when its morning closes. Dates in the years 0 and 9999, and markup, commas and formulas in names and downloads.
- The most crowded morning's map (57,910 crossings) came in 6 s, and a survey of ten such mornings in 4 s. Reports took under 10 ms while that survey was open.

## 2027-01-09, a second review, of 52342ff
I looked where the review above didn't: at how bearings are matched into songs, sessions and accounts, the tables, the forms and the saved data. The code hasn't changed, so its three bugs are still open. I found three more, all seen in Chromium against the built server. What matters most is the first question for the owner, below them.

### Bugs
1. **An unsent song is erased when its listener's session ends, though they never signed out.**
   - Input: a listener enters 05:40 and 45°, and hasn't sent it. Their session ends, because they change their password on another device. They reload the page, or leave it and open it again, and sign in as themselves. A session also ends by itself 30 days after signing in, and in a scene that did the same.
   - Right: the song is still in the form. NOTES.md says that it "stays on its listener's device until they send it, discard it or sign out". It does stay if they sign in again without reloading, or reload while the session lasts.
   - The form was empty, and the song was nowhere to be read. The page said only "Your last change may not have been saved before you left. Please check." A song from Just now and the dial was lost too.
2. **"Plan a morning" switches to another site's posts by itself.**
   - Input: the latest morning is March 5 at "Other", with a declination of -15°. A leader opens Plan a morning, which offers "As on Mar 5, 2026, at Other", and enters March 9. Meanwhile a March 6 morning at "Third", with other posts, is planned from another device. The leader presses Create morning.
   - Right: the new morning has Other's posts and listeners, which is what the leader had accepted.
   - The choice changed to "As on Mar 6, 2026, at Third", with no message, while the site and the declination stayed. The new morning was at Other, with -15°, and had Third's posts and listeners. A choice that the leader had changed by hand stayed as it was.
3. **Searching the Bearings table for a bearing as it's shown finds nothing.**
   - Input: a closed morning has 45°, 315° and 180°, which the table shows as 045°, 315° and 180°. Search for `045`, `045°` or `315°`.
   - Right: that bearing's row, as when a leader is looking for one to set aside.
   - Each gave "No results". Only the plain number, such as `315`, finds it.

### For the owner to decide
- **With perfect watches and compasses, a group that three posts heard can vanish when another sings within two minutes.** The program follows NOTES.md, where a match of four posts beats one of three, however much better the three agree in time. But README.md and How it works say that bearings are "matched by start time first", and warn only of wrong watches and of songs in the same minute. Nothing flags it. The posts here are A (0, 0), B (600, 0), C (0, 600) and D (600, 600).
  - A group at (200, 300) sings at 05:40, and A, B and C report 34°, 307° and 146°. One at (700, -200) sings at 05:42, and A, B and D report 106°, 153° and 173°. The only likely group is at (664, -217), and "Sang at 05:40". So the first is gone, and the second has its time.
  - A group at (100, 900) sings at 05:40, and A, C and D report 6°, 18° and 301°. One at (600, 900) sings at 05:42, and B, C and D report 0°, 63° and 0°. The only likely group is at (600, 2447), **1.5 km from the nearer real one**.
  - Both come out the same with the second song at 05:41. With it at 05:43, both groups are found, within 6 m.
  - It isn't rare. I tried 1,000 random pairs of groups, at least 400 m and exactly two minutes apart, each heard by its three nearest posts. A song was lost in 52 pairs with these four posts, and in 147 with six. All were found when they sang ten minutes apart.

### What else I tried
- 300 random mornings (2,141 songs) against my own model of NOTES.md's rules for songs, which agreed on every song's bearings. Of 10,800 lone songs, heard by 3 to 12 posts with compasses up to 5° out, none was split in two.
- Changing tabs or screens with no signal, and during a report. Two unsent songs in two tabs. A morning that's closed or deleted under an unsent song. No song was lost. Signing out in another tab and pressing Back showed nothing of that listener's.
- An invitee who creates an account, an invitation to a taken address, two admins who demote or disable each other at once, and a listener who's disabled with the page open. A listener's page makes no call when another post reports.
- Odd numbers in the bearing's field, four time zones, and downloads with quotes, a line break and a slash in the site's name.
- A second server on the same data, and a journal that's cut short, which both stop with a reason. Data from the release before 51b4aba gave the same results after an upgrade.
- A survey with 1,462 groups was drawn in 1 s. On the most crowded morning, the tables and the download of 57,910 crossings took under 5 s each, but choosing a crossing took 7 s and a zoom 13 s, with no GPU.
- On a phone, a morning's map cuts off a long name at its edge, so that "Western ridge lookout" reads "estern ridge lookout". I didn't count that as a bug.
