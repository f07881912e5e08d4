# Notes

## Open questions
None.

## Rules that must always hold
### Who may do what
- A **listener** sees only the mornings in which they have a post. Anyone can create an account, and
  sees nothing until a leader gives them a post.
- A **leader** sees every morning. Only a leader can plan a morning, enter its posts, choose their
  listeners, close it or set a bearing aside. Only a leader can see or change a survey, and every
  leader shares them all.
- An **admin** is a leader who also gives out roles.
- Only a post's listener can report, correct or withdraw its bearings.

### Listening blind
- Until a morning is closed, nobody sees a bearing but the listener who reported it. That includes
  the leader.
- Nobody listens at two posts in one morning.
- A post that has bearings keeps its listener, and can't be removed.
- Once a morning is closed, no bearing is added to it, changed or withdrawn, and it never reopens.
- A closed morning keeps its posts and their listeners. If a leader corrects its details or a post's
  position, the morning says so.

### What a listener enters
- A song is saved just as its listener entered it. While a song or a correction is being sent,
  nothing changes it. Typing, a tap on the dial and Just now are refused in words until the sending
  has ended, saved or not.
- A song that hasn't been sent stays on its listener's device until they send it, discard it or press
  Sign out, and nobody else who uses that device is shown it. However else their session ends, even
  by choosing a password from a mailed link there, it's back when they sign in there again. If its
  post or its morning no longer takes it, it can only be read. Stet erases one that nobody has opened
  for six months.

### Crossings
- A crossing needs two different posts.
- Its two songs began within two minutes of each other. 05:40 and 05:42 count, and 05:43 doesn't.
- It's in front of both listeners.
- Rays that are less than 15° from parallel never make one. That includes two listeners who face
  each other, since their rays don't say where between them the song was.
- Every two rays that meet those conditions make one. There's no limit on hearing distance.
- A crossing is only supported by a post that isn't one of its own two. That post's song began within
  two minutes of both, and its bearing points within 10° of the crossing. Exactly 10° counts.

### Songs
- Each song has one bearing from each of at least three posts, and no bearing counts toward two songs.
- The *spread* of some bearings is the number of minutes from their earliest start to their latest.
- From each supporting post, a crossing takes the unused bearing that gives the least spread with the
  crossing's own two. Between equal spreads, it takes the one that points closest.
- The crossings that the most posts support take their bearings first. Among those, the one whose
  song would have the least spread goes first, and between equal spreads, the one that its supporting
  bearings miss least in all. This order is set before any bearing is taken.
- Time only chooses between matches, so a bearing that's two minutes off still counts when its post
  has no better one. A song's time is its earliest start.

### Surveys
- Every likely group of a survey's closed mornings counts in exactly one of its groups, and nothing
  else counts. They're the morning's likely groups as it shows them now, after any correction.
- A survey gives away nothing about an open morning's bearings, even to a leader. That morning is
  shown as waiting.
- Nothing done to a survey changes a morning, or its crossings, songs or likely groups.
- Closed mornings are merged by date, and those of one date in the order that they were closed. Each
  morning's likely groups go by number.
- A likely group joins the nearest named group within reach. Failing that, it joins the nearest
  unnamed group within reach, as placed so far, or else starts the next unnamed group.
- Distances are to the nearest meter, and exactly the reach counts. A tie goes to the group that's
  listed first. Named groups are listed in the order that they were entered, and then unnamed ones.
- A named group stays where the leader put it. An unnamed one is at the average of its likely groups'
  positions, each counted once per song, to the nearest meter, with halves away from zero.
- A group is *Confirmed* if it sang on two or more different dates. Otherwise it's *Heard once*, or
  *Not heard* if nothing joined it.
- In a closed morning's list, a likely group has a line for each survey that the morning is in, with
  the newest first. A line always gives the same name and status as the survey itself, for the group
  that this likely group counts in. Only a leader sees these lines.

## Other rules
### Mornings and posts
- A post has one listener. No two posts in a morning share a spot, and nor do two named groups in a
  survey.
- A morning's declination is added to every bearing before it's drawn or crossed.
- Plan a morning starts from the morning that's latest as it opens. After that, only the leader
  changes its site, its declination or whose posts it copies. If that morning is deleted, they're
  told, and nothing is created until they choose again. A copy leaves out listeners who are disabled.
- A morning can be deleted only while it's open and has no bearings. It then leaves its surveys.
- An invitation can't be deleted while that person has a post in any morning.

### Reporting and closing
- A song is refused if its time hasn't yet come anywhere on Earth, or if its post has another with
  the same minute, bearing and note. A past morning takes songs until it's closed.
- A listener can say that they've finished, and reporting another song takes that back. The leader
  can close without waiting, but is told whom that cuts off.
- A song, or saying that they've finished, is refused if the listener has been moved from the post
  that their screen showed.
- Listeners see every post's position and listener, and whether it has finished. Only a leader sees
  how many songs each has before closing, and they do even if they have a post themselves.
- A bearing can be set aside only after closing, and needs a reason. It leaves the map, stays in the
  table and the download, and can be restored. Both count as corrections.

### Likely groups
- Rays that meet at a listener's own spot, to the nearest meter, make no crossing.
- A song joins the nearest group whose middle, from its songs so far, is within 200 m. That's a guess
  at a territory's size, so the app says "likely group".
- Songs join groups, and groups are numbered, in order of time. Songs from the same minute go by how
  many posts support their crossings, and then by direction. Their spread doesn't count there.
- Even the most crowded morning that the limits allow is served whole.

### Surveys
- Two surveys may share a name or a morning. The newest is listed first.
- Mornings of one date that were closed in the same millisecond go in the order that they were planned.
- A morning's map and tables never wait for a survey. Its lines come as each survey is merged, and
  when a change could alter a survey's groups, its lines go until it has been merged again.
- Naming an unnamed group merges the survey afresh, so other unnamed groups may be renumbered, and
  may lose likely groups to it.
- A survey's download is headed `group,east_m,north_m,status,songs,heard_on`, and is in the list's
  order. The last column has each date once, earliest first, with spaces between.

### Names
- A name is saved as it's typed, and compared as it reads. Any run of white space reads as one space.
  Capitals, spaces at the ends and characters that show nothing don't count. Those are the control
  characters and the ones that Unicode calls ignorable, such as a zero-width space.
- A new or changed name is refused if it reads as another post's in that morning, or another named
  group's in that survey. Two saved names that read the same both stay. Their posts or groups can
  still be edited, and a new morning copies both posts.
- A named group can't have a name that reads as "Unnamed", a space and digits. One that was saved
  with such a name keeps it, but can't be moved without a new one.

### The maps' labels
- On every map, no grid line, ray or ring runs through a number along the top. Where those numbers
  would touch, every other one waits for a wider screen or a closer zoom.
- On a morning's map, a group's ring is its true 200 m, and its number never hides a crossing. The
  number goes on a clear side of the ring. If there's none, the crossings are drawn over it.
- On a survey's map, camp's mark hides no post, and a name or a date that has no room appears once
  zooming in makes room. An unnamed group is labeled with just its number, and the legend says so.
  But if a named group or a post on that map has a name that reads as only digits, they're all
  labeled in full, as "Unnamed 1".
