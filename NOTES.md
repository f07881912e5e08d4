# Notes

## Open questions
The brief leaves these open. Each says what the app does until the owner decides otherwise.

- **May the leader see bearings before closing the morning?** No. A leader often takes a post too,
  so they see only how many songs each post has reported, and whether it has finished.
- **How parallel is "nearly parallel"?** Less than 15° from parallel. That includes two listeners
  who face each other, since their rays don't say where between them the song was.
- **When does a third post support a crossing?** When it reported a song within two minutes of both
  of the crossing's, and its bearing points within 10° of the crossing.
- **Is there a distance beyond which a song can't be heard?** No, so a far crossing is still marked.
- **When are two songs from one group?** When the later one is located within 200 m of the middle
  of that group's songs so far. That's a guess at a territory's size, so the app says "likely
  group". Only a song that three posts heard counts, and no bearing counts toward two songs.

## Rules that must always hold
### Who may do what
- A **listener** sees only the mornings in which they have a post. Anyone can create an account, and
  sees nothing until a leader gives them a post.
- A **leader** sees every morning. Only a leader can plan a morning, enter its posts, choose their
  listeners, close it or set a bearing aside.
- An **admin** is a leader who also gives out roles.
- Only a post's listener can report, correct or withdraw its bearings.

### Listening blind
- Until a morning is closed, nobody sees a bearing but the listener who reported it.
- Nobody listens at two posts in one morning.
- A post that has bearings keeps its listener, and can't be removed.
- Once a morning is closed, no bearing is added to it, changed or withdrawn, and it never reopens.
- A closed morning keeps its posts and their listeners. If a leader corrects its details or a post's
  position, the morning says so.

### Crossings
- A crossing needs two different posts.
- Its two songs began within two minutes of each other. 05:40 and 05:42 count, and 05:43 doesn't.
- It's in front of both listeners.
- Nearly parallel rays never make one.
- Every two rays that meet those conditions make one.
- A crossing is only supported by a post that isn't one of its own two.
