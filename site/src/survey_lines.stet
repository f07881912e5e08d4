// The lines under a morning's likely group, which say what its surveys know it as.
import ../../src/groups { Group }
import ../../src/known_groups { KnownGroups, MorningSurvey }
import ./words

// `merged` has the last answer about each survey, by its id, and may be out of date.
pub data MorningSurveys { listed: List<MorningSurvey> = [], merged: Map<Text, KnownGroups> = Map() }

fn MorningSurveys.up_to_date(self, survey: MorningSurvey) -> read KnownGroups? {
  answer = try @merged.get(survey.id)
  if answer.sources == survey.sources { answer } else { none }
}

pub fn MorningSurveys.is_merging(self) -> Bool { @listed.any(it => @up_to_date(it) is none) }

// Keeps `surveys` up to date, and draws nothing. After a save, the page waits for every query
// that's in a live value, so the slow one is asked for in a task.
pub view FollowSurveys(morning_id: Text, edit surveys: MorningSurveys) {
  live listed = Server.known_groups.surveys_with(morning_id)

  // They go one at a time, so that they can't use up the browser's connections. One is asked for
  // again if its call fails, or if it was merged from other sources than the listed ones.
  task merge {
    restart on @listed

    now = @listed else []
    @surveys.listed = now
    while @surveys.is_merging() {
      for survey in now {
        if @surveys.up_to_date(survey) is not none { continue }
        answer = await Server.known_groups.in_survey(survey.id, morning_id) catch _ { continue }
        @surveys.merged[survey.id] = answer
      }

      await sleep(5s)
    }
  }
}

pub view SurveyLines(surveys: MorningSurveys, number: Int, group: Group) {
  for survey in surveys.listed {
    answer = surveys.up_to_date(survey) else continue

    // The morning's results come separately, and a correction may have renumbered its groups.
    known = answer.groups.first_where(it => {
      (it.likely.number, it.likely.point, it.likely.song_count)
        == (number, group.point, group.songs.size)
    }) else continue
    <p class="known note">
      "{known.name}, {words.status(known.status)}, in "
      <a href="/surveys/{survey.id}">{survey.name}</a>
    </p>
  }
}
