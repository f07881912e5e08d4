fn group_called(name: Str, named_id: Text?) -> SurveyGroup {
  SurveyGroup { named_id, name, point: grid.camp, status: :not_heard, song_count: 0, joined: [] }
}

test "a group that an earlier release let be named Unnamed 6 is labeled in full" {
  groups = [group_called("Unnamed 6", "its id"), group_called("Unnamed 1", none)]
  expect captions(SurveyResults { groups, posts: [] }, none, true).map(it => it.text)
    == ["Unnamed 6", "1"]
}
