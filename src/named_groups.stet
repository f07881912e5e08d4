// A leader enters the groups that a survey's team already knows, and where each of them lives.
import calls { Edit, Seen }
import server/backend { Staff, Tx }
import ../share/naming { reading }
import ../share/survey { max_named_groups }
import ../share/units { Position }
import ../share/unnamed
import ./access
import ./state { GroupKey, GroupName, NamedGroup, State }

pub data GroupDetails { name: GroupName, position: Position }

pub data ShownGroup { key id: Text, details: GroupDetails }

fn GroupDetails.new(group: NamedGroup) -> GroupDetails {
  GroupDetails { name: group.name, position: group.position }
}

// A survey's named groups, in the order that they were entered.
pub fn shown_groups(db: State, survey_id: Str) -> List<ShownGroup> {
  rows = db.named_groups.all().under(survey_id).to_list()
  rows.map(((key, group)) => ShownGroup { id: key.1, details: GroupDetails(group) })
}

export mutation add(
  leader: Staff,
  edit db: State,
  edit tx: Tx,
  survey_id: Text,
  details: GroupDetails,
) {
  claim db.differs_only_in_surveys(old db)

  _ = access.survey(db, leader, survey_id)
  if db.named_groups.count_under(survey_id) >= max_named_groups {
    fail calls.invalid("A survey can have up to {max_named_groups} named groups.")
  }

  key: GroupKey = (survey_id, tx.new_id())
  db.named_groups.insert(key, checked(db, key, details))
}

export mutation change(
  leader: Staff,
  edit db: State,
  survey_id: Text,
  group_id: Text,
  change: Edit<GroupDetails>,
) -> GroupDetails {
  claim db.differs_only_in_surveys(old db)

  key: GroupKey = (survey_id, group_id)
  details = change.over(GroupDetails(access.named_group(db, leader, key)))
  db.named_groups.put(key, checked(db, key, details))
  details
}

export mutation remove(
  leader: Staff,
  edit db: State,
  survey_id: Text,
  group_id: Text,
  seen: Seen<GroupDetails>,
) {
  claim db.differs_only_in_surveys(old db)

  key: GroupKey = (survey_id, group_id)
  seen.check_unchanged(GroupDetails(access.named_group(db, leader, key)))
  db.named_groups.remove(key)
}

// Clears a survey that's being deleted.
pub fn remove_all(edit db: State, survey_id: Str) {
  spec earlier = db.named_groups
  for key in db.named_groups.all().under(survey_id).keys() {
    invariant every other: GroupKey {
      db.named_groups.row(other) is none or db.named_groups.row(other) == earlier.row(other)
    }

    db.named_groups.remove(key)
  }
}

// No two of a survey's groups share a name, and no two named ones share a spot.
fn checked(db: State, key: GroupKey, details: GroupDetails) -> NamedGroup {
  if unnamed.is_reserved(details.name) {
    fail calls.invalid(
      "Names like that are kept for unnamed groups. Choose another.",
      field: "name",
    )
  }

  // An earlier release may have saved two names that read the same, and each can stay.
  is_new_name = db.named_groups.get(key)?.name != details.name
  for other in shown_groups(db, key.0) {
    if other.id == key.1 { continue }
    if is_new_name and reading(other.details.name) == reading(details.name) {
      fail calls.invalid("Another group already has that name.", field: "name")
    }

    if other.details.position == details.position {
      fail calls.invalid("{other.details.name} is already at that spot.", field: "position.north")
    }
  }

  NamedGroup { name: details.name, position: details.position }
}
