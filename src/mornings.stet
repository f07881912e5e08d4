// A morning is one session of listening, on one day and at one site.
import time
import server/backend { Staff, Tx, User }
import ../share/bearing { Declination }
import ./access
import ./posts { ShownPost }
import ./state { Morning, SiteName, State }

// What a leader enters about a morning.
pub data Details { date: time.Date, site: SiteName, declination: Declination = 0 }

pub data ListedMorning { key id: Text, details: Details, post_count: Int, my_post: Text? }

pub data Overview {
  id: Text,
  details: Details,
  posts: List<ShownPost>,
  my_post: ShownPost?,
  may_lead: Bool,
}

fn Details.new(morning: Morning) -> Details {
  Details { date: morning.date, site: morning.site, declination: morning.declination }
}

// Gives the latest date first.
export query list(user: User, db: State) -> List<ListedMorning> {
  listed = access.visible_mornings(db, user).map(id => ListedMorning {
    id,
    details: Details(access.morning(db, user, id)),
    post_count: db.posts.count_under(id),
    my_post: db.post_of(user.id, id).map(((_, post)) => Text(post.name)),
  })

  listed.sorted_by(it => it.details.date).reversed()
}

export query overview(user: User, db: State, id: Text) -> Overview {
  morning = access.morning(db, user, id)
  shown = posts.shown_posts(db, id)
  Overview {
    id,
    details: Details(morning),
    my_post: shown.first_where(post => post.details.listener_id == user.id),
    posts: shown,
    may_lead: access.is_leader(user),
  }
}

// Returns the new morning's id.
export mutation plan(_: Staff, edit db: State, edit tx: Tx, details: Details) -> Text {
  id = tx.new_id()
  Details { date, site, declination } = details
  db.mornings.insert(id, Morning { date, site, declination })
  id
}
