// A morning is one session of listening, on one day and at one site.
import time
import server/backend { Staff, Tx, User }
import ./access
import ./state { Declination, Morning, SiteName, State }

// What a leader enters about a morning.
pub data Details { date: time.Date, site: SiteName, declination: Declination = 0 }

pub data ListedMorning { key id: Text, details: Details }

fn Details.new(morning: Morning) -> Details {
  Details { date: morning.date, site: morning.site, declination: morning.declination }
}

// Gives the latest date first.
export query list(user: User, db: State) -> List<ListedMorning> {
  listed = access.visible_mornings(db, user).filter_map(id => {
    some(ListedMorning { id, details: Details(try db.mornings.get(id)) })
  })

  listed.sorted_by(it => it.details.date).reversed()
}

// Returns the new morning's id.
export mutation plan(_: Staff, edit db: State, edit tx: Tx, details: Details) -> Text {
  id = tx.new_id()
  Details { date, site, declination } = details
  db.mornings.insert(id, Morning { date, site, declination })
  id
}
