// The people in most scenes.
import server/scenarios { TestClient }
import ../account { joined, signed_in }

pub data Team { leader: TestClient, ann: TestClient, bo: TestClient, cy: TestClient }

pub fn Team.new() -> Team {
  Team { leader: signed_in("admin"), ann: joined("ann"), bo: joined("bo"), cy: joined("cy") }
}
