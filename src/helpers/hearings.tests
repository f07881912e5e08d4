// What listeners hear, as they report it and as it's crossed.
import time
import ../../share/bearing { Bearing, Degrees, Note }
import ../../share/units { Heading, Minute, Offset, Position }
import ../crossings { Hearing }
import ../geometry { Ray }

// `began` is written as on a watch, so 540 is 05:40.
pub fn heard(began: Int, degrees: Degrees, note: Note = "") -> Bearing {
  Bearing {
    began: time.TimeOfDay { hour: began / 100, minute: began % 100, second: 0, ms: 0 },
    degrees,
    note,
  }
}

pub fn ray(east: Offset, north: Offset, heading: Heading) -> Ray {
  Ray { origin: Position { east, north }, heading }
}

// These three posts would hear a group that's 200 m east and 200 m north of camp at 45°, 315° and
// 180°.
pub fn west(minute: Minute, heading: Heading = 45) -> Hearing {
  Hearing { post: 0, minute, ray: ray(0, 0, heading) }
}

pub fn east(minute: Minute, heading: Heading = 315) -> Hearing {
  Hearing { post: 1, minute, ray: ray(400, 0, heading) }
}

pub fn north(minute: Minute, heading: Heading = 180) -> Hearing {
  Hearing { post: 2, minute, ray: ray(200, 600, heading) }
}
