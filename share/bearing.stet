// What a listener reports about a song.
import time
import ./units { Heading, Minute }

// A form shows the message that follows each `where`.
pub type StartTime = time.TimeOfDay
  where it.second == 0 and it.ms == 0, "Enter the hour and minute, with no seconds."

// As it's read off a compass, on which north may be 0 or 360.
pub type Degrees = Int where 0 <= it <= 360, "Enter whole degrees from 0 to 360."

pub type Note = Text where it.char_count() <= 200, "Keep the note to 200 characters."

// How many degrees magnetic north lies east of the grid's north.
pub type Declination = Int where -90 <= it <= 90, "Enter whole degrees from -90 to 90."

pub data Bearing { began: StartTime, degrees: Degrees, note: Note = "" }

pub fn Bearing.minute(self) -> Minute {
  // The claims about crossings call this too, so only this one would notice a mistake in it.
  claim result / 60 == @began.hour and result % 60 == @began.minute

  @began.hour * 60 + @began.minute
}

// Its direction on the grid.
pub fn Bearing.heading(self, declination: Declination) -> Heading {
  (@degrees + declination).floor_mod(360)
}
