// How distances, times, bearings and statuses are written on the page.
import ../../share/units { Minute, Point }
import ../../src/merging { Status }

pub fn meters(count: Int) -> Text { "{count.with_commas()} m" }

pub fn easting(east: Int) -> Text { "{meters(east.abs())} {if east < 0 { "W" } else { "E" }}" }

pub fn northing(north: Int) -> Text { "{meters(north.abs())} {if north < 0 { "S" } else { "N" }}" }

pub fn place(point: Point) -> Text { "{easting(point.east)}, {northing(point.north)}" }

pub fn clock(minute: Minute) -> Text { "{(minute / 60).zero_pad(2)}:{(minute % 60).zero_pad(2)}" }

// Three digits, as on a compass.
pub fn degrees(count: Int) -> Text { "{count.zero_pad(3)}°" }

pub table status(of: Status) -> Str {
  :confirmed  => "Confirmed"
  :heard_once => "Heard once"
  :not_heard  => "Not heard"
}

expect clock(9 * 60 + 5) == "09:05" and degrees(7) == "007°"
expect place(Point { east: -1200, north: 35 }) == "1,200 m W, 35 m N"
expect place(Point { east: 0, north: -35 }) == "0 m E, 35 m S"
