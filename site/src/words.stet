// How the survey's numbers are written.
import ../../share/survey { Point }

pub fn meters(count: Int) -> Text { "{count.with_commas()} m" }

pub fn easting(east: Int) -> Text { "{meters(east.abs())} {if east < 0 { "W" } else { "E" }}" }

pub fn northing(north: Int) -> Text { "{meters(north.abs())} {if north < 0 { "S" } else { "N" }}" }

pub fn place(point: Point) -> Text { "{easting(point.east)}, {northing(point.north)}" }

expect place(Point { east: -1200, north: 35 }) == "1,200 m W, 35 m N"
expect place(Point { east: 0, north: -35 }) == "0 m E, 35 m S"
