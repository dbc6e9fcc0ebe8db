// What the tests of several features share.
import time
import ../share/measures { Height, Volume, Width }
import ../share/tree { Details }

pub fn day(text: Str) -> time.Date { time.Date.parse(text) else panic("that isn't a date") }

pub fn felled(width: Width, height: Height, volume: Volume) -> Details {
  Details { width, height, volume, felled_on: day("2027-02-10") }
}
