// Says what the text of the cutting moves has to be, for the proofs. listing.stet writes it.
import ./moves { Stop }

// The lines that take the cutter from `start` through each of the stops in turn.
pub spec fn path(start: Stop, stops: [Stop], plunge_ending: [u8]) -> [u8] {
  opaque

  last = stops.last() else return []
  before = stops[..stops.size - 1]
  path(start, before, plunge_ending) + lines(before.last() else start, last, plunge_ending)
}

// The lines from one stop to the next, by way of the detour if there is one.
pub spec fn lines(from: Stop, to: Stop, plunge_ending: [u8]) -> [u8] {
  opaque

  corner = moves.detour(from, to) else return line(from, to, plunge_ending)
  line(from, corner, plunge_ending) + line(corner, to, plunge_ending)
}

// A straight move names just the axes that change.
pub spec fn line(from: Stop, to: Stop, plunge_ending: [u8]) -> [u8] {
  opaque

  if to == from { return [] }
  is_plunge = to.x == from.x and to.y == from.y and to.z < from.z
  "G1".bytes
    + change('X', from.x, to.x)
    + change('Y', from.y, to.y)
    + change('Z', from.z, to.z)
    + (if is_plunge { plunge_ending } else { [] })
    + ['\n']
}

// A plunge has its own feed, and then puts the cutting feed back.
pub spec fn slow_ending(feed: Int, plunge_feed: Int) -> [u8] {
  opaque

  " F".bytes + signed_decimal(plunge_feed) + "\nG1 F".bytes + signed_decimal(feed)
}

pub spec fn change(axis: u8, from: Int, to: Int) -> [u8] {
  if to == from { [] } else { word(axis, to) }
}

// Microns are written as millimeters with three decimals, as in " Z-1.250".
pub spec fn word(axis: u8, microns: Int) -> [u8] {
  opaque

  size = microns.abs()
  [' ', axis] + sign(microns < 0) + signed_decimal(size / 1000) + decimals(size % 1000)
}

pub spec fn sign(is_negative: Bool) -> [u8] {
  if is_negative { ['-'] } else { [] }
}

pub spec fn decimals(thousandths: Int) -> [u8] {
  ['.', digit(thousandths / 100), digit(thousandths / 10), digit(thousandths)]
}

// A number's last digit.
pub spec fn digit(number: Int) -> u8 { u8(48 + number.abs() % 10) }

pub proof fn one_more_stop(start: Stop, stops: [Stop], done: Int, plunge_ending: [u8]) {
  require 0 <= done < stops.size

  claim path(start, stops[..done + 1], plunge_ending)
    == path(start, stops[..done], plunge_ending)
      + lines(if done == 0 { start } else { stops[done - 1] }, stops[done], plunge_ending)
}

// A path that starts where another ends continues it.
pub proof fn paths_join(start: Stop, first: [Stop], second: [Stop], plunge_ending: [u8]) {
  claim path(start, first + second, plunge_ending)
    == path(start, first, plunge_ending) + path(first.last() else start, second, plunge_ending)

  if second.size > 0 {
    paths_join(start, first, second[..second.size - 1], plunge_ending)
  }
}
