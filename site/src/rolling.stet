// A coin's journey from the press to its tray. Its position depends on nothing but the time, so a
// slow frame or an interruption can't lose a coin or send it to another tray.
import math { pi }
import ./cabinet { Point, rim }

// All times here are in seconds since the press started.
const longest_feed = 6.0
const longest_gap = 0.15
const upper_rail_time = 0.75
const hop_time = 0.08
const lower_rail_time = 0.9
const fall_time = 0.35
const bounce_time = 0.15
const journey_time = upper_rail_time + hop_time + lower_rail_time + fall_time + bounce_time
const tarnish_time = 0.8

// A coin is this large on the rails, and takes its tray's size as it falls.
pub const rolling_size = 18.0

pub data Rail { from: Point, to: Point }

pub fn upper_rail(width: F64) -> Rail {
  Rail { from: Point { x: width - 52.0, y: 66.0 }, to: Point { x: 44.0, y: 92.0 } }
}

pub fn lower_rail(width: F64) -> Rail {
  Rail { from: Point { x: 10.0, y: rim - 32.0 }, to: Point { x: width - 10.0, y: rim - 8.0 } }
}

fn blend(from: F64, to: F64, part: F64) -> F64 { from + (to - from) * part }

// The center of a coin that's rolled this part of the way along.
fn Rail.carry(self, part: F64) -> Point {
  Point { x: blend(@from.x, @to.x, part), y: blend(@from.y, @to.y, part) - rolling_size / 2.0 }
}

// One run of the press, for a batch of `count` coins.
pub data Run { count: Int, time: F64 }

fn Run.gap(self) -> F64 { min(longest_gap, longest_feed / F64(max(@count, 1))) }

fn Run.feed_time(self) -> F64 { F64(@count) * @gap() }

pub fn Run.struck(self) -> Int { (@time / @gap()).ceil().to_int_clamped(0, @count) }

// A count isn't judged until it's complete, so tarnish only spreads once every coin has landed.
pub fn Run.tarnish(self) -> F64 {
  ((@time - @feed_time() - journey_time) / tarnish_time).clamp(0.0, 1.0)
}

pub fn Run.is_over(self) -> Bool { @tarnish() >= 1.0 }

pub type Whereabouts = in_press | moving(center: Point, size: F64, turn: F64) | landed

// `rest` and `size` are where the coin at this place will lie in its tray, and how large.
pub fn Run.whereabouts(self, place: Int, width: F64, rest: Point, size: F64) -> Whereabouts {
  (upper, lower) = (upper_rail(width), lower_rail(width))
  var time = @time - F64(place) * @gap()
  if time <= 0.0 { return :in_press }
  if time < upper_rail_time { return roll(upper.carry(time / upper_rail_time), rest) }

  time -= upper_rail_time
  if time < hop_time {
    return roll(hop(upper.carry(1.0), lower.carry(0.0), time / hop_time), rest)
  }

  time -= hop_time
  gate = (rest.x - lower.from.x) / (lower.to.x - lower.from.x)
  if time < gate * lower_rail_time { return roll(lower.carry(time / lower_rail_time), rest) }

  fall(lower.carry(gate).y, rest, size, time - gate * lower_rail_time)
}

// A coin turns as it rolls, and is upright by the time that it's over its tray.
fn roll(center: Point, rest: Point) -> Whereabouts {
  :moving(center, rolling_size, (center.x - rest.x) / rolling_size)
}

fn hop(from: Point, to: Point, part: F64) -> Point {
  Point { x: blend(from.x, to.x, part), y: blend(from.y, to.y, part * part) }
}

fn fall(top: F64, rest: Point, size: F64, time: F64) -> Whereabouts {
  if time >= fall_time + bounce_time { return :landed }
  if time >= fall_time {
    lift = size * 0.4 * (pi * (time - fall_time) / bounce_time).sin()
    return :moving(Point { ..rest, y: rest.y - lift }, size, 0.0)
  }

  part = time / fall_time
  :moving(
    Point { ..rest, y: blend(top, rest.y, part * part) },
    blend(rolling_size, size, part),
    0.0,
  )
}
