// Paints one batch's whole picture.
import browser
import ../assay { Tally }
import ../cabinet { Bin, Point, height }
import ../coins { Batch }
import ../plates { plate_for }
import ../rolling { Run }
import ./coin { Metal, choose_coin_font, paint_coin }
import ./pen { Pen, ring }
import ./press { paint_press, paint_rails }
import ./tray { engrave_plate, paint_limits, paint_tray }

pub data Scene { width: F64, batch: Batch, metal: Metal, tallies: List<Tally>, bins: List<Bin> }

pub fn Scene.paint(self, pen: Pen, run: Run) {
  pen.clear_rect(0, 0, @width, height)
  paint_rails(pen, @width)
  for at, tally in @tallies { paint_tray(pen, @bins[at], tally, tarnish_of(tally, run)) }

  for at, tally in @tallies {
    landed = @paint_coins(pen, @bins[at], tally, run)
    if tally.chance is some(chance) { paint_limits(pen, @bins[at], chance) }
    engrave_plate(pen, @bins[at], plate_for(tally, @batch.range, landed, run.tarnish() > 0.0))
  }

  paint_press(pen, @width, run)
}

// The place of the coin that has landed at this point.
pub fn Scene.coin_at(self, point: Point, run: Run) -> Int? {
  for at, bin in @bins {
    slot = bin.slot_at(point) else continue
    place = @tallies[at].pile.places.get(slot) else continue
    if run.whereabouts(place, @width, bin.center_of(slot), bin.coin_size) is :landed {
      return place
    }
  }

  none
}

// Rings the spot where the coin at this place comes to rest.
pub fn Scene.ring_coin(self, pen: Pen, place: Int) {
  for at, bin in @bins {
    slot = @tallies[at].pile.places.find(place) else continue
    ring(pen, bin.center_of(slot), bin.coin_size / 2.0 + 2.0, 5.0, "#17110a")
    ring(pen, bin.center_of(slot), bin.coin_size / 2.0 + 2.0, 2.5, "#ff7a63")
  }
}

fn tarnish_of(tally: Tally, run: Run) -> F64 {
  if tally.lean() is none { 0.0 } else { run.tarnish() }
}

// Tarnish creeps down a pile that's too tall, as far as the top of its chance range.
fn bright_coins(tally: Tally, run: Run) -> Int {
  chance = tally.chance else return tally.count()
  excess = max(tally.count() - chance.high, 0)
  tally.count() - (F64(excess) * run.tarnish()).round().to_int_clamped()
}

// Paints the coins that are in a tray or on their way to it, and returns how many have landed.
fn Scene.paint_coins(self, pen: Pen, bin: Bin, tally: Tally, run: Run) -> Int {
  choose_coin_font(pen)
  var landed = 0
  for slot, place in tally.pile.places {
    rest = bin.center_of(slot)
    match run.whereabouts(place, @width, rest, bin.coin_size) {
      :in_press => break
      :moving(center, size, turn) =>
        paint_coin(pen, @batch.coins[place], @metal, center, size, turn: turn)
      :landed => {
        metal = if slot >= bright_coins(tally, run) { Metal.tarnished } else { @metal }
        paint_coin(pen, @batch.coins[place], metal, rest, bin.coin_size)
        landed += 1
      }
    }
  }

  landed
}
