// Paints one batch's whole picture.
import browser
import ../assay { Tally }
import ../cabinet { Bin, height }
import ../coins { Coin }
import ./coin { Metal, choose_coin_font, paint_coin }
import ./pen { Pen }
import ./tray { engrave_plate, paint_limits, paint_tray }

pub data Scene {
  width: F64,
  coins: List<Coin>,
  metal: Metal,
  tallies: List<Tally>,
  bins: List<Bin>,
}

pub fn Scene.paint(self, pen: Pen) {
  pen.clear_rect(0, 0, @width, height)
  for at, tally in @tallies { @paint_pile(pen, @bins[at], tally) }
}

fn Scene.paint_pile(self, pen: Pen, bin: Bin, tally: Tally) {
  tarnish = if tally.lean() is none { 0.0 } else { 1.0 }
  paint_tray(pen, bin, tally, tarnish)
  choose_coin_font(pen)
  for slot, place in tally.pile.places {
    paint_coin(pen, @coins[place], @metal, bin.center_of(slot), bin.coin_size)
  }

  if tally.chance is some(chance) { paint_limits(pen, bin, chance) }
  engrave_plate(pen, bin, tally, tally.count(), tarnish > 0.0)
}
