// A close look at one coin, and where it lands in each sorting.
import ./coins { Batch }
import ./sortings { sortings_for }
import ./wording { name_of_tray }

// A name that two sortings share is only given once.
fn names_of_trays(batch: Batch, place: Int) -> List<Text> {
  var names = List<Text>()
  for sorting in sortings_for(batch.range) {
    names.push_unique(name_of_tray(sorting.tray_for(batch, place), batch.range))
  }

  names
}

pub view Loupe(batch: Batch, place: Int) {
  coins = batch.coins
  coin = coins.get(place) else return

  <div class="loupe">
    <span class="coin" class.long={coin.size > 4}>{coin}</span>
    <p>
      <strong>
        "Coin {place + 1} of {coins.size}"
        if place > 0 { ", after {coins[place - 1]}" }
      </strong>
      <span>{names_of_trays(batch, place).join(" · ")}</span>
    </p>
  </div>
}
