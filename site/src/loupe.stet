// A close look at one coin, and where it lands in each sorting.
import ./coins { Batch }
import ./sortings { sortings_for }
import ./wording { name_of_tray }

pub view Loupe(batch: Batch, place: Int) {
  coins = batch.coins
  coin = coins.get(place) else return
  trays = sortings_for(batch.range).map(sorting => sorting.tray_for(batch, place))

  // The first coin's two trays have one name, which is only given once.
  names = trays.filter(tray => tray != :before_jumps).map(tray => name_of_tray(tray, batch.range))

  <div class="loupe">
    <span class="coin" class.long={coin.size > 4}>{coin}</span>
    <p>
      <strong>
        "Coin {place + 1} of {coins.size}"
        if place > 0 { ", after {coins[place - 1]}" }
      </strong>
      <span>{names.join(" · ")}</span>
    </p>
  </div>
}
