// Explains the assay, and lets a doubter try it on batches that really are random.
import icons { Icon }
import ./assay { Assay, Verdict, can_be_judged, min_coins }
import ./chance { tail_odds }
import ./coins { Batch, draw_from, draw_like }
import ./counter
import ./example
import ./ranges { Range }
import ./sortings { sortings_for }
import ./wording { describe_coins, name_of_range }

const trial_batches = 100

pub view Method() {
  live sortings = sortings_for(counter.range)
  live judged =
    @sortings.sum(sorting => sorting.trays().count(tray => can_be_judged(tray, counter.range)))

  <section class="panel" aria-label="How the assay works">
    <h2>"How the assay works"</h2>
    <div class="parts">
      <div>
        <h3>"What chance predicts"</h3>
        <p>
          if counter.range is some(range) {
            "This try's range is {name_of_range(range)}. Each of its {range.size().with_commas()} numbers is equally likely, whatever came before. The page draws as many as you have, and writes them the range's way. Your digits are read as typed, so 7, 07 and 007 are different coins."
          } else {
            "This try has no range. The page rolls a ten-sided die for every digit, and makes each of its numbers as long as one of yours. Digits are read as typed, so 7, 07 and 007 are different coins. For a fair test, fill in From and To. Without them, even honest numbers from 1 to 6 would tarnish."
          }
        </p>
      </div>
      <div>
        <h3>"When a tray tarnishes"</h3>
        <p>
          "Random piles are lumpy too, so each tray is allowed a chance range. Chance falls below it at most 1 time in {tail_odds(counter.range).with_commas()}, and the same goes for above. A count on the edge is inside. The first coin has no {if @sortings.has(:jumps) { "step or jump" } else { "step" }} to judge, and a batch of fewer than {min_coins} isn't judged at all."
          if counter.range is not none {
            " Nor is a tray that none of the range's numbers can reach, or that all must land in."
          }
        </p>
      </div>
      <div>
        <h3>"Is the counter fair?"</h3>
        <p>
          "With {@judged} trays to judge, it accuses fewer than 1 honest batch in 20 in the long run. You needn't take its word for that."
        </p>
        <Trial key={counter.range} range={counter.range}/>
      </div>
    </div>
  </section>
}

// It has as many coins as the example, and without a range they're as long as the example's too.
fn draw_for_trial(range: Range?, seed: Int) -> Batch {
  coins = example.attempt.coins
  asked = range else return draw_like(Batch { coins }, seed)
  Batch { coins: draw_from(asked, coins.size, seed), range }
}

view Trial(range: Range?) {
  var verdicts = List<Verdict>()

  action run_trial() {
    restart if running

    @verdicts.clear()
    for _ in 0..trial_batches {
      batch = draw_for_trial(range, counter.new_seed())
      if Assay(batch).verdict() is some(verdict) { @verdicts.push(verdict) }
      await sleep(20ms)
    }
  }

  <button class="small" on.click={run_trial()}>
    <Icon name={icons.scale}/>"Assay {trial_batches} random batches"
  </button>
  <div class="dots" aria-hidden="true">
    for at, verdict in @verdicts key at { <span class.accused={verdict == :flagged}></span> }
  </div>
  <p id="trial-result" role="status">
    if @verdicts.size == trial_batches {
      accused = @verdicts.count(verdict => verdict == :flagged)
      "{accused.with_noun("false alarm", "false alarms")} in {trial_batches} batches of {describe_coins(example.attempt.coins.size, range)}."
    }
  </p>
}
