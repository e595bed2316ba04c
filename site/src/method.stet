// Explains the assay, and lets a doubter try it on batches that really are random.
import icons { Icon }
import ./assay { Assay, Verdict, min_coins }
import ./coins { draw_like }
import ./counter

const trial_batches = 100

pub view Method() {
  <section class="panel" aria-label="How the assay works">
    <h2>"How the assay works"</h2>
    <div class="parts">
      <div>
        <h3>"What chance predicts"</h3>
        <p>
          "The page rolls a ten-sided die for every digit, and makes each of its numbers as long as one of yours. Digits are read as typed, so 7, 07 and 007 are different coins. For a fair test, ask for a full range, such as 000 to 999 or 1 to 100. Even honest numbers from 1 to 6 would tarnish."
        </p>
      </div>
      <div>
        <h3>"When a tray tarnishes"</h3>
        <p>
          "Random piles are lumpy too, so each tray is allowed a range. Chance falls below it at most 1 time in 1,000, and the same goes for above. A count on the edge is inside. The first coin has no step to judge, and a batch of fewer than {min_coins} isn't judged at all."
        </p>
      </div>
      <div>
        <h3>"Is the counter fair?"</h3>
        <p>
          "With 24 trays to judge, it accuses fewer than 1 honest batch in 20 in the long run. You needn't take its word for that."
        </p>
        <Trial/>
      </div>
    </div>
  </section>
}

view Trial() {
  var verdicts = List<Verdict>()

  action run_trial() {
    restart if running

    @verdicts.clear()
    for _ in 0..trial_batches {
      batch = draw_like(counter.example_attempt.batch(), counter.new_seed())
      if Assay(batch).verdict() is some(verdict) { @verdicts.push(verdict) }
      await sleep(20ms)
    }
  }

  <button class="small" on.click={run_trial()}>
    <Icon name={icons.scale}/>"Assay {trial_batches} random batches"
  </button>
  <div class="dots" aria-hidden="true">
    for at, verdict in @verdicts key at { <span class.accused={verdict == :flagged}></span> }
  </div>
  <p id="trial-result" role="status">
    if @verdicts.size == trial_batches {
      accused = @verdicts.count(verdict => verdict == :flagged)
      "{accused.with_noun("false alarm", "false alarms")} in {trial_batches} batches of {counter.example_attempt.coins.size} coins."
    }
  </p>
}
