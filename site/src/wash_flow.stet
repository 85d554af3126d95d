// A drawing of what each wash has done to an order's pairs. Each wash has a bar, and the part of it
// that was sent back widens into the next one.
import ../../share/shown_batch { ShownBatch }
import ./figures { count_of_pairs, percent }

data Round {
  key wash: Int,
  pairs: Int = 0,
  passed: Int = 0,
  rewashed: Int = 0,
  spoiled: Int = 0,
  unfinished: Int = 0,
}

fn rounds_of(batches: [ShownBatch]) -> List<Round> {
  wash_count = batches.map(batch => Int(batch.wash)).max() else 0
  var rounds = List.filled_by(wash_count, i => Round { wash: i + 1 })
  for batch in batches {
    for wash in batch.began_on()..batch.wash {
      rounds[wash - 1].pairs += batch.pairs
      rounds[wash - 1].rewashed += batch.pairs
    }

    // From here on, a replaced batch's pairs are counted in the new ones.
    if batch.progress is :replaced(_) { continue }
    edit round = rounds[batch.wash - 1]
    round.pairs += batch.pairs
    if batch.progress is :divided(verdict) {
      round.passed += verdict.counts.passed
      round.rewashed += verdict.counts.rewashed
      round.spoiled += verdict.counts.spoiled
    } else {
      round.unfinished += batch.pairs
    }
  }

  rounds
}

pub view WashFlow(batches: List<ShownBatch>, wash_limit: Int) {
  <ol class="rounds compact">
    for round in rounds_of(batches) {
      <RoundBar round={round} is_last={round.wash == wash_limit}/>
    }
  </ol>
}

view RoundBar(round: Round, is_last: Bool) {
  live rewashed_from = 100.0 - percent(round.rewashed, round.pairs)

  <li class="round">
    <p class="round-name">
      <b>
        "Wash {round.wash}" if is_last { " (last)" }
      </b>
      " "
      <small>{count_of_pairs(round.pairs)}</small>
    </p>
    <p class="legend">
      <span class="key passed">"{round.passed.with_commas()} passed"</span>
      <span class="key spoiled">"{round.spoiled.with_commas()} spoiled"</span>
      <span class="key unfinished">"{round.unfinished.with_commas()} unfinished"</span>
      if not is_last {
        <span class="key rewashed">"{round.rewashed.with_commas()} sent back"</span>
      }
    </p>
    <div class="bar" aria-hidden="true">
      <span class="passed" style.width="{percent(round.passed, round.pairs)}%"></span>
      <span class="spoiled" style.width="{percent(round.spoiled, round.pairs)}%"></span>
      <span class="unfinished" style.width="{percent(round.unfinished, round.pairs)}%"></span>
      <span class="rewashed" style.width="{percent(round.rewashed, round.pairs)}%"></span>
    </div>
    if round.rewashed > 0 {
      <svg class="funnel" viewBox="0 0 100 10" preserveAspectRatio="none" aria-hidden="true">
        <path d="M {@rewashed_from} 0 H 100 V 10 H 0 C 0 4 {@rewashed_from} 8 {@rewashed_from} 0 Z"/>
      </svg>
    }
  </li>
}
