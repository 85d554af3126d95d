// An order's batches. Each is followed by the one that it sent pairs back in. One that was combined
// or split from others begins a line, and names them.
import icons { Icon }
import ../../share/regrouping { name_each, name_run, verb_for }
import ../../share/shown_batch { ShownBatch }
import ./figures { count_of_pairs }

// `batches` has the oldest first, so a parent always comes before its rewash.
fn lines_of(batches: [ShownBatch]) -> List<List<ShownBatch>> {
  var lines = List<List<ShownBatch>>(), line_of = Map<Int, Int>()
  for batch in batches {
    if batch.parent is some(parent) {
      line = line_of.get(parent) else panic("a batch's parent is in the same order")
      lines[line].push(batch)
      line_of[batch.number] = line
    } else {
      line_of[batch.number] = lines.size
      lines.push([batch])
    }
  }

  lines
}

pub view BatchLines(batches: List<ShownBatch>) {
  <ul class="lines">
    for line in lines_of(batches) key line[0].number {
      <li class="line" class.has-rewash={line.size > 1}>
        for batch in line {
          if batch.parent is not none { <Icon name={icons.arrow_right}/> }
          <BatchTile batch={batch}/>
        }
      </li>
    }
  </ul>
}

view BatchTile(batch: ShownBatch) {
  <a class="tile" class.is-open={batch.is_on_floor()} href="/batches/{batch.number}">
    <b>"Batch {batch.number}"</b>
    <small>"{count_of_pairs(batch.pairs)}, wash {batch.wash}"</small>
    if not batch.replaces.is_empty() {
      <small class="trail">"From {name_each(batch.replaces)}"</small>
    }
    match batch.progress {
      :waiting(_) => <span class="key unfinished">"To wash"</span>
      :washing(_) => <span class="key unfinished">"Washing"</span>
      :washed(_) => <span class="key unfinished">"To inspect"</span>
      :divided(verdict) => <span class="counts">
        <Portion count={verdict.counts.passed} kind="passed" label="passed"/>
        <Portion count={verdict.counts.spoiled} kind="spoiled" label="spoiled"/>
        <Portion count={verdict.counts.rewashed} kind="rewashed" label="sent back"/>
      </span>
      :replaced(next) => <span class="trail">
        "{verb_for(next.first, next.last)} into {name_run(next.first, next.last)}"
      </span>
    }
  </a>
}

view Portion(count: Int, kind: Literal, label: Str) {
  if count > 0 {
    <span class="key {kind}" data-tip="{count.with_commas()} {label}">
      {count.with_commas()}
      <span class="sr-only">" {label}"</span>
    </span>
  }
}
