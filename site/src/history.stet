// What planners have done to an order, and each combining or split, newest first.
import locale
import ../../share/amendment { Amendment }
import ../../share/terms { Terms }
import ../../src/orders { HistoryLine }
import ./figures { count_of_pairs }

pub view History(lines: List<HistoryLine>) {
  <ul class="list history">
    for i, line in lines key lines.size - i {
      <li>
        <div>
          <span>{describe(line.amendment)}</span>
          <small>"{line.signature.name}, {locale.date_time(line.signature.at)}"</small>
        </div>
      </li>
    }
  </ul>
}

fn describe(amendment: Amendment) -> Text {
  match amendment {
    :entered(pairs) => "Entered with {count_of_pairs(pairs)}"
    :received(pairs) => "Received another {count_of_pairs(pairs)}"
    :revised(was, now) => "Changed {locale.list(differences(was, now))}"
    :recounted(batch, was, 0) => "Removed batch {batch}, of {count_of_pairs(was)}"
    :recounted(batch, was, now) =>
      "Recounted batch {batch} from {was.with_commas()} to {now.with_commas()}"
    :closed => "Closed"
    :reopened => "Reopened"
    :regrouped(regrouping) => regrouping.describe()
  }
}

fn differences(was: Terms, now: Terms) -> List<Text> {
  var changes = List<Text>()
  after = in_words(now)
  for i, (name, before) in in_words(was) {
    if before != after[i].1 { changes.push("the {name} from {before} to {after[i].1}") }
  }

  changes
}

fn in_words(terms: Terms) -> List<(Text, Text)> {
  Terms { customer, style, required, wash_limit, due } = terms
  [
    ("customer", "“{customer}”"),
    ("style", "“{style}”"),
    ("number required", required.with_commas()),
    ("wash limit", "{wash_limit}"),
    ("due date", due.map(day => locale.date(day)) else "none"),
  ]
}
