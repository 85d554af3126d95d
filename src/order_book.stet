// Every order there has been, open or closed, a page at a time.
import fields
import text_search
import extra/data_table
import extra/data_table { Query }
import server/backend { User }
import ../share/lookup { number_in }
import ./records { Order }
import ./state { as_viewer, State }

pub type Status = open | closed

pub data Line {
  number: Int,
  customer: Text,
  style: Text,
  status: Status,
  received: Int,
  required: Int,
  passed: Int,
  spoiled: Int,
  unfinished: Int,
  spare: Int,
}

pub Line is fields.Fields

export query page(user: User, db: State, query: Query) -> data_table.ServerPage<Line> {
  (words, statuses) = (query.search_words(), query.filter_values("status"))
  wanted = number_in(query.search, "order")
  var lines = db.all_orders(as_viewer(user)).map(((number, order)) => line_for(number, order))
  lines.retain(
    line => line.number == wanted
      or words.all(word => text_search.contains("{line.number} {line.customer} {line.style}", word))
  )
  lines.retain(line => statuses.is_empty() or statuses.has(line.status.name))

  sort = query.order("-number")
  match sort.field {
    "customer" => lines.sort_by(line => text_search.fold(line.customer))
    else => lines.sort_by(line => figure(line, sort.field))
  }

  if sort.is_descending { lines.reverse() }
  query.page_of(lines)
}

fn line_for(number: Int, order: Order) -> Line {
  Order { terms, tally, .. } = order
  Line {
    number,
    customer: terms.customer,
    style: terms.style,
    status: if order.is_closed { :closed } else { :open },
    received: tally.received,
    required: terms.required,
    passed: tally.passed,
    spoiled: tally.spoiled,
    unfinished: tally.unfinished,
    spare: tally.spare(terms.required),
  }
}

fn figure(line: Line, field: Str) -> Int {
  match field {
    "status" => Int(line.status)
    "received" => line.received
    "required" => line.required
    "passed" => line.passed
    "spoiled" => line.spoiled
    "unfinished" => line.unfinished
    "spare" => line.spare
    else => line.number
  }
}
