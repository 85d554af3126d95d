import time

fn order(number: Int, passed: Int, spoiled: Int, required: Int, due: Str = "") -> Summary {
  Summary {
    number,
    terms: Terms { customer: "C", style: "S", required, wash_limit: 2, due: time.Date.parse(due) },
    tally: Tally { received: 100, passed, spoiled, unfinished: 100 - passed - spoiled },
  }
}

fn ranked(orders: [Summary]) -> List<Int> { tightest_first(orders).map(it => it.number) }

expect ranked([]).is_empty()

test "a filled order goes last, even with nothing to spare" {
  expect ranked([order(1, 90, 10, 90), order(2, 0, 0, 50), order(3, 0, 8, 90), order(4, 0, 15, 90)])
    == [4, 3, 2, 1]
}

test "a tie goes to the earlier due date, and then to the older order" {
  tied = [
    order(5, 0, 0, 90),
    order(4, 0, 0, 90),
    order(1, 0, 0, 90, due: "9999-12-31"),
    order(2, 0, 0, 90, due: "2027-03-02"),
    order(3, 0, 0, 90, due: "1960-01-01"),
  ]
  expect ranked(tied) == [3, 2, 1, 4, 5]
}
