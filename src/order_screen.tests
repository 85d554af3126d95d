// What an order's screen shows. amending.tests has its buttons.
import test_tabs { BrowserTab, css }
import server/scenarios { becomes_true }
import ./main { play }
import ./support/laundries { order_under_way }
import ./support/screens { legend, margins }

with scenarios, test_tabs

fn bar_styles(tab: BrowserTab, bar: Str) -> List<Text> {
  List.filled_by(4, i => tab.attribute(css("{bar} > :nth-child({i + 1})"), "style") else "")
}

test "an order's screen follows its pairs through each wash" {
  play(() => {
    tab = order_under_way().washer.open_tab("/")
    tab.click("Harbor")
    expect margins(tab) == ["3"]
    expect legend(tab)
      == ["84 passed", "109 unfinished", "7 spoiled", "190 required of 200 received"]
    expect bar_styles(tab, ".tally .bar")
      == ["width: 42%;", "width: 54.5%;", "width: 3.5%;", "inset-inline-start: 95%;"]

    expect tab.texts(css(".round-name"))
      == ["Wash 1 200 pairs", "Wash 2 20 pairs", "Wash 3 (last) 5 pairs"]
    expect tab.texts(css(".round .key")) == [
      "74 passed", "6 spoiled", "100 unfinished", "20 sent back",
      "10 passed", "1 spoiled", "4 unfinished", "5 sent back",
      "0 passed", "0 spoiled", "5 unfinished",
    ]
    expect bar_styles(tab, ".round:nth-child(2) .bar")
      == ["width: 50%;", "width: 5%;", "width: 20%;", "width: 25%;"]
    expect tab.attribute(css(".round:nth-child(2) path"), "d") is some(path)
      and path.starts_with("M 75 0")
  })
}

test "each batch is followed by those that its pairs went on in" {
  play(() => {
    tab = order_under_way().washer.open_tab("/orders/101")
    expect tab.count(css(".line")) == 4
    expect tab.texts(css(".line:nth-child(1) b")) == ["Batch 1", "Batch 7"]
    expect tab.texts(css(".line:nth-child(2) b")) == ["Batch 2", "Batch 6", "Batch 8"]
    expect tab.texts(css(".line:nth-child(2) .key")) == [
      "32 passed", "2 spoiled", "16 sent back", "10 passed", "1 spoiled", "5 sent back", "To wash",
    ]
    expect tab.texts(css(".line:nth-child(3) .key")) == ["To inspect"]
  })
}

test "an order warns of pairs on their last wash, and then that it's short" {
  play(() => {
    team = order_under_way()
    tab = team.planner.open_tab("/orders/101")
    expect tab.texts(css(".alert"))
      == ["5 pairs are on the last wash. At least 2 must pass, or the order will be short."]
    team.wash_and_divide(8, 2, 0, 3)
    expect becomes_true(2s, () => tab.count(css(".alert")) == 0)
    team.wash_and_divide(7, 2, 0, 2)
    expect becomes_true(
      2s,
      () => tab.texts(css(".alert")) == [
        "This order can no longer be filled. It needs another 2 pairs, or the customer has to accept fewer.",
      ],
    )
    tab.visit("/orders/7")
    expect tab.is_visible("There's no order 7.")
  })
}
