// The floor with 2,000 open batches. Asking about the layout makes these run in Chromium.
import test_tabs { css }
import server/scenarios { becomes_true }
import ./main { play }
import ./support/crew { Crew, crew, order_for, starting }
import ./support/screens { batches_in, lane_sizes }

with scenarios, test_tabs

// Ten orders have 200 batches of 50 each. The last, which has batches 1,801 to 2,000, is tightest.
fn full_laundry() -> Crew {
  team = crew()
  for i in 0..10 {
    order = order_for("Customer {i}", 9_900 + 10 * i, 10_000, batch_size: 50)
    team.enter(order)
  }

  team
}

test "a floor of 2,000 waiting batches can be unfolded, searched and worked" {
  set_time_limit(2m)
  play(() => {
    tab = full_laundry().washer.open_tab("/floor")
    expect not tab.overflows_horizontally(css("html"))
    expect lane_sizes(tab)[0] == "2,000 batches, 100,000 pairs" and tab.count(css(".batch")) == 30
    expect tab.texts(css(".batch-name"))[0] == "Batch 1801 50 pairs"

    // Each press is on the first order that's still folded.
    for _ in 0..10 {
      tab.click(css(".group:not(.group:has(.unfold) ~ *) .unfold"))
    }

    expect tab.count(css(".batch")) == 2000

    tab.click("Start batch 200")
    expect batches_in(tab, "washing") == ["Batch 200 50 pairs"]
    tab.type("Search", "1999")
    expect tab.texts(css(".batch-name")) == ["Batch 1999 50 pairs"]
  })
}

test "a floor of 2,000 batches in the machines draws them all, and follows a change" {
  set_time_limit(2m)
  play(() => {
    team = full_laundry()
    for batch in 1..=2000 { team.washer.send(starting(batch)) }
    tab = team.inspector.open_tab("/floor")
    expect not tab.overflows_horizontally(css("html"))
    expect tab.count(css(".lane-washing .batch")) == 2000

    team.finish(1)
    expect becomes_true(2s, () => batches_in(tab, "washed") == ["Batch 1 50 pairs"])
    expect lane_sizes(tab)
      == ["0 batches, 0 pairs", "1,999 batches, 99,950 pairs", "1 batch, 50 pairs"]
    tab.click("Inspect batch 1")
    expect tab.is_visible("Divide its 50 pairs")
  })
}
