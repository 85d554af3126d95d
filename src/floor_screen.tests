// What the floor shows. Its buttons are tested with their jobs, and its search in searching.tests.
import test_tabs { css, role }
import server/scenarios { becomes_true }
import ./main { play }
import ./support/laundries { roomy_and_harbor }
import ./support/screens { batches_in, lane_sizes }

with scenarios, test_tabs

test "the floor has the tightest order first, and its rewashes before its other batches" {
  play(() => {
    tab = roomy_and_harbor().washer.open_tab("/floor")
    expect tab.texts(css(".group .badge")) == ["1 to spare", "50 to spare"]
    expect batches_in(tab, "waiting") == [
      "Batch 8 12 pairs", "Batch 7 40 pairs", "Batch 1 50 pairs", "Batch 2 50 pairs",
      "Batch 3 50 pairs",
    ]
    expect tab.texts(css(".wash-count"))[..3] == ["Wash 2 of 2", "Wash 1 of 2", "Wash 1 of 3"]
    expect tab.count(css(".drops i")) == 13 and tab.count(css(".drops i.is-used")) == 6
    expect tab.texts(css(".note")) == ["Too dark"]
    expect lane_sizes(tab) == ["7 batches, 302 pairs", "0 batches, 0 pairs", "0 batches, 0 pairs"]

    tab.click("Show 2 more")
    expect batches_in(tab, "waiting").size == 7
  })
}

test "a washer on the floor is warned when an order goes short, until it's closed" {
  play(() => {
    team = roomy_and_harbor()
    tab = team.washer.open_tab("/floor")
    expect tab.count(css(".short-count")) == 0
    team.wash_and_divide(8, 9, 0, 3)
    expect becomes_true(2s, () => tab.texts(css(".short-count")) == ["1 short"])
    expect tab.texts(css(".group .badge")) == ["2 short", "50 to spare"]
    team.close(102, true)
    expect becomes_true(2s, () => tab.count(css(".short-count")) == 0)
  })
}

test "a phone opens on its owner's lane, and can switch to another" {
  play(() => {
    tab = roomy_and_harbor().inspector.open_tab("/floor")
    tab.resize(390, 800)
    expect tab.is_visible("Nothing is waiting for an inspector.") and not tab.is_visible("Batch 8")
    tab.click(role(:button, "To wash"))
    expect tab.is_visible("Batch 8") and not tab.overflows_horizontally(css("html"))
  })
}

test "only a last wash is marked as one, and no batch that's washing is folded away" {
  play(() => {
    team = roomy_and_harbor()
    team.wash_and_divide(1, 43, 7, 0)
    for batch in 2..=5 { team.start(batch) }
    tab = team.washer.open_tab("/floor")
    expect tab.texts(css(".is-rewash .wash-count")) == ["Wash 2 of 2", "Wash 2 of 3"]
    expect tab.texts(css(".wash-count.is-last")) == ["Wash 2 of 2"]
    expect batches_in(tab, "washing").size == 4
  })
}
