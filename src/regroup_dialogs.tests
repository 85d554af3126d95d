// Combining and splitting, from the floor.
import test_tabs { BrowserTab, css }
import server/scenarios { wait }
import ./floor
import ./laundry { crew, order_for, recounting, three_rewashes, whole_order }
import ./main { play }
import ./orders

with scenarios, test_tabs

fn waiting(tab: BrowserTab) -> List<Text> { tab.texts(css(".lane-waiting .batch-name")) }

fn refusals(tab: BrowserTab) -> List<Text> { tab.texts(css(".form-error, .field-error")) }

test "a split shows its sizes first, is saved once if its reply is lost, and tells the numbers" {
  play(() => {
    team = three_rewashes()
    tab = each(copy team.washer, copy team.planner).open_tab("/floor")
    tab.click("Split batch 5")
    tab.type("Pairs per batch", "8")
    expect tab.is_visible("That makes 2 batches of 8 pairs, and 1 of 4.")
    tab.set_network(each(:ok, :lost_reply(1)))
    tab.click("Split the batch")
    wait(5m)
    expect tab.has_text(css(".toast"), "Split batch 5 into batches 7 to 9.")
    expect tab.count(css("dialog")) == 0
    expect team.on_floor() == [(4, 12), (7, 8), (8, 8), (9, 4), (6, 8)]
    expect whole_order(team.washer, 101).history.size == 2
  })
}

test "a size that won't do is kept, and splits nothing" {
  play(() => {
    team = crew()
    _ = team.planner.send(Server.orders.enter(order_for("Harbor", 240, 251, batch_size: 250)))
    tab = team.washer.open_tab("/floor")
    expect not tab.is_visible("Split batch 2")
    tab.click("Split batch 1")
    for typed in ["1", "0", "250", "12o"] {
      tab.type("Pairs per batch", typed)
      expect tab.is_visible("Enter from 2 to 249.")
      tab.click("Split the batch")
      expect refusals(tab).size == 1 and tab.value("Pairs per batch") == typed
    }

    expect team.on_floor() == [(1, 250), (2, 1)]
  })
}

test "a split of a batch that was recounted is refused, and then goes by its new size" {
  play(() => {
    team = crew()
    _ = team.planner.send(Server.orders.enter(order_for("Harbor", 50, 60)))
    tab = team.washer.open_tab("/floor")
    tab.click("Split batch 1")
    tab.type("Pairs per batch", "30")
    _ = team.planner.send(recounting(1, 60, 58))
    wait(3s)
    tab.click("Split the batch")
    expect refusals(tab) == ["Nothing was saved, since batch 1 has changed. Its count is now 58."]
    expect tab.is_visible("That makes 1 batch of 30 pairs, and 1 of 28.")
    tab.click("Split the batch")
    expect waiting(tab) == ["Batch 2 30 pairs", "Batch 3 28 pairs"]
  })
}

test "a split of a batch that has been removed says so" {
  play(() => {
    team = crew()
    _ = team.planner.send(Server.orders.enter(order_for("Harbor", 50, 60)))
    tab = team.washer.open_tab("/floor")
    tab.click("Split batch 1")
    tab.type("Pairs per batch", "30")
    _ = team.planner.send(recounting(1, 60, 0))
    wait(3s)
    tab.click("Split the batch")
    expect refusals(tab)
      == ["Nothing was saved, since batch 1 has changed. There's no such batch now."]
  })
}

test "a late Start for a replaced batch says where the pairs went" {
  play(() => {
    team = three_rewashes()
    tab = team.washer.open_tab("/floor")
    tab.set_network(:late_request(2s))
    tab.click("Start batch 5")
    team.split(5, 8)
    wait(5s)
    expect tab.has_text(css("body"), "pia has put the pairs of batch 5 into batches 7 to 9.")
    expect tab.count(css(".lane-washing .batch")) == 0
  })
}
