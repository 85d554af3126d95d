// Entering an order.
import test_tabs { BrowserTab, css }
import server/scenarios { kill, start, wait }
import ./account { signed_in }
import ./main { play }
import ./orders
import ./people { invited }
import ./roles { Role }
import ./support/crew { order_for }
import ./support/laundries { washed_batch }
import ./support/screens { field_errors }

with scenarios, test_tabs

test "an order is entered once, even if it's sent again after a crash" {
  play(() => {
    planner = signed_in("manager")
    same_call = planner.with_header("idempotency-key", "k1")
    expect same_call.send(Server.orders.enter(order_for("Harbor", 90, 100))) == 101
    kill()
    start([])
    expect same_call.send(Server.orders.enter(order_for("Harbor", 90, 100))) == 101
    expect planner.send(Server.orders.board()).size == 1
  })
}

fn fill_in_order(tab: BrowserTab) {
  tab.click("New order")
  tab.type("Customer", "Harbor")
  tab.type("Style and finish", "Slim stonewash")
  tab.type("Pairs required", "120")
  tab.type("Washes it can bear", "3")
  tab.type("Pairs received", "130")
  tab.type("Pairs to a batch", "60")
}

test "a planner enters an order once, whatever the network does" {
  play(() => {
    tab = invited("pia", :planner).0.open_tab("/")
    fill_in_order(tab)
    expect tab.texts(css(".hint")) == [
      "Pairs get their first wash, and up to 2 rewashes.",
      "That makes 2 batches of 60 pairs, and 1 of 10.",
    ]
    expect tab.is_visible("This order can lose 10 pairs and still be filled.")
    tab.set_network(each(:ok, :lost_request(1), :lost_reply(1)))
    tab.click("Enter the order")
    wait(45s)
    expect tab.address() == "/orders/101"
    tab.visit("/")
    expect tab.texts(css(".key"))
      == ["0 passed", "130 unfinished", "0 spoiled", "120 required of 130 received"]
  })
}

test "a planner's mistakes are explained, and what they typed stays" {
  play(() => {
    tab = invited("pia", :planner).0.open_tab("/")
    fill_in_order(tab)
    tab.type("Pairs received", "118")
    expect tab.is_visible("This order will be 2 pairs short until more arrive.")
    tab.type("Washes it can bear", "0")
    tab.click("Enter the order")
    expect tab.is_visible("Enter a number of washes from 1 to 20.")

    tab.type("Washes it can bear", "2")
    tab.type("Pairs received", "1206")
    tab.type("Pairs to a batch", "6")
    tab.click("Enter the order")
    expect tab.is_visible("That would make 201 batches, and the most at once is 200.")
    expect tab.value("Customer") == "Harbor"
  })
}

test "only a planner is offered a new order, or can enter one" {
  play(() => {
    (worker, _) = invited("wes", each(Role.washer, Role.inspector))
    expect not worker.open_tab("/").is_visible("New order")
    expect worker.open_tab("/orders/new").is_visible("Only a planner can enter an order.")
    expect worker.send(Server.orders.enter(order_for("Harbor", 90, 100))) fails e
      and e.message == "Only a planner can enter or change an order."
  })
}

// Fills in each number of the form that's open, with a typo in one, and tries to save it.
fn expect_typo_to_stop(tab: BrowserTab, labels: [Str], save: Str) {
  for mistyped in labels {
    for label in labels {
      tab.type(label, if label == mistyped { "8." } else { "8" })
    }

    tab.click(save)
    expect tab.value(mistyped) == "8." and field_errors(tab) == ["Enter a whole number."]
  }
}

test "a planner's forms keep a mistyped number too, and save nothing" {
  play(() => {
    planner = washed_batch().planner
    board = planner.send(Server.orders.board())
    terms: [Str] = ["Pairs required", "Washes it can bear"]
    delivery: [Str] = ["Pairs received", "Pairs to a batch"]

    tab = planner.open_tab("/orders/new")
    tab.type("Customer", "Quay")
    tab.type("Style and finish", "Raw")
    expect_typo_to_stop(tab, terms + delivery, "Enter the order")
    tab.visit("/orders/101")
    tab.click("Edit")
    expect_typo_to_stop(tab, terms, "Save")
    tab.click("Cancel")
    tab.click("Receive more")
    expect_typo_to_stop(tab, delivery, "Add to the order")
    tab.visit("/batches/2")
    expect_typo_to_stop(tab, ["Pairs in this batch"], "Save the count")
    expect planner.send(Server.orders.board()) == board
  })
}
