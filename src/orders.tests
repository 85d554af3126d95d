import test_tabs { BrowserTab, css, open_blank_tab }
import server/scenarios { becomes_true, kill, start, wait }
import ./account { sign_in_by_form, signed_in }
import ./main { play }
import ./people { invited }
import ./roles { Role }
import ./support/crew { crew_with, order_for }
import ./support/laundries { washed_batch }
import ./support/screens { field_errors, margins }

with scenarios

test "an order is entered once, even if it's sent again after a crash" {
  play(() => {
    planner = signed_in("manager")
    same_call = planner.with_header("idempotency-key", "k1")
    expect same_call.send(Server.orders.enter(order_for("Harbor", 90, 100))) == 101
    kill()
    start([])
    expect same_call.send(Server.orders.enter(order_for("Harbor", 90, 100))) == 101
    expect planner.send(Server.orders.board()).size == 1
  })
}

test "the board has the tightest orders first, and warns of those that are short" with test_tabs {
  play(() => {
    planner = signed_in("manager")
    tab = planner.open_tab("/")
    expect tab.has_text(css(".empty"), "There are no open orders.")
    for (customer, required, received) in [
      ("Roomy", 1_000, 1_200), ("Exact", 50, 50), ("Near", 97, 100),
    ] {
      _ = planner.send(Server.orders.enter(order_for(customer, required, received)))
    }

    expect becomes_true(2s, () => tab.texts(css(".order h2")) == ["Exact", "Near", "Roomy"])
    expect tab.count(css(".alert")) == 0

    _ = planner.send(Server.orders.enter(order_for("Few", 42, 40)))
    _ = planner.send(Server.orders.enter(order_for("Fewer", 30, 25)))
    expect becomes_true(2s, () => tab.count(css(".order")) == 5)
    expect margins(tab) == ["5", "2", "0", "3", "200"]
    expect tab.texts(css(".order .badge"))
      == ["Can't be filled", "Can't be filled", "Tight", "Tight", "On track"]
    expect tab.texts(css(".alert")) == [
      "2 orders can no longer be filled. It would take another 7 pairs, even if nothing else is spoiled.",
    ]
  })
}

test "an order becomes overdue on the day after it's due, with no reload" with test_tabs {
  play(() => {
    planner = signed_in("manager")
    _ = planner.send(Server.orders.enter(order_for("Harbor", 90, 100, due: "2027-03-01")))
    tab = open_blank_tab()
    tab.set_time_zone("Pacific/Kiritimati")  // It's an hour before midnight there.
    tab.visit("/")
    sign_in_by_form(tab, "manager", "a-password")
    expect tab.texts(css(".due")) == ["Due Mar 1, 2027"]
    tab.hide()
    wait(62m)
    tab.show()
    expect tab.texts(css(".due")) == ["Overdue since Mar 1, 2027"]
  })
}

fn fill_in_order(tab: BrowserTab) {
  tab.click("New order")
  tab.type("Customer", "Harbor")
  tab.type("Style and finish", "Slim stonewash")
  tab.type("Pairs required", "120")
  tab.type("Washes it can bear", "3")
  tab.type("Pairs received", "130")
  tab.type("Pairs to a batch", "60")
}

test "a planner enters an order once, whatever the network does" with test_tabs {
  play(() => {
    tab = invited("pia", :planner).0.open_tab("/")
    fill_in_order(tab)
    expect tab.texts(css(".hint")) == [
      "Pairs get their first wash, and up to 2 rewashes.",
      "That makes 2 batches of 60 pairs, and 1 of 10.",
    ]
    expect tab.is_visible("This order can lose 10 pairs and still be filled.")
    tab.set_network(each(:ok, :lost_request(1), :lost_reply(1)))
    tab.click("Enter the order")
    wait(45s)
    expect tab.address() == "/orders/101"
    tab.visit("/")
    expect tab.texts(css(".key"))
      == ["0 passed", "130 unfinished", "0 spoiled", "120 required of 130 received"]
  })
}

test "a planner's mistakes are explained, and what they typed stays" with test_tabs {
  play(() => {
    tab = invited("pia", :planner).0.open_tab("/")
    fill_in_order(tab)
    tab.type("Pairs received", "118")
    expect tab.is_visible("This order will be 2 pairs short until more arrive.")
    tab.type("Washes it can bear", "0")
    tab.click("Enter the order")
    expect tab.is_visible("Enter a number of washes from 1 to 20.")

    tab.type("Washes it can bear", "2")
    tab.type("Pairs received", "1206")
    tab.type("Pairs to a batch", "6")
    tab.click("Enter the order")
    expect tab.is_visible("That would make 201 batches, and the most at once is 200.")
    expect tab.value("Customer") == "Harbor"
  })
}

test "only a planner is offered a new order, or can enter one" with test_tabs {
  play(() => {
    (worker, _) = invited("wes", each(Role.washer, Role.inspector))
    expect not worker.open_tab("/").is_visible("New order")
    expect worker.open_tab("/orders/new").is_visible("Only a planner can enter an order.")
    expect worker.send(Server.orders.enter(order_for("Harbor", 90, 100))) fails e
      and e.message == "Only a planner can enter or change an order."
  })
}

test "a bar leaves room for pairs that never came, and a filled order isn't overdue"
    with test_tabs {
  play(() => {
    team = crew_with(order_for("Done", 10, 10, due: "2027-02-01"))
    team.enter(order_for("Few", 50, 40, due: "2027-02-02"))
    team.wash_and_divide(1, 10, 0, 0)
    tab = team.washer.open_tab("/")
    expect tab.texts(css(".due")) == ["Overdue since Feb 2, 2027", "Due Feb 1, 2027"]
    expect tab.attribute(css(".is-short .bar .unfinished"), "style") == "width: 80%;"
    expect tab.attribute(css(".is-short .bar .mark"), "style") == "inset-inline-start: 100%;"
  })
}

// Fills in each number of the form that's open, with a typo in one, and tries to save it.
fn expect_typo_to_stop(tab: BrowserTab, labels: [Str], save: Str) {
  for mistyped in labels {
    for label in labels {
      tab.type(label, if label == mistyped { "8." } else { "8" })
    }

    tab.click(save)
    expect tab.value(mistyped) == "8." and field_errors(tab) == ["Enter a whole number."]
  }
}

test "a planner's forms keep a mistyped number too, and save nothing" with test_tabs {
  play(() => {
    planner = washed_batch().planner
    board = planner.send(Server.orders.board())
    terms: [Str] = ["Pairs required", "Washes it can bear"]
    delivery: [Str] = ["Pairs received", "Pairs to a batch"]

    tab = planner.open_tab("/orders/new")
    tab.type("Customer", "Quay")
    tab.type("Style and finish", "Raw")
    expect_typo_to_stop(tab, terms + delivery, "Enter the order")
    tab.visit("/orders/101")
    tab.click("Edit")
    expect_typo_to_stop(tab, terms, "Save")
    tab.click("Cancel")
    tab.click("Receive more")
    expect_typo_to_stop(tab, delivery, "Add to the order")
    tab.visit("/batches/2")
    expect_typo_to_stop(tab, ["Pairs in this batch"], "Save the count")
    expect planner.send(Server.orders.board()) == board
  })
}
