import test_tabs { css }
import server/scenarios { becomes_true, kill, start, wait }
import ./account { signed_in }
import ./laundry { terms_for }
import ./main { play }

with scenarios

test "an order is entered once, even if it's sent again after a crash" {
  play(() => {
    planner = signed_in("manager")
    same_call = planner.with_header("idempotency-key", "k1")
    expect same_call.send(Server.orders.enter(terms_for("Harbor", 90), 100)) == 101
    kill()
    start([])
    expect same_call.send(Server.orders.enter(terms_for("Harbor", 90), 100)) == 101
    expect planner.send(Server.orders.board()).size == 1
  })
}

test "the board has the tightest orders first, and warns of those that are short" with test_tabs {
  play(() => {
    planner = signed_in("manager")
    tab = planner.open_tab("/")
    expect tab.has_text(css(".empty"), "There are no open orders.")
    for (customer, required, received) in [
      ("Roomy", 1_000, 1_200), ("Exact", 50, 50), ("Near", 97, 100),
    ] {
      _ = planner.send(Server.orders.enter(terms_for(customer, required), received))
    }

    expect becomes_true(2s, () => tab.texts(css(".order h2")) == ["Exact", "Near", "Roomy"])
    expect tab.count(css(".alert")) == 0

    _ = planner.send(Server.orders.enter(terms_for("Few", 42), 40))
    _ = planner.send(Server.orders.enter(terms_for("Fewer", 30), 25))
    expect becomes_true(2s, () => tab.count(css(".order")) == 5)
    expect tab.texts(css(".margin b")) == ["5", "2", "0", "3", "200"]
    expect tab.texts(css(".order .badge"))
      == ["Can't be filled", "Can't be filled", "Tight", "Tight", "On track"]
    expect tab.texts(css(".alert")) == [
      "2 orders can no longer be filled. It would take another 7 pairs, even if nothing else is spoiled.",
    ]
  })
}

test "an order becomes overdue on the day after it's due, with no reload" with test_tabs {
  play(() => {
    planner = signed_in("manager")
    _ = planner.send(Server.orders.enter(terms_for("Harbor", 90, due: "2027-03-01"), 100))
    tab = planner.open_tab("/")
    expect tab.texts(css(".due")) == ["Due Mar 1, 2027"]
    tab.hide()
    wait(24h)
    tab.show()
    expect tab.texts(css(".due")) == ["Overdue since Mar 1, 2027"]
  })
}
