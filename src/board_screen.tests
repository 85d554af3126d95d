// The first screen, with the tightest orders first.
import test_tabs { css, open_blank_tab }
import server/scenarios { becomes_true, wait }
import ./account { sign_in_by_form, signed_in }
import ./main { play }
import ./orders
import ./support/crew { crew_with, order_for }
import ./support/screens { margins }

with scenarios, test_tabs

test "the board has the tightest orders first, and warns of those that are short" {
  play(() => {
    planner = signed_in("manager")
    tab = planner.open_tab("/")
    expect tab.has_text(css(".empty"), "There are no open orders.")
    for (customer, required, received) in [
      ("Roomy", 1_000, 1_200), ("Exact", 50, 50), ("Near", 97, 100),
    ] {
      _ = planner.send(Server.orders.enter(order_for(customer, required, received)))
    }

    expect becomes_true(2s, () => tab.texts(css(".order h2")) == ["Exact", "Near", "Roomy"])
    expect tab.count(css(".alert")) == 0

    _ = planner.send(Server.orders.enter(order_for("Few", 42, 40)))
    _ = planner.send(Server.orders.enter(order_for("Fewer", 30, 25)))
    expect becomes_true(2s, () => tab.count(css(".order")) == 5)
    expect margins(tab) == ["5", "2", "0", "3", "200"]
    expect tab.texts(css(".order .badge"))
      == ["Can't be filled", "Can't be filled", "Tight", "Tight", "On track"]
    expect tab.texts(css(".alert")) == [
      "2 orders can no longer be filled. It would take another 7 pairs, even if nothing else is spoiled.",
    ]
  })
}

test "an order becomes overdue on the day after it's due, with no reload" {
  play(() => {
    planner = signed_in("manager")
    _ = planner.send(Server.orders.enter(order_for("Harbor", 90, 100, due: "2027-03-01")))
    tab = open_blank_tab()
    tab.set_time_zone("Pacific/Kiritimati")  // It's an hour before midnight there.
    tab.visit("/")
    sign_in_by_form(tab, "manager", "a-password")
    expect tab.texts(css(".due")) == ["Due Mar 1, 2027"]
    tab.hide()
    wait(62m)
    tab.show()
    expect tab.texts(css(".due")) == ["Overdue since Mar 1, 2027"]
  })
}

test "a bar leaves room for pairs that never came, and a filled order isn't overdue" {
  play(() => {
    team = crew_with(order_for("Done", 10, 10, due: "2027-02-01"))
    team.enter(order_for("Few", 50, 40, due: "2027-02-02"))
    team.wash_and_divide(1, 10, 0, 0)
    tab = team.washer.open_tab("/")
    expect tab.texts(css(".due")) == ["Overdue since Feb 2, 2027", "Due Feb 1, 2027"]
    expect tab.attribute(css(".is-short .bar .unfinished"), "style") == "width: 80%;"
    expect tab.attribute(css(".is-short .bar .mark"), "style") == "inset-inline-start: 100%;"
  })
}
