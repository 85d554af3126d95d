import test_tabs { css }
import server/scenarios { becomes_true }
import ./main { play }
import ./support/crew { Crew, crew, order_for }

with scenarios

// Each figure puts these in a different order. Order 101 is closed.
fn three_orders() -> Crew {
  team = crew()
  for order in [
    order_for("harbor", 58, 60), order_for("Juno", 20, 50), order_for("Émile", 35, 40),
  ] {
    team.enter(order)
  }

  team.wash_and_divide(1, 45, 10, 5)
  team.wash_and_divide(2, 9, 40, 1)
  team.wash_and_divide(3, 37, 3, 0)
  team.close(101, true)
  team
}

test "the book sorts by each column, filters, searches and pages" {
  play(() => {
    team = three_orders()
    cases: List<(Query, List<Int>)> = [
      (Query {}, [103, 102, 101]),
      (Query { sort: "customer" }, [103, 101, 102]),
      (Query { sort: "-received" }, [101, 102, 103]),
      (Query { sort: "passed" }, [102, 103, 101]),
      (Query { sort: "spoiled" }, [103, 102, 101]),
      (Query { sort: "unfinished" }, [103, 101, 102]),
      (Query { sort: "required" }, [102, 103, 101]),
      (Query { sort: "spare" }, [101, 103, 102]),
      (Query { sort: "status" }, [102, 103, 101]),
      (Query { filter: "status:closed" }, [101]),
      (Query { search: "emile slim" }, [103]),
      (Query { search: "102" }, [102]),
      (Query { page: 2, page_size: 2 }, [101]),
    ]

    for (query, numbers) in cases {
      expect team.washer.send(Server.order_book.page(query)).rows.map(line => line.number)
        == numbers
    }
  })
}

test "a closed order is found in the book, with its figures" with test_tabs {
  play(() => {
    tab = three_orders().washer.open_tab("/")
    tab.click("All orders")
    tab.type("Search", "harb")
    expect becomes_true(2s, () => tab.count(css("tbody tr")) == 1)
    expect tab.texts(css("tbody td"))[1..]
      == ["101", "60", "45", "5", "10", "58", "3 short", "Closed"]
    tab.click("harbor")
    expect tab.is_visible("This order is closed, so it's off the board and the floor.")
  })
}
