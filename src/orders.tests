import test_tabs { css }
import server/scenarios { kill, start }
import ./account { signed_in }
import ./main { play }

test "an order is entered once, even if it's sent again after a crash" with scenarios, test_tabs {
  play(() => {
    planner = signed_in("manager")
    same_call = planner.with_header("idempotency-key", "k1")
    terms = Terms { customer: "Harbor", style: "Slim", required: 90, wash_limit: 2 }
    expect same_call.send(Server.orders.enter(terms, 100)) == 101
    kill()
    start([])
    expect same_call.send(Server.orders.enter(terms, 100)) == 101
    expect planner.open_tab("/").texts(css("main li")) == ["Harbor: 90 of 100"]
  })
}
