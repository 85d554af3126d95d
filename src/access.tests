import calls { Edit, Seen }
import server/access_test { Customer }
import server/scenarios { anonymous, checkpoint }
import server/two_worlds
import ../share/regrouping { Chosen }
import ./account { joined, mailed_code, signed_in }
import ./floor { Wash }
import ./main { play }
import ./orders
import ./people { invited, seen_by }
import ./reset
import ./support/crew {
  Crew, dividing, order_for, receiving, recounting, requiring, running_again, seen_wash, starting,
  whole_order,
}

// This fails if a user can see or change what's another's, or use what's only for another role. It
// finds each export by itself. What the app is meant to share is listed here.
test "each route keeps users apart" with scenarios {
  set_time_limit(5m)
  access_test.run(play, set_up_users, [
    :shared("/_calls/account/join"),
    :shared("/_calls/reset/*"),
    :shared("/_calls/order_book/page"),
    :shared("/_calls/orders/*"),
    :shared("/_calls/floor/*"),
  ])
}

// The test above lets a `:shared` route send anything. These two play a scene twice, changing only
// a secret, and fail if any route then sends an outsider something different.
test "only a manager can tell what someone's email address is" with scenarios {
  set_time_limit(5m)
  two_worlds.run(play, worlds => {
    (manager, (bo, _)) = (signed_in("manager"), invited("bo", :planner))
    ((wes, _), (ida, _)) = (invited("wes", :washer), invited("ida", :inspector))
    _ = worlds.secretly_either(
      owner: manager,
      outsiders: [bo, wes, ida, anonymous()],
      () => manager.post_call(Server.people.invite("Ann", "ann@example.com", :washer)),
      () => manager.post_call(Server.people.invite("Ann", "amy@example.com", :washer)),
    )

    // The test can't make up arguments for these, which have to agree with what's saved.
    order = order_for("Harbor", 90, 100)
    _ = bo.send(Server.orders.enter(order))
    _ = bo.post_call(requiring(101, order.terms, 91))
    _ = bo.post_call(recounting(2, 40, 41))
    manager.send(starting(1))
    started = seen_wash(bo, 1)
    for outsider in [copy wes, copy bo] { _ = outsider.post_call(Server.floor.put_back(started)) }
    Crew { planner: copy bo, washer: copy wes, inspector: copy ida }.wash_and_divide(1, 50, 8, 2)
    for outsider in [copy ida, copy bo] { _ = outsider.post_call(dividing(1, 60, 0, 0)) }

    // The second of these is told who came first.
    bo.send(receiving(101, 20, batch_size: 10))
    for outsider in [copy wes, copy bo, copy ida] {
      _ = outsider.post_call(Server.floor.combine([4, 5].map(number => Chosen {
        number,
        pairs: 10,
      })))

      _ = outsider.post_call(Server.floor.split_batch(Chosen { number: 6, pairs: 20 }, 15))
    }

    manager.send(starting(2))
    rerun = running_again(bo, 2)
    for outsider in [copy wes, copy wes, copy bo] { _ = outsider.post_call(rerun) }
  })
}

// The test would try signing in with the manager's password, which it has seen in the scene. That's
// meant to let someone in, and its reply has a random token, so it's left out.
test "a newcomer can't tell that there's an order" with scenarios {
  set_time_limit(5m)
  two_worlds.run(play, except: ["POST /_calls/account/sign_in"], worlds => {
    (manager, newcomer, order) = (signed_in("manager"), joined("bo"), order_for("Harbor", 90, 100))
    _ = worlds.secretly(
      owner: manager,
      outsiders: [newcomer, anonymous()],
      () => manager.post_call(Server.orders.enter(order)),
    )

    // These compare a guess with what's saved, so the guesses here are right.
    _ = newcomer.post_call(Server.orders.revise(101, Edit.of(order.terms, order.terms)))
    _ = newcomer.post_call(recounting(1, 60, 61))
    wash = Wash { batch: 1, started_at: none }
    _ = newcomer.post_call(Server.floor.start_wash(Seen.of(wash)))
    _ = newcomer.post_call(Server.floor.put_back(Seen.of(wash)))
    _ = newcomer.post_call(Server.floor.finish_wash(Seen.of(wash)))
    _ = newcomer.post_call(Server.floor.run_again(Seen.of(wash)))
    (first, second) = (Chosen { number: 1, pairs: 60 }, Chosen { number: 2, pairs: 40 })
    _ = newcomer.post_call(Server.floor.combine([first, second]))
    _ = newcomer.post_call(Server.floor.split_batch(first, 30))

    // A link's code can't be guessed, so this has a real one, for another newcomer's account.
    (_, since) = (joined("cy"), checkpoint())
    newcomer.send(Server.reset.send_link("cy@example.com"))
    _ = newcomer.post_call(Server.reset.set_password(mailed_code("cy", since), "another-password"))
  })
}

// Each list says what a role may use, so that a route that's added later is refused too.
const for_everyone = "/_calls/account/* /_calls/reset/* /_calls/session /_calls/sign_out"

const for_viewers = """
  {for_everyone} /_calls/order_book/page /_calls/orders/board /_calls/orders/one
  /_calls/orders/short_count /_calls/floor/work /_calls/floor/one
  """

const for_washers = """
  /_calls/floor/start_wash /_calls/floor/put_back /_calls/floor/finish_wash /_calls/floor/run_again
  """

const for_regrouping = "/_calls/floor/combine /_calls/floor/split_batch"

// This is called for each of two users, on one server.
fn set_up_users(name: Str) -> Customer {
  (newcomer, signed_out, manager) = (joined(name), joined("old-{name}"), signed_in("manager"))
  expect signed_out.post("/_calls/sign_out", "").status() == 204
  (planner, _) = invited("planner-{name}", :planner)
  (washer, _) = invited("washer-{name}", :washer)
  (inspector, _) = invited("inspector-{name}", :inspector)
  (leaver, leaver_id) = invited("left-{name}", :planner)
  _ = leaver.send(Server.orders.enter(order_for("left-{name}", 9, 10)))
  try_each_job(name, Crew { planner, washer, inspector })
  Customer {
    people: [copy planner, copy washer, copy inspector],
    staff: [copy manager],
    staff_only: ["/_calls/people/*"],
    refused: [
      (signed_out, "/_calls/account/me"),
      (newcomer, "/_calls/* except {for_everyone}"),
      (planner, "/_calls/* except {for_viewers} {for_regrouping} /_calls/orders/*"),
      (washer, "/_calls/* except {for_viewers} {for_regrouping} {for_washers}"),
      (inspector, "/_calls/* except {for_viewers} /_calls/floor/divide"),
    ],
    leavers: [
      (leaver, manager.new_call(Server.people.set_disabled(seen_by(manager, leaver_id), true))),
    ],
  }
}

// These are the test's examples of the calls that have to agree with what's saved.
fn try_each_job(name: Str, team: Crew) {
  number = team.planner.send(Server.orders.enter(order_for(name, 90, 100)))
  batch = whole_order(team.planner, number).batches[0].number
  team.recount(batch + 1, 40, 41)
  team.start(batch)
  team.put_back(batch)
  team.wash_and_divide(batch, 50, 8, 2)
  order = whole_order(team.planner, number).summary
  _ = team.planner.send(requiring(number, order.terms, 91))
  team.planner.send(receiving(number, 20, batch_size: 20))
  team.combine([batch + 1, batch + 3])
  team.split(batch + 4, 30)
  team.run_again_and_put_back(batch + 5)
  team.close(number, true)
  team.close(number, false)
}
