// A batch's screen, apart from the forms and buttons, which are tested with their jobs.
import test_tabs { css }
import server/scenarios
import ./account { signed_in }
import ./main { play }
import ./support/laundries { washed_batch }

with scenarios, test_tabs

test "a washer gets no form, and a batch that doesn't exist is explained" {
  play(() => {
    tab = washed_batch().washer.open_tab("/floor")
    expect not tab.is_visible("Inspect batch 1")
    tab.click("Batch 1")
    expect tab.is_visible("This batch is waiting for an inspector.") and tab.count(css("form")) == 0
    tab.visit("/batches/77")
    expect tab.is_visible("There's no batch 77.")
  })
}

test "no steps that someone takes at random break a screen" {
  set_time_limit(2m)
  play(() => {
    team = washed_batch()
    team.wash_and_divide(2, 30, 8, 2)
    tab = signed_in("manager").open_tab(each("/floor", "/batches/1", "/orders/101"))
    tab.run_random_steps(40)
  })
}
