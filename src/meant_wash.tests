// Start, Put back and Finish act on the wash that they were pressed for, and on no other.
import test_tabs
import server/scenarios { wait }
import ./main { play }
import ./people { invited }
import ./support/crew { shown_batch }
import ./support/laundries { one_in_a_machine }
import ./support/screens { is_told, warnings }

with scenarios, test_tabs

test "a late Start doesn't begin the next wash, and the washer is told" {
  play(() => {
    (team, (will, _)) = (one_in_a_machine(), invited("will", :washer))
    tab = will.open_tab(each("/floor", "/batches/2"))
    tab.set_network(:late_request(8s))
    tab.click("Start batch 2")
    team.run_again_and_put_back(2)
    wait(10s)
    late = shown_batch(will, 2)
    expect late.wash == 2 and late.progress is :waiting(_)
    expect is_told(
      tab,
      "Nothing was saved, since that Start was for an earlier wash. Batch 2 is now waiting for wash 2.",
    )

    wait(2s)
    tab.click("Start batch 2")
    next = shown_batch(will, 2)
    expect next.wash == 2 and next.progress is :washing(start) and start.name == "will"
  })
}

test "a late Start is accepted if the batch was only started and put back" {
  play(() => {
    (team, (will, _)) = (one_in_a_machine(), invited("will", :washer))
    tab = will.open_tab(each("/floor", "/batches/2"))
    tab.set_network(:late_request(8s))
    tab.click("Start batch 2")
    team.start(2)
    team.put_back(2)
    wait(10s)
    batch = shown_batch(will, 2)
    expect batch.wash == 1 and batch.progress is :washing(start) and start.name == "will"
    expect warnings(tab).is_empty()
  })
}

test "a Finish that's held down while the batch is run again doesn't end the new wash" {
  play(() => {
    (team, (will, _)) = (one_in_a_machine(), invited("will", :washer))
    tab = will.open_tab(each("/floor", "/batches/1"))
    box = tab.bounding_box("Finish batch 1")
    tab.point_at("Finish batch 1", box.width / 2.0, box.height / 2.0)
    tab.pointer_down()
    team.run_again(1)
    wait(2s)
    tab.pointer_up()
    expect shown_batch(will, 1).progress is :washing(_)
  })
}
