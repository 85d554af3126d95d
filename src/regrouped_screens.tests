// What the screens show once batches have been combined or split.
import test_tabs { css }
import server/scenarios
import ./laundry { crew, order_for, three_rewashes }
import ./main { play }
import ./orders

with scenarios, test_tabs

const both_notes: List<Text> = ["Too dark (from batch 1)", "Streaks (from batch 2)"]

test "a new batch shows each of the old ones' notes once" {
  play(() => {
    team = three_rewashes()
    team.combine([5, 4])
    team.split(7, 15)
    team.combine([6, 9, 10])
    tab = team.washer.open_tab("/floor")
    expect tab.texts(css(".batch-name")) == ["Batch 8 15 pairs", "Batch 11 25 pairs"]
    for row in [1, 2] {
      expect tab.texts(css(".batch:nth-child({row}) .note")) == both_notes
    }

    tab.click("Batch 11")
    expect tab.texts(css(".note")) == both_notes
  })
}

test "pairs that are sent back again carry only the new note" {
  play(() => {
    team = three_rewashes()
    team.combine([4, 5, 6])
    team.wash_and_divide(7, 33, 5, 2, note: "Still dark")
    expect team.washer.open_tab("/batches/8").texts(css(".note")) == ["Still dark"]
    team.split(8, 3)
    expect team.washer.open_tab("/batches/9").texts(css(".note")) == ["Still dark (from batch 7)"]
  })
}

test "the floor shortens a long list of notes, and the batch's screen has them all" {
  play(() => {
    team = crew()
    _ = team.planner.send(Server.orders.enter(order_for("Harbor", 250, 300)))
    for batch in 1..=5 { team.wash_and_divide(batch, 50, 10, 0, note: "Dark") }
    team.combine([6, 7, 8, 9, 10])
    notes: List<Text> = List.filled_by(5, i => "Dark (from batch {i + 1})")
    tab = team.washer.open_tab("/floor")
    expect tab.texts(css("p.note")) == notes[..3]
    tab.click("2 more notes")
    expect tab.texts(css(".note")) == notes
  })
}
