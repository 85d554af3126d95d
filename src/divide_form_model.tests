// Random typing and pressing in the form that divides a batch, compared with a plain model of its
// three boxes. The model is told what each entry means, so it shares no reading with the page.
import test_tabs { BrowserTab, css }
import server/scenarios { wait }
import ./main { play }
import ./support/crew { ask_for_recount, Crew, dividing, recounting, shown_batch }
import ./support/laundries { washed_batch }
import ./support/screens {
  box_errors, count_wanted, forecast, form_errors, no_forecast, press_if_enabled,
}

with scenarios, test_tabs

const batch_size = 60

table Pile | label: Str {
  spoiled  | "Spoiled"
  rewashed | "Wash again"
  passed   | "Passed"
}

type Digits = Int where 0 <= it <= 40

// What turns some digits into something that isn't a count.
table Slip  | before: Str | after: Str {
  full_stop | ""          | "."
  comma     | ""          | ","
  dash      | ""          | "-"
  gap       | ""          | " 2"
  letter    | ""          | "O"
  sum       | ""          | "+5"
  fraction  | ""          | ".5"
  unit      | ""          | " pairs"
  guess     | "~"         | ""
  negative  | "-1"        | ""
  too_large | "1000001"   | ""
}

type Entry = empty | spaces | plain(Digits) | padded(Digits) | mistyped(Digits, Slip)

// A way of leaving the form and coming back to it.
type Trip = reload | to_the_order | by_the_floor

// With `change_limit`, a planner makes this the batch's last wash, or else allows it one more.
// `divide_early` presses Divide, unless the counts add up. `recount` makes a first wash 40 to 80.
type Step =
  | enter(Pile, Entry)
  | one_more(Pile)
  | one_fewer(Pile)
  | the_rest(Pile)
  | divide_early
  | change_limit
  | recount(Digits)
  | leave(Trip)

// That's enough to fill each box and press several buttons, and a page's steps are slow.
type Steps = List<Step> where it.size <= 10

// `count` is none if the text isn't a count.
data Shown { text: Text = "", count: Int? = 0, may_be_emptied: Bool = false }

fn typed(entry: Entry) -> Shown {
  match entry {
    :empty => Shown {}
    :spaces => Shown { text: "  " }
    :plain(count) => Shown { text: "{count}", count }
    :padded(count) => Shown { text: " 0{count} ", count }
    :mistyped(digits, slip) => Shown { text: "{slip.before}{digits}{slip.after}", count: none }
  }
}

type Model {
  batch: Int,
  may_rewash: Bool,
  size: Int = batch_size,
  boxes: List<Shown> = [Shown {}, Shown {}, Shown {}],
  refusals: List<Text> = [],
}

fn Model.has_box(self, pile: Pile) -> Bool { pile != :rewashed or @may_rewash }

// A box that has been taken away counts as empty, but has its text again if it comes back.
fn Model.box(self, pile: Pile) -> Shown {
  if @has_box(pile) { @boxes[Int(pile)] } else { Shown {} }
}

fn Model.counts(self) -> List<Int?> { Pile.all.map(pile => @box(pile).count) }

fn Model.uncounted(self) -> Int? {
  var left = @size
  for pile in Pile.all { left -= try @box(pile).count }
  left
}

fn Model.add(edit self, pile: Pile, pairs: Int) {
  count = @box(pile).count else return
  if count + pairs >= 0 {
    @boxes[Int(pile)] = Shown { text: "{count + pairs}", count: count + pairs }
  }
}

fn take_trip(tab: BrowserTab, trip: Trip, batch: Int) {
  match trip {
    :reload => tab.reload()
    :to_the_order => {
      tab.click("Harbor")
      tab.back()
    }
    :by_the_floor => {
      tab.click("Back to the floor")
      tab.click("Inspect batch {batch}")
    }
  }
}

fn Model.take_step(edit self, team: Crew, tab: BrowserTab, step: Step) {
  before = (@counts(), @size)
  match step {
    :enter(pile, _) | :one_more(pile) | :one_fewer(pile) | :the_rest(pile) if not @has_box(pile) =>
      return
    :enter(pile, entry) => {
      // Retyping a count changes it on the way, since the box is emptied first.
      if @box(pile).count != 0 { @refusals.clear() }
      tab.type(pile.label, "")
      tab.type(pile.label, typed(entry).text)
      @boxes[Int(pile)] = typed(entry)
    }
    :one_more(pile) => {
      press_if_enabled(tab, "{pile.label}: one more")
      @add(pile, 1)
    }
    :one_fewer(pile) => {
      press_if_enabled(tab, "{pile.label}: one fewer")
      @add(pile, -1)
    }
    :the_rest(pile) => {
      press_if_enabled(tab, "{pile.label}: the rest")
      if @uncounted() is some(rest) and rest > 0 { @add(pile, rest) }
    }
    :divide_early => {
      if @uncounted() is some(rest) and rest != 0 {
        tab.click("Divide the batch")
        advice = if @batch == 1 { ask_for_recount } else { "" }
        @refusals = ["Those add up to {@size - rest}, but the batch has {@size}.{advice}"]
      }
    }
    :change_limit => {
      team.set_wash_limit(team.terms().wash_limit + if @may_rewash { -1 } else { 1 })
      wait(3s)  // Keys are ignored just after the box that has the focus goes.
      @may_rewash = not @may_rewash
    }
    :recount(extra) => {
      if @batch != 1 { return }
      @size = team.planner.send(recounting(1, @size, 40 + extra))
      wait(3s)
    }
    :leave(trip) => {
      take_trip(tab, trip, @batch)
      @refusals.clear()

      // Spaces alone mean the same as an empty box, so a draft needn't keep them.
      for edit box in @boxes { box.may_be_emptied = box.text.is_blank() }
    }
  }

  if (@counts(), @size) != before { @refusals.clear() }
  expect form_errors(tab) == @refusals and tab.is_visible("Divide its {@size} pairs")
  @expect_boxes(tab)
  expect (forecast(tab) == [no_forecast]) == (@uncounted() is none)
  expect tab.is_visible("Every pair is counted.") == (@uncounted() == 0)
}

fn Model.expect_boxes(self, tab: BrowserTab) {
  expect tab.count(css(".pile input")) == Pile.all.count(pile => @has_box(pile))
  for pile in Pile.all {
    box = @box(pile)
    if @has_box(pile) {
      text = tab.value(pile.label)
      expect text == box.text or (box.may_be_emptied and text.is_empty())
    }

    expect box_errors(tab, pile.name) == (if box.count is none { [count_wanted] } else { [] })
  }
}

// Takes the steps, gives the rest to the `last` pile and tries to divide the batch.
fn compare_with_model(team: Crew, batch: Int, may_rewash: Bool, steps: [Step], last: Pile) {
  tab = team.inspector.open_tab("/batches/{batch}")
  var model = Model { batch, may_rewash }
  for step in steps { model.take_step(team, tab, step) }
  model.take_step(team, tab, :the_rest(last))
  press_if_enabled(tab, "Divide the batch")
  if tab.is_visible("Spoil them") { tab.click("Spoil them") }

  if shown_batch(team.washer, batch).progress is :divided(verdict) {
    expect verdict.counts.passed == model.box(:passed).count
    expect verdict.counts.rewashed == model.box(:rewashed).count
    expect verdict.counts.spoiled == model.box(:spoiled).count
  } else {
    expect model.uncounted() != 0
    model.expect_boxes(tab)
  }
}

// All of batch 1 has gone back, as batch 3, and has had the second of its two washes.
fn rewashed_batch() -> Crew {
  team = washed_batch()
  team.inspector.send(dividing(1, 0, batch_size, 0))
  team.wash(3)
  team
}

test "no button drops or misreads a count, and what's saved is what the boxes showed" (
  steps: Steps,
  last: Pile,
) {
  set_time_limit(2m)
  play(() => compare_with_model(washed_batch(), 1, true, steps, last))
}

test "that's also so for a batch on its last wash" (steps: Steps, last: Pile) {
  set_time_limit(2m)
  play(() => compare_with_model(rewashed_batch(), 3, false, steps, last))
}

test "a Wash again box that goes and comes back has what was typed, and counts again" {
  entry = each(Entry.plain(12), Entry.mistyped(12, :full_stop))
  steps: List<Step> = [
    :change_limit,
    :enter(:rewashed, entry),
    :change_limit,
    :one_more(:spoiled),
    :change_limit,
  ]
  play(() => compare_with_model(rewashed_batch(), 3, false, steps, :passed))
}

test "every way of filling a box outlasts every way of leaving the screen" {
  set_time_limit(2m)
  step = each(
    Step.enter(:rewashed, :plain(12)),
    Step.enter(:rewashed, :mistyped(12, :full_stop)),
    Step.enter(:passed, :spaces),
    Step.one_more(:spoiled),
    Step.one_fewer(:passed),
    Step.the_rest(:rewashed),
  )
  steps: List<Step> = [:enter(:passed, :plain(40)), step, :leave(each(Trip.all))]
  play(() => compare_with_model(washed_batch(), 1, true, steps, :passed))
}

test "a refusal lasts until a count or the size changes, however that happens" {
  set_time_limit(2m)
  step = each(
    Step.enter(:passed, :plain(7)),
    Step.enter(:rewashed, :empty),
    Step.enter(:rewashed, :padded(12)),
    Step.enter(:spoiled, :mistyped(0, :letter)),
    Step.one_more(:spoiled),
    Step.one_fewer(:rewashed),
    Step.the_rest(:passed),
    Step.change_limit,
    Step.recount(18),
  )

  // The last step may bring back the counts that were refused, but not the message.
  steps: List<Step> = [
    :enter(:rewashed, :plain(12)),
    :divide_early,
    step,
    :enter(:rewashed, :plain(12)),
  ]
  play(() => compare_with_model(washed_batch(), 1, true, steps, :passed))
}
