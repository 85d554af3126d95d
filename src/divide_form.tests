// Random typing and pressing in the form that divides a batch, compared with a plain model of its
// three boxes. The model is told what each entry means, so it shares no reading with the page.
import test_tabs { BrowserTab, css }
import server/scenarios
import ./batch_screen { forecast, washed_batch }
import ./laundry { shown_batch }
import ./main { play }
import ./mistyped_counts { messages, no_forecast, press, wanted }

with scenarios, test_tabs

const batch_size = 60

table Pile | label: Str {
  spoiled  | "Spoiled"
  rewashed | "Wash again"
  passed   | "Passed"
}

type Digits = Int where 0 <= it <= 40

// What turns some digits into something that isn't a count.
table Slip  | before: Str | after: Str {
  full_stop | ""          | "."
  comma     | ""          | ","
  dash      | ""          | "-"
  gap       | ""          | " 2"
  letter    | ""          | "O"
  sum       | ""          | "+5"
  fraction  | ""          | ".5"
  unit      | ""          | " pairs"
  guess     | "~"         | ""
  negative  | "-1"        | ""
  too_large | "1000001"   | ""
}

type Entry = empty | spaces | plain(Digits) | padded(Digits) | mistyped(Digits, Slip)

type Step = enter(Pile, Entry) | one_more(Pile) | one_fewer(Pile) | the_rest(Pile)

// That's enough to fill each box and press several buttons, and a page's steps are slow.
type Steps = List<Step> where it.size <= 10

// `count` is none if the text isn't a count.
data Shown { text: Text = "", count: Int? = 0 }

fn typed(entry: Entry) -> Shown {
  match entry {
    :empty => Shown {}
    :spaces => Shown { text: "  " }
    :plain(count) => Shown { text: "{count}", count }
    :padded(count) => Shown { text: " 0{count} ", count }
    :mistyped(digits, slip) => Shown { text: "{slip.before}{digits}{slip.after}", count: none }
  }
}

type Model { boxes: List<Shown> = [Shown {}, Shown {}, Shown {}] }

fn Model.box(self, pile: Pile) -> Shown { @boxes[Int(pile)] }

fn Model.uncounted(self) -> Int? {
  var left = batch_size
  for box in @boxes { left -= try box.count }
  left
}

fn Model.add(edit self, pile: Pile, pairs: Int) {
  count = @box(pile).count else return
  if count + pairs >= 0 {
    @boxes[Int(pile)] = Shown { text: "{count + pairs}", count: count + pairs }
  }
}

fn Model.take_step(edit self, tab: BrowserTab, step: Step) {
  match step {
    :enter(pile, entry) => {
      tab.type(pile.label, typed(entry).text)
      @boxes[Int(pile)] = typed(entry)
    }
    :one_more(pile) => {
      press(tab, "{pile.label}: one more")
      @add(pile, 1)
    }
    :one_fewer(pile) => {
      press(tab, "{pile.label}: one fewer")
      @add(pile, -1)
    }
    :the_rest(pile) => {
      press(tab, "{pile.label}: the rest")
      if @uncounted() is some(rest) and rest > 0 { @add(pile, rest) }
    }
  }

  for pile in Pile.all {
    box = @box(pile)
    expect tab.value(pile.label) == box.text
    expect messages(tab, pile.name) == (if box.count is none { [wanted] } else { [] })
  }

  expect (forecast(tab) == [no_forecast]) == (@uncounted() is none)
  expect tab.is_visible("Every pair is counted.") == (@uncounted() == 0)
}

test "no button drops or misreads a count, and what's saved is what the boxes showed" (
  steps: Steps,
  last: Pile,
) {
  set_time_limit(2m)
  play(() => {
    team = washed_batch()
    tab = team.inspector.open_tab("/batches/1")
    var model = Model {}
    for step in steps { model.take_step(tab, step) }
    model.take_step(tab, :the_rest(last))
    press(tab, "Divide the batch")
    if tab.is_visible("Spoil them") { tab.click("Spoil them") }

    if shown_batch(team.washer, 1).progress is :divided(verdict) {
      expect verdict.split.passed == model.box(:passed).count
      expect verdict.split.rewashed == model.box(:rewashed).count
      expect verdict.split.spoiled == model.box(:spoiled).count
    } else {
      expect model.uncounted() != 0
      for pile in Pile.all { expect tab.value(pile.label) == model.box(pile).text }
    }
  })
}
