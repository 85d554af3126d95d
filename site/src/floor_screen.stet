// The unfinished batches, in a lane for each stage, with the tightest orders at the top.
import icons { Icon }
import text_search
import ../../share/lookup { number_in }
import ../../share/regrouping { Chosen, with_successors }
import ../../share/shown_batch { Progress, ShownBatch }
import ../../src/account
import ../../src/floor { Workload }
import ../../src/ranking { Summary }
import ../../src/state { Duty }
import ./batch_parts { BatchNotes, LastStep, WashCount }
import ./combine_dialog { CombineDialog, has_any_to_combine }
import ./figures { count_of_pairs, MarginBadge }
import ./layout { Shell }
import ./run_again_dialog { RunAgainDialog }
import ./split_dialog { SplitDialog }
import ./wash_buttons { WashButtons }

table Lane | title: Str   | when_empty: Str {
  waiting  | "To wash"    | "Nothing is waiting for a machine."
  washing  | "Washing"    | "The machines are empty."
  washed   | "To inspect" | "Nothing is waiting for an inspector."
}

table Lane.holds(self, progress: Progress) -> Bool {
  :waiting | :waiting(_) => true
  :washing | :washing(_) => true
  :washed  | :washed(_)  => true
  _        | _           => false
}

// A large order would otherwise push every other one off the screen.
const batches_shown_at_first = 3

// A narrow screen has room for just one `lane`.
view FloorScreen(edit search: Text = "", edit lane: Lane? = none) at "/floor" in Shell {
  live me = await Server.account.me()
  live work = await Server.floor.work()
  live chosen = @lane else if @me.duties.has(:wash) { Lane.waiting } else { Lane.washed }

  // A dialog belongs to the screen, so that it can say what happened to a batch whose row has gone.
  var splitting: Chosen? = none
  var combining: Workload? = none

  <title>"Floor"</title>
  <header>
    <hgroup>
      <h1>"On the floor"</h1>
      <p>"Work from the top, where the tightest orders are."</p>
    </hgroup>
    <input
      type="search"
      aria-label="Search"
      placeholder="Batch, order or customer"
      value={edit @search}
    />
  </header>
  <div class="segmented lane-picker" role="group" aria-label="Stage">
    for choice in Lane.all {
      <button aria-pressed={choice == @chosen} on.click={@lane = choice}>{choice.title}</button>
    }
  </div>
  <div class="lanes compact">
    for each_lane in Lane.all {
      <LaneColumn
        lane={each_lane}
        work={work_in(each_lane, @work, @search.trim())}
        duties={@me.duties}
        is_searching={not @search.is_blank()}
        class.is-chosen={each_lane == @chosen}
        on.split={@splitting = value}
        on.combine={@combining = @work.first_where(load => load.order.number == value)}
      />
    }
  </div>
  if @splitting is some(choice) {
    <SplitDialog choice={choice} on.close={@splitting = none}/>
  }
  if @combining is some(load) {
    <CombineDialog load={load} on.close={@combining = none}/>
  }
  <RunAgainDialog/>
}

// The batches of one order that a lane shows. The first `wanted` of them were searched for by
// number.
data Group { order: Summary, batches: List<ShownBatch>, wanted: Int, may_combine: Bool }

fn work_in(lane: Lane, work: [Workload], search: Str) -> List<Group> {
  number = number_in(search, "batch")
  in_lane = work.map(load => {
    takes_all = is_found(load.order, search)
    wanted = number.map(it => with_successors(it, load.regroupings)) else Set<Int>()
    found = load.batches.filter(
      batch => lane.holds(batch.progress) and (takes_all or wanted.has(batch.number))
    )

    // The rest of its order may match too, and mustn't push a wanted batch below the fold.
    Group {
      order: load.order,
      batches: found.sorted_by(batch => not wanted.has(batch.number)),
      wanted: found.count(batch => wanted.has(batch.number)),
      may_combine: lane == :waiting and has_any_to_combine(load),
    }
  })

  in_lane.filter(load => not load.batches.is_empty())
}

fn is_found(order: Summary, search: Str) -> Bool {
  search.is_empty()
    or number_in(search, "order") == order.number
    or text_search.contains("{order.terms.customer} {order.terms.style}", search)
}

view LaneColumn(
  lane: Lane,
  work: List<Group>,
  duties: List<Duty>,
  is_searching: Bool,
  on.split: Chosen,
  on.combine: Int,
  ...section,
) {
  live batch_count = work.sum(load => load.batches.size)
  live pair_count = work.sum(load => load.batches.sum(batch => Int(batch.pairs)))

  <section class="lane lane-{lane.name}" aria-label={lane.title} tabindex="-1" ...>
    <header>
      <h2>{lane.title}</h2>
      <small>"{@batch_count.with_noun("batch", "batches")}, {count_of_pairs(@pair_count)}"</small>
    </header>
    if work.is_empty() {
      <p class="empty">
        if is_searching { "Nothing here matches." } else { {lane.when_empty} }
      </p>
    }
    for load in work key load.order.number {
      <OrderGroup
        load={load}
        duties={duties}
        may_fold={lane == :waiting}
        on.split={on.split(value)}
        on.combine={on.combine(load.order.number)}
      />
    }
  </section>
}

view OrderGroup(load: Group, duties: List<Duty>, may_fold: Bool, on.split: Chosen, on.combine) {
  live order = load.order
  var is_unfolded = false
  live folded = if may_fold and not @is_unfolded {
    max(0, load.batches.size - max(batches_shown_at_first, load.wanted))
  } else {
    0
  }

  <article class="group">
    <header>
      <div>
        <h3><a href="/orders/{@order.number}">{@order.terms.customer}</a></h3>
        <small>"Order {@order.number} · {@order.terms.style}"</small>
      </div>
      <MarginBadge tally={@order.tally} required={@order.terms.required}/>
    </header>
    <ul>
      for batch in load.batches[..load.batches.size - @folded] {
        <BatchRow
          batch={batch}
          wash_limit={@order.terms.wash_limit}
          duties={duties}
          on.split={on.split(value)}
        />
      }
    </ul>
    if @folded > 0 {
      <button class="ghost small unfold" on.click={@is_unfolded = true}>
        <Icon name={icons.chevron_down}/>"Show {@folded} more"
      </button>
    }
    if duties.has(:regroup) and load.may_combine {
      <button
        class="ghost combine"
        aria-label="Combine batches of order {@order.number}"
        on.click={on.combine()}
      >
        <Icon name={icons.merge}/>"Combine batches"
      </button>
    }
  </article>
}

view BatchRow(batch: ShownBatch, wash_limit: Int, duties: List<Duty>, on.split: Chosen) {
  <li class="batch" class.is-rewash={batch.wash > 1}>
    <div class="about">
      <p class="batch-name">
        <a href="/batches/{batch.number}">"Batch {batch.number}"</a>
        " {count_of_pairs(batch.pairs)}"
      </p>
      <small class="facts">
        <WashCount wash={batch.wash} limit={wash_limit}/>
        <LastStep progress={batch.progress}/>
      </small>
    </div>
    if duties.has(:regroup) and batch.progress is :waiting(_) and batch.pairs > 1 {
      <button
        class="ghost"
        aria-label="Split batch {batch.number}"
        on.click={on.split(Chosen { number: batch.number, pairs: batch.pairs })}
      >
        "Split"
      </button>
    }
    <WashButtons batch={batch} wash_limit={wash_limit} duties={duties}/>
    if duties.has(:inspect) and batch.progress is :washed(_) {
      <a class="button" href="/batches/{batch.number}" aria-label="Inspect batch {batch.number}">
        <Icon name={icons.scan_search}/>"Inspect"
      </a>
    }
    <BatchNotes batch={batch}/>
  </li>
}
