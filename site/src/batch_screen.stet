// One batch. An inspector divides it here, and anyone can see what became of it.
import drafts
import icons { Icon }
import locale
import router
import ../../share/regrouping { numbers_in, verb_for }
import ../../share/shown_batch { ShownBatch, Signature, Successors, Verdict }
import ../../src/account
import ../../src/floor
import ../../src/ranking { Summary }
import ../../src/state { Duty }
import ./batch_parts { BatchNotes, InspectorNote, LastStep, WashCount }
import ./divide_form { DivideForm }
import ./figures { count_of_pairs, Margin, StandingBadge, TallyBar }
import ./layout { Shell }
import ./recount_form { RecountForm }
import ./run_again_dialog { RunAgainDialog }
import ./wash_buttons { WashButtons }

view BatchScreen(number: Int) at "/batches/{number}" in Shell {
  live me = await Server.account.me()
  live found = await Server.floor.one(number)
  live batch = @found.batch
  live may_divide = @me.duties.has(:inspect)
  live is_dividing = @may_divide and @batch.progress is :washed(_)
  var came_to_divide = @may_divide and @batch.progress is not :divided(_)

  <title>"Batch {number}"</title>
  <header>
    <hgroup>
      <h1>"Batch {number}"</h1>
      <p class="facts">
        <span>{count_of_pairs(@batch.pairs)}</span>
        <WashCount wash={@batch.wash} limit={@found.order.terms.wash_limit}/>
        <LastStep progress={@batch.progress}/>
        if @batch.parent is some(parent) {
          <a href="/batches/{parent}">"Sent back from batch {parent}"</a>
        }
      </p>
    </hgroup>
    <a class="button" href="/floor"><Icon name={icons.arrow_left}/>"Back to the floor"</a>
  </header>
  if not @batch.sent_back_for.is_blank() or not @batch.carried_notes.is_empty() {
    <div class="notes stack compact"><BatchNotes batch={@batch}/></div>
  }
  <div class="columns">
    <div class="wide stack">
      if @batch.progress is :divided(verdict) {
        // Without this, they might take the other inspector's counts for their own.
        if @came_to_divide and not @found.is_divided_by_me {
          <p class="alert warning" role="alert">
            "{verdict.inspected.name} divided this batch first. These are their counts, and not yours."
          </p>
        }
        <Outcome verdict={verdict}/>
      } else if @batch.progress is :replaced(next) {
        <Replaced next={next} removed={@found.removed}/>
      } else if @found.order.is_closed {
        <p class="alert">
          "Order {@found.order.number} is closed, so nobody can work on this batch."
        </p>
      } else {
        if @is_dividing {
          <DivideForm batch={@batch} order={@found.order}/>
        } else {
          <Undivided batch={@batch} wash_limit={@found.order.terms.wash_limit} duties={@me.duties}/>
        }

        // A manager who is dividing the batch stays to finish that.
        if @me.duties.has(:plan) and @batch.wash == 1 and @batch.progress is not :washing(_) {
          <RecountForm
            batch={@batch}
            on.saved={if not @is_dividing { router.push("/orders/{@found.order.number}") }}
          />
        }
      }

      if not @found.reruns.is_empty() {
        <Reruns reruns={@found.reruns} began_on={@batch.began_on()}/>
      }
      if not @batch.replaces.is_empty() { <Origins replaces={@batch.replaces}/> }

      // Counts whose form has gone. A reload during their own save can leave a draft of it behind.
      if not @found.is_divided_by_me { <drafts.UnsavedDrafts/> }
    </div>
    <OrderPanel order={@found.order}/>
  </div>
  <RunAgainDialog/>
}

view Undivided(batch: ShownBatch, wash_limit: Int, duties: List<Duty>) {
  <div class="card row">
    <p class="whereabouts">
      match batch.progress {
        :waiting(_) => "This batch is waiting for a machine."
        :washing(_) => "This batch is being washed."
        else => "This batch is waiting for an inspector."
      }
    </p>
    <WashButtons batch={batch} wash_limit={wash_limit} duties={duties}/>
  </div>
}

view Replaced(next: Successors, removed: List<Int>) {
  <div class="card stack replaced">
    <h2>"Where its pairs went"</h2>
    <BatchLinks numbers={numbers_in(next.first, next.last)} removed={removed}/>
    <small class="facts">
      "{verb_for(next.first, next.last)} by {next.made.name}, {locale.date_time(next.made.at)}"
    </small>
  </div>
}

view Reruns(reruns: List<Signature>, began_on: Int) {
  <div class="card stack reruns">
    <h2>"When it was run again"</h2>
    <ul class="list">
      for i, rerun in reruns key i {
        <li>
          <div>
            "For wash {began_on + i + 1}"
            <small>"Run again by {rerun.name}, {locale.date_time(rerun.at)}"</small>
          </div>
        </li>
      }
    </ul>
  </div>
}

view Origins(replaces: List<Int>) {
  <div class="card stack origins">
    <h2>
      if replaces.size == 1 { "Split from" } else { "Combined from" }
    </h2>
    <BatchLinks numbers={replaces.sorted()}/>
  </div>
}

view BatchLinks(numbers: List<Int>, removed: List<Int> = []) {
  <ul class="batch-links">
    for number in numbers {
      <li>
        if removed.has(number) {
          <span class="muted">"Batch {number} (removed)"</span>
        } else {
          <a class="button" href="/batches/{number}">"Batch {number}"</a>
        }
      </li>
    }
  </ul>
}

view Outcome(verdict: Verdict) {
  <div class="card stack outcome">
    <h2>"How it was divided"</h2>
    <dl class="stats">
      <div><dt class="key passed">"Passed"</dt><dd>{verdict.counts.passed.with_commas()}</dd></div>
      <div>
        <dt class="key rewashed">"Sent back"</dt><dd>{verdict.counts.rewashed.with_commas()}</dd>
      </div>
      <div>
        <dt class="key spoiled">"Spoiled"</dt><dd>{verdict.counts.spoiled.with_commas()}</dd>
      </div>
    </dl>
    <InspectorNote note={verdict.note}/>
    if verdict.rewash_batch is some(next) {
      <p>"What was sent back is now " <a href="/batches/{next}">"batch {next}"</a> "."</p>
    }
    <small class="facts">
      <span>"Washed by {verdict.washed.name}, {locale.date_time(verdict.washed.at)}"</span>
      <span>"Divided by {verdict.inspected.name}, {locale.date_time(verdict.inspected.at)}"</span>
    </small>
  </div>
}

view OrderPanel(order: Summary) {
  live required = order.terms.required

  <aside class="card stack compact">
    <div>
      <h2><a href="/orders/{order.number}">{order.terms.customer}</a></h2>
      <p class="muted">"Order {order.number} · {order.terms.style}"</p>
    </div>
    <div class="outlook">
      <Margin tally={order.tally} required={@required}/>
      <StandingBadge standing={order.tally.standing(@required)}/>
    </div>
    <TallyBar tally={order.tally} required={@required}/>
  </aside>
}
