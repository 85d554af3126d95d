// One order: its figures, where its pairs have gone, and what's been changed.
import icons { Icon }
import ../../src/account
import ../../src/orders { WholeOrder }
import ./batch_lines { BatchLines }
import ./figures { count_of_pairs, DueDate, Margin, StandingBadge, TallyBar }
import ./history { History }
import ./layout { Shell }
import ./order_actions { OrderActions }
import ./wash_flow { WashFlow }

view OrderScreen(number: Int) at "/orders/{number}" in Shell {
  live me = await Server.account.me()
  live whole = await Server.orders.one(number)
  live order = @whole.summary
  live terms = @order.terms
  live standing = @order.tally.standing(@terms.required)

  <title>"Order {number}"</title>
  <header>
    <hgroup>
      <h1>{@terms.customer}</h1>
      <p class="facts">
        <span>"Order {number}"</span>
        <span>{@terms.style}</span>
        <span>"Bears {@terms.wash_limit.with_noun("wash", "washes")}"</span>
        if @terms.due is some(due) {
          <DueDate due={due} is_pressing={@standing != :filled and not @order.is_closed}/>
        }
      </p>
    </hgroup>
    if @me.duties.has(:plan) { <OrderActions order={@order}/> }
  </header>
  <Warning whole={@whole}/>
  <div class="card overview compact">
    <div class="verdict">
      <Margin tally={@order.tally} required={@terms.required}/>
      <StandingBadge standing={@standing}/>
    </div>
    <TallyBar tally={@order.tally} required={@terms.required}/>
  </div>
  <div class="columns">
    <div class="wide stack panels">
      if @whole.batches.is_empty() {
        <p class="empty">"This order has no batches."</p>
      } else {
        if @whole.batches.any(batch => batch.progress is not :replaced(_)) {
          <section>
            <h2>"Wash by wash"</h2>
            <WashFlow batches={@whole.batches} wash_limit={@terms.wash_limit}/>
          </section>
        }
        <section>
          <h2>"Batches"</h2>
          <BatchLines batches={@whole.batches}/>
        </section>
      }
    </div>
    <section>
      <h2>"History"</h2>
      <History lines={@whole.history}/>
    </section>
  </div>
}

view Warning(whole: WholeOrder) {
  live order = whole.summary
  live spare = @order.tally.spare(@order.terms.required)
  live on_last_wash = whole.batches
    .filter(batch => batch.wash == @order.terms.wash_limit and batch.is_on_floor())
    .sum(batch => Int(batch.pairs))

  if @order.is_closed {
    <p class="alert">
      <Icon name={icons.archive}/>
      <span>"This order is closed, so it's off the board and the floor."</span>
    </p>
  } else if @spare < 0 {
    <p class="alert danger" role="alert">
      <Icon name={icons.triangle_alert}/>
      <span>
        <b>"This order can no longer be filled."</b>
        " It needs another {count_of_pairs(-@spare)}, or the customer has to accept fewer."
      </span>
    </p>
  } else if @on_last_wash > @spare {
    <p class="alert warning">
      <Icon name={icons.droplets}/>
      <span>
        <b>"{@on_last_wash.with_noun("pair is", "pairs are")} on the last wash."</b>
        " At least {(@on_last_wash - @spare).with_commas()} must pass, or the order will be short."
      </span>
    </p>
  }
}
