// The fields for an order's terms and for a delivery.
import editing { Draft }
import ../../share/delivery { Delivery }
import ../../share/terms { Terms }
import ./figures { count_of_pairs }
import ./layout { Field }

pub view TermsFields(edit terms: Draft<Terms>) {
  <div class="fields">
    <Field label="Customer" value={edit @terms.customer} required autofocus/>
    <Field label="Style and finish" value={edit @terms.style} required/>
  </div>
  <div class="fields">
    <Field label="Pairs required" inputmode="numeric" value={edit @terms.required} required/>
    <Field label="Washes it can bear" inputmode="numeric" value={edit @terms.wash_limit} required/>
    <Field label="Due (optional)" type="date" value={edit @terms.due}/>
  </div>
  <p class="muted hint">
    match @terms.wash_limit.value() {
      none => "The number of washes includes the first."
      some(1) => "Pairs get one wash, and can't be sent back."
      some(
        limit
      ) => "Pairs get their first wash, and up to {(limit - 1).with_noun("rewash", "rewashes")}."
    }
  </p>
}

pub view DeliveryFields(edit delivery: Draft<Delivery>) {
  <div class="fields">
    <Field label="Pairs received" inputmode="numeric" value={edit @delivery.pairs} required/>
    <Field label="Pairs to a batch" inputmode="numeric" value={edit @delivery.batch_size} required/>
  </div>
  <p class="muted hint">
    if @delivery.value() is some(typed) {
      "That makes {describe_batches(typed)}."
    } else {
      "A batch is what one machine takes."
    }
  </p>
}

pub fn describe_batches(delivery: Delivery) -> Text {
  (full, rest) = (delivery.pairs / delivery.batch_size, delivery.pairs % delivery.batch_size)
  if full == 0 { return "1 batch of {count_of_pairs(rest)}" }
  full_batches = "{full.with_noun("batch", "batches")} of {count_of_pairs(delivery.batch_size)}"
  if rest == 0 { full_batches } else { "{full_batches}, and 1 of {rest.with_commas()}" }
}
