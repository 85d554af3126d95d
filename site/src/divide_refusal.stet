// The message that says why an inspector's counts were refused. It goes when a count changes, or
// when a planner's change makes it untrue. As a failure, it would stay until the next press.
import editing { Draft }
import ../../share/counts { Counts }
import ../../share/shown_batch { ShownBatch }
import ../../share/terms { Washes }
import ./count_boxes { Boxes, count_in, counts_in }

pub helper last_refusal(boxes: Draft<Boxes>, batch: ShownBatch, wash_limit: Washes) {
  pub var message: Text? = none
  live may_rewash = batch.wash < wash_limit

  fn reason_against(counts: Counts?) -> Text? {
    counts?.refusal(batch.pairs, batch.wash, wash_limit)
  }

  // Returns whether the counts are fit to send, and otherwise shows why not.
  pub fn check(counts: Counts) -> Bool {
    @message = reason_against(counts)
    @message is none
  }

  pub fn show_from_server(reason: Text) { @message = reason }

  task clear_when_a_count_changes {
    restart on count_in(boxes.passed), count_in(boxes.rewashed), count_in(boxes.spoiled)

    @message = none
  }

  // The server's refusal can get here before the planner's change that caused it, and has to
  // outlast that. It may be about the Wash again box, which that change takes away.
  task clear_when_no_longer_true {
    restart on batch.pairs, @may_rewash

    of_shown_boxes = reason_against(counts_in(boxes, @may_rewash))
    of_all_three = reason_against(counts_in(boxes, true))
    if @message != of_shown_boxes and @message != of_all_three { @message = none }
  }
}
