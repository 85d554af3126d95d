// The changes that washers make.
part of state

pub fn State.start_wash(edit self, tx: Tx, number: Int) {
  permit(tx, :wash)
  batch = @find_batch(number)
  if batch.stage is not :waiting { fail @out_of_turn(number, batch) }
  @batches.put(number, Batch { ..batch, stage: :washing(stamp(tx)) })
}

// For a batch that was started by mistake.
pub fn State.put_back(edit self, tx: Tx, number: Int) {
  permit(tx, :wash)
  batch = @find_batch(number)
  if batch.stage is not :washing(_) { fail @out_of_turn(number, batch) }
  @batches.put(number, Batch { ..batch, stage: :waiting })
}

// Any washer may finish a wash, since it can outlast the shift of the one who started it.
pub fn State.finish_wash(edit self, tx: Tx, number: Int) {
  permit(tx, :wash)
  batch = @find_batch(number)
  if batch.stage is not :washing(_) { fail @out_of_turn(number, batch) }
  @batches.put(number, Batch { ..batch, stage: :washed(stamp(tx)) })
}

// Tells someone whose screen was out of date where the batch really is.
fn State.out_of_turn(self, number: Int, batch: Batch) -> calls.CallError {
  message: Text = match batch.stage {
    :waiting => "Batch {number} is still waiting to be washed."
    :washing(started) => "Batch {number} is in the machine. {@name_of(started.by)} started it."
    :washed(finished) => "{@name_of(finished.by)} has already finished washing batch {number}."
  }

  calls.invalid(message)
}
