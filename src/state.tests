// Random days at the laundry, compared with a plain model that follows each pair by itself. The
// rules would all hold if every change were refused, so this also checks which ones are accepted.

type Few = Int where 0 <= it <= 4
type Pick = Int where 0 <= it <= 7

// `pick` chooses one of the batches. An inspector passes whatever they don't send back or spoil.
type Step =
  | receive(pairs: Few)
  | set_limit(extra_washes: Few)
  | recount(pick: Pick, count: Few)
  | wash(pick: Pick)
  | inspect(pick: Pick, rewashed: Few, spoiled: Few)
  | wash_and_inspect(pick: Pick, rewashed: Few, spoiled: Few)
  | combine(pick: Pick, gap: Few, has_third: Bool)
  | split(pick: Pick, extra_pairs: Few)
  | run_again(pick: Pick, extra_times: Few, is_put_back: Bool)

type Fate = dirty | washed | passed | spoiled

data Pair { batch: Int, washes: Int = 0, fate: Fate = :dirty }

type Model { pairs: List<Pair> = [], wash_limit: Int = 2, batch_count: Int = 0 }

fn Model.in_batch(self, batch: Int, fate: Fate) -> Int {
  @pairs.count(pair => pair.batch == batch and pair.fate == fate)
}

fn Model.with_fate(self, fate: Fate) -> Int { @pairs.count(pair => pair.fate == fate) }

fn Model.add_pairs(edit self, batch: Int, count: Int) { @pairs.grow_by(count, Pair { batch }) }

// ## The model's steps, each of which returns whether it was allowed

fn Model.set_limit(edit self, limit: Int) -> Bool {
  if @pairs.any(pair => pair.washes + (if pair.fate == :dirty { 1 } else { 0 }) > limit) {
    return false
  }

  @wash_limit = limit
  true
}

fn Model.recount(edit self, batch: Int, count: Int) -> Bool {
  is_unwashed = @pairs.has(Pair { batch })
  washed_once = Pair { batch, washes: 1, fate: :washed }
  if not is_unwashed and not (@pairs.has(washed_once) and count >= 1) { return false }
  @pairs.retain(pair => pair.batch != batch)
  @pairs.grow_by(count, if is_unwashed { Pair { batch } } else { washed_once })
  true
}

fn Model.wash(edit self, batch: Int) -> Bool {
  if @in_batch(batch, :dirty) == 0 { return false }
  for edit pair in @pairs {
    if pair.batch == batch {
      pair = Pair { batch, washes: pair.washes + 1, fate: :washed }
    }
  }

  true
}

// The batch is in a machine. Its pairs have had that wash, and are dirty for the next.
fn Model.run_again(edit self, batch: Int) -> Bool {
  if @pairs.any(pair => pair.batch == batch and pair.washes + 2 > @wash_limit) { return false }
  for edit pair in @pairs {
    if pair.batch == batch { pair.washes += 1 }
  }

  true
}

fn Model.inspect(edit self, batch: Int, rewashed: Int, spoiled: Int) -> Bool {
  size = @in_batch(batch, :washed)
  is_worn_out = @pairs.any(pair => pair.batch == batch and pair.washes >= @wash_limit)
  if size == 0 or rewashed + spoiled > size or (rewashed > 0 and is_worn_out) { return false }
  if rewashed > 0 { @batch_count += 1 }
  var seen = 0
  for edit pair in @pairs {
    if pair.batch != batch { continue }
    seen += 1
    if seen <= rewashed {
      pair = Pair { batch: @batch_count, washes: pair.washes }
    } else {
      pair.fate = if seen <= rewashed + spoiled { :spoiled } else { :passed }
    }
  }

  true
}

fn Model.combine(edit self, batches: [Int]) -> Bool {
  if Set.of(batches).size < batches.size { return false }
  if batches.any(batch => @in_batch(batch, :dirty) == 0) { return false }
  heap = @pairs.filter(pair => batches.has(pair.batch))
  if heap.any(pair => pair.washes != heap[0].washes) { return false }
  @batch_count += 1
  for edit pair in @pairs {
    if batches.has(pair.batch) { pair.batch = @batch_count }
  }

  true
}

fn Model.split(edit self, batch: Int, size: Int) -> Bool {
  if size >= @in_batch(batch, :dirty) { return false }
  var moved = 0
  for edit pair in @pairs {
    if pair.batch != batch { continue }
    if moved % size == 0 { @batch_count += 1 }
    pair.batch = @batch_count
    moved += 1
  }

  true
}

// ## Both together

type Day { db: State = State {}, model: Model = Model {} }

fn manager() -> Tx {
  saved_state.fake_tx("manager", Moment.epoch(), Role.manager.rank())
}

fn terms_with(wash_limit: Int) -> Terms {
  Terms { customer: "Harbor", style: "Slim", required: 10, wash_limit }
}

// As in the store, a change that fails saves nothing, and any other has to follow the rules.
fn State.accepts(edit self, change: fn(edit State) fails calls.CallError) -> Bool {
  var after = copy self, tx = manager()
  change(edit after) catch _ { return false }
  saved_state.run_rules(self, after, edit tx)
  expect tx.broken_rule is none
  self = after
  true
}

fn Day.wash(edit self, batch: Int) {
  is_accepted = @db.accepts(db => { _ = db.start_wash(manager(), batch) })
    and @db.accepts(db => { _ = db.finish_wash(manager(), batch) })
  expect is_accepted == @model.wash(batch)
}

fn Day.run_again(edit self, batch: Int, times: Int, is_put_back: Bool) {
  is_started = @db.accepts(db => { _ = db.start_wash(manager(), batch) })
  expect is_started == (@model.in_batch(batch, :dirty) > 0)
  for _ in 0..times {
    expect @db.accepts(db => { _ = db.run_again(manager(), batch) })
      == (is_started and @model.run_again(batch))
  }

  if is_put_back {
    expect @db.accepts(db => { _ = db.put_back(manager(), batch) }) == is_started
  } else {
    expect @db.accepts(db => { _ = db.finish_wash(manager(), batch) }) == @model.wash(batch)
  }
}

fn Day.inspect(edit self, batch: Int, rewashed: Few, spoiled: Few) {
  counts = Counts {
    passed: max(0, @model.in_batch(batch, :washed) - rewashed - spoiled),
    rewashed,
    spoiled,
  }

  expect @db.accepts(db => db.divide(manager(), batch, counts, "", true))
    == @model.inspect(batch, rewashed, spoiled)
}

// The newest batches are the likeliest to be picked, so that pairs often reach their last wash.
fn Day.picked(self, pick: Pick) -> Int { @model.batch_count - pick / 3 }

fn Day.chosen(self, number: Int) -> Chosen {
  Chosen { number, pairs: @db.batches.get(number)?.pairs else 1 }
}

// Each unfinished pair's batch, and how many washes it has had.
fn State.unfinished_pairs(self) -> List<(Int, Int)> {
  @batches.all().to_list().flat_map(((number, batch)) => match batch.stage {
    :waiting => List.filled(batch.pairs, (number, batch.wash - 1))
    :washed(_) => List.filled(batch.pairs, (number, Int(batch.wash)))
    else => List<(Int, Int)>()
  })
}

fn Day.take_step(edit self, step: Step) {
  match step {
    :receive(extra) => {
      expect @db.accepts(db => db.receive(manager(), 101, Delivery {
        pairs: 6 + extra,
        batch_size: 10,
      }))

      @model.batch_count += 1
      @model.add_pairs(@model.batch_count, 6 + extra)
    }
    :set_limit(extra) => {
      expect @db.accepts(db => db.revise(manager(), 101, terms_with(1 + extra)))
        == @model.set_limit(1 + extra)
    }
    :recount(pick, count) => {
      batch = @picked(pick)
      expect @db.accepts(db => db.recount(manager(), batch, count)) == @model.recount(batch, count)
    }
    :wash(pick) => @wash(@picked(pick))
    :inspect(pick, rewashed, spoiled) => @inspect(@picked(pick), rewashed, spoiled)
    :wash_and_inspect(pick, rewashed, spoiled) => {
      @wash(@picked(pick))
      @inspect(@picked(pick), rewashed, spoiled)
    }
    :combine(pick, gap, has_third) => {
      var batches: List<Int> = [@picked(pick), @picked(pick) - gap]
      if has_third { batches.push(@picked(pick) - 2) }
      chosen = batches.map(batch => @chosen(batch))
      expect @db.accepts(db => { _ = db.combine(manager(), chosen) }) == @model.combine(batches)
    }
    :split(pick, extra) => {
      choice = @chosen(@picked(pick))
      expect @db.accepts(db => { _ = db.split(manager(), choice, 1 + extra) })
        == @model.split(choice.number, 1 + extra)
    }
    :run_again(pick, extra, is_put_back) => @run_again(@picked(pick), 1 + extra / 2, is_put_back)
  }
}

test "an order's figures are what following each pair gives" (steps: List<Step>) {
  var day = Day {}
  _ = day.db.enter_order(manager(), terms_with(2), Delivery { pairs: 12, batch_size: 12 })
  day.model.batch_count = 1
  day.model.add_pairs(1, 12)
  for step in steps {
    day.take_step(step)
    expect day.model.pairs.all(pair => pair.washes <= day.model.wash_limit)
    unfinished = day.model.pairs.filter(pair => pair.fate is :dirty | :washed)
    expect day.db.unfinished_pairs() == unfinished.map(pair => (pair.batch, pair.washes)).sorted()
    expect day.db.find_order(101).tally == Tally {
      received: day.model.pairs.size,
      passed: day.model.with_fate(:passed),
      spoiled: day.model.with_fate(:spoiled),
      unfinished: day.model.with_fate(:dirty) + day.model.with_fate(:washed),
    }
  }
}
