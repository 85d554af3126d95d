// Proves that a newcomer learns nothing about the laundry, even from a refusal. Nothing calls this.
import calls { CallError, Edit, Seen }
import error
import extra/data_table { Query }
import server/backend { Tx, User }
import ../share/counts { Counts, Note }
import ../share/delivery { Delivery }
import ../share/regrouping { Chosen }
import ../share/tally { Count }
import ../share/terms { Pairs, Terms }
import ./floor { Wash }
import ./order_book
import ./orders
import ./orders { NewOrder }
import ./ranking { Summary }
import ./roles
import ./state { State }

// Each export that reads or changes the laundry's tables, with its arguments. Add any new one.
pub type Request =
  | board
  | short_count
  | order(Int)
  | order_book(Query)
  | floor
  | batch(Int)
  | enter(NewOrder)
  | receive(Int, Delivery)
  | revise(Int, Edit<Terms>)
  | recount(Int, Edit<Count>)
  | set_closed(Seen<Summary>, Bool)
  | start_wash(Seen<Wash>)
  | finish_wash(Seen<Wash>)
  | put_back(Seen<Wash>)
  | run_again(Seen<Wash>)
  | divide(Int, Counts, Note, Bool)
  | combine(List<Chosen>)
  | split_batch(Chosen, Pairs)

// Whatever two laundries hold, a newcomer's request is refused in both, and in the same words.
pub fn newcomer_learns_nothing(
  user: User,
  edit tx: Tx,
  request: Request,
  edit one: State,
  edit other: State,
) -> ProofOnly<Bool> fails nothing {
  claim result

  if roles.with_rank(user.role) != :newcomer or tx.role != user.role { return proof_only(true) }
  first = refusal_of(user, edit one, edit tx, request)
  second = refusal_of(user, edit other, edit tx, request)
  proof_only(first is not none and identical(first, second))
}

type Refusal = call(CallError) | other(error.Error)

fn refusal_of(user: User, edit db: State, edit tx: Tx, request: Request) -> Refusal? {
  send(user, edit db, edit tx, request) catch refusal {
    return match refusal {
      CallError(it) => Refusal.call(it)
      error.Error(it) => Refusal.other(it)
    }
  }

  none
}

fn send(user: User, edit db: State, edit tx: Tx, request: Request) {
  match request {
    :board => { _ = orders.board(user, db) }
    :short_count => { _ = orders.short_count(user, db) }
    :order(number) => { _ = orders.one(user, db, number) }
    :order_book(query) => { _ = order_book.page(user, db, query) }
    :floor => { _ = floor.work(user, db) }
    :batch(number) => { _ = floor.one(user, db, number) }
    :enter(order) => { _ = orders.enter(edit db, edit tx, order) }
    :receive(number, delivery) => orders.receive(edit db, edit tx, number, delivery)
    :revise(number, change) => { _ = orders.revise(user, edit db, edit tx, number, change) }
    :recount(batch, change) => { _ = orders.recount(user, edit db, edit tx, batch, change) }
    :set_closed(seen, is_closed) => orders.set_closed(user, edit db, edit tx, seen, is_closed)
    :start_wash(seen) => floor.start_wash(edit db, edit tx, seen)
    :finish_wash(seen) => floor.finish_wash(edit db, edit tx, seen)
    :put_back(seen) => floor.put_back(edit db, edit tx, seen)
    :run_again(seen) => floor.run_again(edit db, edit tx, seen)
    :divide(number, counts, note, is_confirmed) =>
      floor.divide(edit db, edit tx, number, counts, note, is_confirmed)
    :combine(chosen) => { _ = floor.combine(edit db, edit tx, chosen) }
    :split_batch(choice, size) => { _ = floor.split_batch(edit db, edit tx, choice, size) }
  }
}
