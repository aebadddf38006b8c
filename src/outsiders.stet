// Proves three things about refusals. Someone who hasn't been let in is refused every call about
// orders and money, and a member is refused the organizers' calls about money, each in words that
// give nothing away. Nor does a refusal tell a member of another's ticks. Nothing calls this code.
import calls { Edit, Seen }
import error
import server/backend { Tx, User }
import server/private_rows { Private }
import ../share/menu { Choice, Ticks }
import ../share/money { Cash, EntryKind }
import ./access { Eater }
import ./answers { Guest }
import ./bills
import ./closing
import ./debts
import ./latecomers
import ./orders { Summary }
import ./organizing
import ./overview
import ./payments { Standing }
import ./records { Answer, Bill }
import ./roles { Role }
import ./setup { Setup }
import ./state { State }

// Every query and mutation about orders or money, with its arguments. Add a case for each new one.
pub type Call =
  | list(before: Text?)
  | one(id: Text)
  | choose(order_id: Text, change: Edit<Choice?>)
  | add_guest(order_id: Text, guest: Guest)
  | change_guest(order_id: Text, id: Text, change: Edit<Guest>)
  | remove(order_id: Text, seen: Seen<Eater>)
  | last_setup
  | setup_of(id: Text)
  | start(typed: Setup)
  | update(id: Text, change: Edit<Setup>)
  | cancel(seen: Seen<Summary>)
  | close(seen: Seen<Summary>)
  | take_slice(order_id: Text, box_number: Int, topping: Text)
  | put_back(order_id: Text, box_number: Int, topping: Text)
  | bill(order_id: Text)
  | set_bill(order_id: Text, change: Edit<Bill?>)
  | payments(order_id: Text)
  | settle(seen: Seen<Standing>)
  | record(seen: Seen<Standing>, kind: EntryKind?, amount: Cash)
  | remove_entry(order_id: Text, member_id: Text, number: Int)
  | debts

fn make(call: Call, user: User, edit db: State, edit tx: Tx) {
  match call {
    :list(before) => _ = overview.list(user, db, before)
    :one(id) => _ = orders.one(user, db, id)
    :choose(order_id, change) => _ = answers.choose(user, edit db, order_id, change)
    :add_guest(order_id, guest) => answers.add_guest(user, edit db, edit tx, order_id, guest)
    :change_guest(order_id, id, change) =>
      _ = answers.change_guest(user, edit db, order_id, id, change)
    :remove(order_id, seen) => answers.remove(user, edit db, order_id, seen)
    :last_setup => _ = organizing.last_setup(user, db)
    :setup_of(id) => _ = organizing.setup_of(user, db, id)
    :start(typed) => _ = organizing.start(user, edit db, edit tx, typed)
    :update(id, change) => _ = organizing.update(user, edit db, edit tx, id, change)
    :cancel(seen) => organizing.cancel(user, edit db, seen)
    :close(seen) => closing.close(user, edit db, edit tx, seen)
    :take_slice(order_id, box_number, topping) =>
      latecomers.take_slice(user, edit db, order_id, box_number, topping)
    :put_back(order_id, box_number, topping) =>
      latecomers.put_back(user, edit db, order_id, box_number, topping)
    :bill(order_id) => _ = bills.one(user, db, order_id)
    :set_bill(order_id, change) => _ = bills.set(user, edit db, edit tx, order_id, change)
    :payments(order_id) => _ = payments.list(user, db, order_id)
    :settle(seen) => payments.settle(user, edit db, edit tx, seen)
    :record(seen, kind, amount) => payments.record(user, edit db, edit tx, seen, kind, amount)
    :remove_entry(order_id, member_id, number) =>
      payments.remove(user, edit db, order_id, member_id, number)
    :debts => _ = debts.list(user, db)
  }
}

// The refusal is the same whatever is saved, so it doesn't even tell them that an order exists.
pub fn newcomer_is_refused(call: Call, user: User, edit db: State, edit tx: Tx) -> ProofOnly<Bool>
    fails nothing {
  claim result

  // A new account's rank is 0. This doesn't ask Role, so a mistake there can't change the rule too.
  if user.role > 0 { return proof_only(true) }

  make(call, user, edit db, edit tx) catch refusal {
    expected = calls.forbidden("You've joined. Now ask an organizer to let you in.")
    return proof_only(refusal is calls.CallError(sent) and identical(sent, expected))
  }

  proof_only(false)
}

// Nor can a member learn who has paid from how these calls are refused.
pub fn member_is_refused_the_payments(
  call: Call,
  user: User,
  edit db: State,
  edit tx: Tx,
) -> ProofOnly<Bool> fails nothing {
  claim result

  if user.role != Role.member.rank() { return proof_only(true) }
  if call is not (:set_bill(_, _)
      | :payments(_)
      | :settle(_)
      | :record(_, _, _)
      | :remove_entry(_, _, _)) {
    return proof_only(true)
  }

  make(call, user, edit db, edit tx) catch refusal {
    expected = calls.forbidden("Only an organizer can do that.")
    return proof_only(refusal is calls.CallError(sent) and identical(sent, expected))
  }

  proof_only(false)
}

type Outcome = accepted | refused(calls.CallError) | failed(error.Error)

// How the call would end if that answer were saved.
fn outcome_with(
  key: (Text, Text),
  stored: Private<Answer>,
  call: Call,
  user: User,
  db: State,
  edit tx: Tx,
) -> Outcome {
  var trial = copy db

  // allow(lost-edit): this is a dry run.
  trial.answers.put(key, stored)
  make(call, user, edit trial, edit tx) catch failure {
    return match failure {
      calls.CallError(refusal) => :refused(refusal)
      error.Error(cause) => :failed(cause)
    }
  }

  :accepted
}

// Whatever someone else has ticked, a member's call is accepted or refused alike, in the same
// words.
pub fn ticks_change_no_refusal(
  call: Call,
  user: User,
  db: State,
  edit tx: Tx,
  key: (Text, Text),
  owner: Text,
  answer: Answer,
  other_ticks: Ticks,
) -> ProofOnly<Bool> fails nothing {
  claim result

  if user.id == owner or user.role >= Role.organizer.rank() { return proof_only(true) }

  // These two walk the order's answers, which a proof can't compare. access.tests covers them.
  if call is :list(_) | :one(_) { return proof_only(true) }

  other = Answer { ..answer, choice: Choice { ..answer.choice, toppings: other_ticks } }
  first = outcome_with(key, Private(owner, answer), call, user, db, edit tx)
  second = outcome_with(key, Private(owner, other), call, user, db, edit tx)
  proof_only(identical(first, second))
}
