// What the server saves, and the rules that it follows. Rows are held in memory, and each change is
// synced to a log on disk before the reply is sent.
import server/members
import server/private_rows { Private }
import server/saved_state { Tx }
import server/store
import ../share/menu { Choice, Menu }
import ./audit
import ./halves { Half }
import ./pizzas { Pizza }
import ./records { Answer, Bill, Closing, Name, Order, Share }
import ./roles { Role }
import ./spares { LateSlice }

pub type State {
  // By user id. Show these to others, and not email addresses.
  pub names: store.Table<Text, Name> = store.Table(),
  pub orders: store.Table<Text, Order> = store.Table(),

  // By order id and eater id, which is a member's own or one that's made up for a guest. What
  // someone won't eat can tell of their health or their faith, so these aren't sent to others.
  pub answers: store.Table<(Text, Text), Private<Answer>> = store.Table(),

  // By order id. An order is open until it has a row here.
  pub closings: store.Table<Text, Closing> = store.Table(),

  // By order id, in the order that they were taken. They aren't answers, so they change nothing
  // that was fixed at closing, and no later form is filled in from them.
  pub late_slices: store.Table<Text, List<LateSlice>> = store.Table(),
  pub bills: store.Table<Text, Bill> = store.Table(),  // by order id

  // By order id and member id. They're saved with the bill, so that not even a new way of splitting
  // can alter them.
  pub shares: store.Table<(Text, Text), Private<Share>, store.InMemory, Unsettled> = store.Table(),
}

pub State is store.Tables

// These hold just the shares that aren't settled. An index isn't private, so leave them to
// src/access.stet.
pub data Unsettled { of_member: store.Index<Text>, in_order: store.Index<Text> }

pub Unsettled is store.Indexes<(Text, Text), Private<Share>> {
  fn add_keys(edit self, key: (Text, Text), stored: Private<Share>) {
    if stored.read_for_index(@of_member).owed() == 0 { return }
    @in_order.add(key.0)
    @of_member.add(key.1)
  }
}

pub const database = saved_state.Database<State>.new()

// Users sign in with an email address that they've shown is theirs. Their session is in a cookie.
pub const store_options: saved_state.Options = saved_state.Options {
  members: members.Options {
    token_transport: :cookie,
    names: :confirmed_emails,
    // So that an admin who leaves can be removed by another. Any admin can then demote or disable
    // the rest, so say that in your README.
    top_role: Role.admin.rank(),
  },
}

pub State is saved_state.Stored {
  keeps_members = true
  keeps_jobs = true
  staff_role = Role.organizer.rank()  // The lowest rank for an export that takes `Staff`.

  // This runs after every change, whichever mutation, job or sign-up made it. If a rule is broken,
  // nothing is saved.
  fn rules(before: State, after: State, edit tx: Tx) {
    // A new table won't compile until it's listed here, as a reminder to give it rules.
    State { names: _, orders: _, answers: _, closings: _, late_slices: _, bills: _, shares: _ } =
      after

    tx.guard_rule(
      "only an organizer can set someone else's name",
      may_change_names(before, after, tx),
    )

    kept_orders = tx.keeps_rule(
      "only an organizer starts, edits, cancels or closes an order",
      may_change_orders(before, after, tx),
    )
    proved require kept_orders

    kept_answers = tx.keeps_rule(
      "only you choose your slices, though an organizer can remove them",
      may_change_answers(before, after, tx),
    )
    proved require kept_answers

    kept_closed = tx.keeps_rule("a closed order never changes", leaves_closed_orders(before, after))
    proved require kept_closed

    kept_late = tx.keeps_rule(
      "only you take or put back your spare slices",
      may_change_late_slices(before, after, tx),
    )
    proved require kept_late

    kept_billed = tx.keeps_rule(
      "no spare slice is taken or put back once there's a bill",
      after.late_slices.all_changes(before.late_slices, (id, _, _) => not after.bills.has(id)),
    )
    proved require kept_billed

    kept_bills = tx.keeps_rule(
      "only an organizer changes a bill, a share or an entry",
      may_change_bills(before, after, tx),
    )
    proved require kept_bills

    kept_shares =
      tx.keeps_rule("a share changes only when the bill does", leaves_shares(before, after))
    proved require kept_shares

    kept_revisions = tx.keeps_rule(
      "a share's revision goes up when it or its entries change",
      counts_revisions(before, after),
    )
    proved require kept_revisions

    kept_open = tx.keeps_rule(
      "an open order has no bill",
      after.bills.all_changes(before.bills, (id, _, _) => after.closings.has(id)),
    )
    proved require kept_open

    tx.guard_rule("every answer has a topping that's on the menu", leaves_nobody_out(before, after))
    tx.guard_rule(
      "an order closes with exactly the slices that were asked for",
      closes_in_full(before, after),
    )

    tx.guard_rule(
      "a spare slice goes to one latecomer at most",
      after.late_slices.all_changes(before.late_slices, (id, _, _) => after.could_spare(id)),
    )

    // Each change keeps the rows valid by itself, without the help of the guards above.
    if not tx.skips_proof {
      proved require if before.is_valid() { after.is_valid() }
    }
  }

  fn invariants(before: State, after: State, edit checks: saved_state.Checks) {
    State { orders, answers, .. } = after
    has_order = answers.all_changes(
      before.answers,
      (key, _, answer) => answer is none or orders.has(key.0),
    )
      and orders.all_changes(
        before.orders,
        (id, _, order) => order is not none or answers.count_under(id) == 0,
      )
    checks.guard_rule("every answer belongs to an order", has_order)
    checks.guard_rule("the shares add up to the bill", shares_add_up(before, after))

    // `rules` covers this release's changes. A start, where `before` is empty, may find any rows.
    starts_valid = before.orders.size() > 0 or after.has_valid_rows()
    checks.guard_rule("the server starts on valid rows", starts_valid)
    proved require if before.is_valid() and checks.have_passed() and starts_valid {
      after.is_valid()
    }
  }
}

fn is_by(tx: Tx, role: Role) -> Bool { tx.role >= role.rank() }

fn may_change_names(before: State, after: State, tx: Tx) -> Bool {
  after.names.all_changes(before.names, (id, _, _) => id == tx.user_id or is_by(tx, :organizer))
}

fn may_change_orders(before: State, after: State, tx: Tx) -> Bool {
  after.orders.all_changes(before.orders, (_, _, _) => is_by(tx, :organizer))
    and after.closings.all_changes(before.closings, (_, _, _) => is_by(tx, :organizer))
}

fn may_change_answers(before: State, after: State, tx: Tx) -> Bool {
  after.answers.all_changes(before.answers, (key, old_answer, new_answer) => {
    was_theirs = old_answer is none or old_answer?.owner == tx.user_id
    saved = new_answer else return was_theirs or is_by(tx, :organizer)
    is_in_its_place = key.1 == tx.user_id or opened(saved).guest_name is not none
    was_theirs and saved.owner == tx.user_id and is_in_its_place and is_by(tx, :member)
  })
}

fn leaves_closed_orders(before: State, after: State) -> Bool {
  after.closings.all_old_rows(before.closings, _ => false)
    and after.orders.all_changes(
      before.orders,
      (id, old_order, _) => old_order is none or not after.closings.has(id),
    )
    and after.answers.all_changes(before.answers, (key, _, _) => not after.closings.has(key.0))
}

fn may_change_late_slices(before: State, after: State, tx: Tx) -> Bool {
  after.late_slices.all_changes(before.late_slices, (_, old_row, new_row) => {
    is_by(tx, :member)
      and (old_row else []).filter(slice => slice.member_id != tx.user_id)
        == (new_row else []).filter(slice => slice.member_id != tx.user_id)
  })
}

fn leaves_nobody_out(before: State, after: State) -> Bool {
  after.orders.all_changes(before.orders, (id, _, _) => after.can_all_eat(id))
    and after.answers.all_changes(before.answers, (key, _, _) => after.can_all_eat(key.0))
}

fn closes_in_full(before: State, after: State) -> Bool {
  after.closings.all_changes(before.closings, (id, _, _) => after.passes_audit(id))
}

fn may_change_bills(before: State, after: State, tx: Tx) -> Bool {
  after.bills.all_changes(before.bills, (_, _, _) => is_by(tx, :organizer))
    and after.shares.all_changes(before.shares, (_, _, _) => is_by(tx, :organizer))
}

fn leaves_shares(before: State, after: State) -> Bool {
  after.shares.all_changes(before.shares, (key, old_row, new_row) => {
    stored = new_row else return false
    (old_bill, bill) = (before.bills.get(key.0), after.bills.get(key.0))
    is_new_bill = old_bill?.pizzas != bill?.pizzas or old_bill?.extras != bill?.extras
    is_same = old_row is some(was) and opened(was).amount == opened(stored).amount
    stored.owner == key.1 and (is_new_bill or is_same)
  })
}

// This is how a screen that's behind is noticed, even if a change has been undone since.
fn counts_revisions(before: State, after: State) -> Bool {
  after.shares.all_changes(before.shares, (key, old_row, new_row) => {
    (some(old_stored), some(stored)) = (old_row, new_row) else return true
    if old_stored.owner != key.1 { return true }  // `leaves_shares` lets no such row be saved.
    (was, share) = (opened(old_stored), opened(stored))
    share.revision > was.revision
      or (share.revision == was.revision
        and share.amount == was.amount
        and share.entries == was.entries)
  })
}

// A share can't change without its bill, so this only adds up those of a bill that has changed.
fn shares_add_up(before: State, after: State) -> Bool {
  after.bills.all_changes(before.bills, (id, _, new_bill) => {
    bill = new_bill else return after.shares.count_under(id) == 0
    after.shares.all().under(id).values().sum(stored => opened(stored).amount.units)
      == bill.pizzas.units + bill.extras.units
  })
}

fn State.passes_audit(self, order_id: Str) -> Bool {
  claim result
    == if @closings.row(order_id) is some(saved) {
      @orders.row(order_id) is not none and @is_served_by(order_id, saved.pizzas)
    }

  closing = @closings.get(order_id) else return true
  order = @orders.get(order_id) else return false
  audit.serves_everyone(closing.pizzas, order.details.menu, @choices(order_id))
}

fn State.has_valid_rows(self) -> Bool {
  claim result == @is_valid()

  @answers.all().keys().all(key => @orders.has(key.0))
    and @orders.all().keys().all(id => @can_all_eat(id))
    and @closings.all().keys().all(id => @passes_audit(id))
    and @late_slices.all().keys().all(id => @could_spare(id))
}

// The order's late slices were spare at its closing, and went to people with no answer in it.
fn State.could_spare(self, order_id: Str) -> Bool {
  claim result == @has_only_given_spares(order_id)

  late = @late_slices.get(order_id) else return true
  closing = @closings.get(order_id) else return false
  order = @orders.get(order_id) else return false
  late.all(slice => {
    slice.fits(closing.pizzas, late, order.details.menu.slices_per_pizza / 2)
      and not @answers.has((order_id, slice.member_id))
  })
}

fn State.can_all_eat(self, order_id: Str) -> Bool {
  order = @orders.get(order_id) else return true
  @choices(order_id).all((_, choice) => choice.fits(order.details.menu))
}

// Everyone's choices, by eater id.
fn State.choices(self, order_id: Str) -> Map<Text, Choice> {
  claim every id: Text { result.get(id) == @answer(order_id, id)?.choice }

  rows = @answers.all().under(order_id).to_list()
  Map.of(rows, ((key, stored)) => (key.1, opened(stored).choice))
}

// The claim in main.stet keeps this for the rules and invariants.
fn opened<T: Copy + Owned>(stored: Private<T>) -> T {
  stored.read(private_rows.read_as(stored.owner)) else panic("its owner can read it")
}

// ## What claims say of the rows

// A saved answer, as claims read it. This never runs, so it can't give one away.
pub spec fn State.answer(self, order_id: Str, eater_id: Str) -> Answer? {
  stored = try @answers.row((order_id, eater_id))
  stored.read(private_rows.read_as(stored.owner))
}

// A saved share, in the same way.
pub spec fn State.share(self, order_id: Str, member_id: Str) -> Share? {
  stored = try @shares.row((order_id, member_id))
  stored.read(private_rows.read_as(member_id))
}

// For each of an order's answers, the id of the member who gave it, and its slices.
pub spec fn State.slices_by_member(self, order_id: Str) -> [(Text, Int)] {
  @answers.all()
    .under(order_id)
    .to_list()
    .map(
      ((_, stored)) => (
        stored.owner,
        stored.read(private_rows.read_as(stored.owner))?.choice.slices else 0,
      )
    )
}

pub spec fn State.slices_asked(self, order_id: Str, eater_id: Str) -> Int {
  @answer(order_id, eater_id)?.choice.slices else 0
}

pub spec fn State.late(self, order_id: Str) -> [LateSlice] { @late_slices.row(order_id) else [] }

pub spec fn State.slices_taken(self, order_id: Str, member_id: Str) -> Int {
  @late(order_id).count(slice => slice.member_id == member_id)
}

// They hold a spare slice that they took with that topping.
pub spec fn State.has_accepted(self, order_id: Str, member_id: Str, topping: Str) -> Bool {
  @closings.row(order_id) is some(closing) and any slice in @late(order_id) {
    slice.member_id == member_id and slice.topping(closing.pizzas) == topping
  }
}

pub spec fn State.has_ticked(self, order_id: Str, eater_id: Str, topping: Str) -> Bool {
  @answer(order_id, eater_id) is some(answer)
    and any tick in answer.choice.toppings { tick == topping }
}

// The pizzas give everyone just the slices in their saved answer, with toppings that they ticked.
pub spec fn State.is_served_by(self, order_id: Str, pizzas: [Pizza]) -> Bool {
  every id: Text {
    pizzas.sum(pizza => pizza.slices_for(id)) == @slices_asked(order_id, id)
  }
    and every pizza in pizzas {
      @allows(order_id, pizza.left) and @allows(order_id, pizza.right)
    }
}

spec fn State.allows(self, order_id: Str, half: Half) -> Bool {
  @orders.row(order_id) is some(order)
    and any topping in order.details.menu.toppings { topping == half.topping }
    and half.eater_ids.size <= order.details.menu.slices_per_pizza / 2
    and every id in half.eater_ids { @has_ticked(order_id, id, half.topping) }
}

// What's true of the saved rows at all times, which other proofs rest on.
pub spec fn State.is_valid(self) -> Bool {
  @answers_fit_menus()
    and @closings_serve_answers()
    and every id: Text { @has_only_given_spares(id) }
}

// Late slices are from a closed order's boxes, and no half has gone to more people than it has
// slices. Nobody has both late slices and an answer.
pub spec fn State.has_only_given_spares(self, order_id: Str) -> Bool {
  late = @late_slices.row(order_id) else return true
  @closings.row(order_id) is some(closing)
    and @orders.row(order_id) is some(order)
    and every slice in late {
      1 <= slice.box_number <= closing.pizzas.size
        and closing.pizzas[slice.box_number - 1].half(slice.half).eater_ids.size
            + late.count(it => it.box_number == slice.box_number and it.half == slice.half)
          <= order.details.menu.slices_per_pizza / 2
        and @answers.row((order_id, slice.member_id)) is none
    }
}

spec fn State.answers_fit_menus(self) -> Bool {
  every key: (Text, Text) {
    if @answer(key.0, key.1) is some(answer) {
      @orders.row(key.0) is some(order) and answer.choice.fits(order.details.menu)
    }
  }
}

spec fn State.closings_serve_answers(self) -> Bool {
  every id: Text {
    if @closings.row(id) is some(closing) {
      @orders.row(id) is not none and @is_served_by(id, closing.pizzas)
    }
  }
}

pub proof fn new_state_is_valid() { claim State {}.is_valid() }

// The menu of an order that's taking answers.
pub spec fn State.open_menu(self, order_id: Str) -> Menu? {
  if @closings.row(order_id) is none { @orders.row(order_id)?.details.menu } else { none }
}
