// The tables that the server saves, and where their rules are enforced. Rows are held in memory,
// and each change is synced to a log on disk before the reply is sent.
part state/order_rules, state/spare_rules, state/money_rules, state/validity, state/vocabulary

import server/members
import server/private_rows { Private }
import server/saved_state { Tx }
import server/store
import ../share/menu { Choice, Menu }
import ./audit
import ./halves { Half }
import ./pizzas { Pizza }
import ./records { Answer, Bill, Closing, Name, Order, Share }
import ./roles { Role }
import ./spares { LateSlice }

pub type State {
  // By user id. Show these to others, and not email addresses.
  pub names: store.Table<Text, Name> = store.Table(),
  pub orders: store.Table<Text, Order> = store.Table(),

  // By order id and eater id, which is a member's own or one that's made up for a guest. What
  // someone won't eat can tell of their health or their faith, so these aren't sent to others.
  pub answers: store.Table<(Text, Text), Private<Answer>> = store.Table(),

  // By order id. An order is open until it has a row here.
  pub closings: store.Table<Text, Closing> = store.Table(),

  // By order id, in the order that they were taken. They aren't answers, so they change nothing
  // that was fixed at closing, and no later form is filled in from them.
  pub late_slices: store.Table<Text, List<LateSlice>> = store.Table(),
  pub bills: store.Table<Text, Bill> = store.Table(),  // by order id

  // By order id and member id. They're saved with the bill, so that not even a new way of splitting
  // can alter them.
  pub shares: store.Table<(Text, Text), Private<Share>, store.InMemory, Unsettled> = store.Table(),
}

pub State is store.Tables

// These hold just the shares that aren't settled. An index isn't private, so leave them to
// src/access.stet.
pub data Unsettled { of_member: store.Index<Text>, in_order: store.Index<Text> }

pub Unsettled is store.Indexes<(Text, Text), Private<Share>> {
  fn add_keys(edit self, key: (Text, Text), stored: Private<Share>) {
    if stored.read_for_index(@of_member).owed() == 0 { return }
    @in_order.add(key.0)
    @of_member.add(key.1)
  }
}

pub const database = saved_state.Database<State>.new()

// Users sign in with an email address that they've shown is theirs. Their session is in a cookie.
pub const store_options: saved_state.Options = saved_state.Options {
  members: members.Options {
    token_transport: :cookie,
    names: :confirmed_emails,
    // So that an admin who leaves can be removed by another. Any admin can then demote or disable
    // the rest.
    top_role: Role.admin.rank(),
  },
}

pub State is saved_state.Stored {
  keeps_members = true
  keeps_jobs = true
  staff_role = Role.organizer.rank()  // The lowest rank for an export that takes `Staff`.

  // This runs after every change, whichever mutation, job or sign-up made it. If a rule is broken,
  // nothing is saved. That goes for both ways of writing a rule, which differ in what's proved:
  // - `keeps_rule` and its `proved require` prove that no change breaks the rule, whatever rows it
  //   starts from. Use them if you can.
  // - `guard_rule` proves nothing. It's for a rule that's part of `is_valid`, which can only be
  //   proved of a change that starts from valid rows, as the last step here does.
  fn rules(before: State, after: State, edit tx: Tx) {
    // A new table won't compile until it's listed here, as a reminder to give it rules.
    State { names: _, orders: _, answers: _, closings: _, late_slices: _, bills: _, shares: _ } =
      after

    // This is the one rule here with no proof at all, as nothing about accounts has one.
    tx.guard_rule(
      "only an organizer can set someone else's name",
      may_change_names(before, after, tx),
    )

    guard_orders(before, after, edit tx)
    guard_spare_slices(before, after, edit tx)
    guard_money(before, after, edit tx)

    // Each change keeps the rows valid by itself, without the help of the guards above.
    if not tx.skips_proof {
      proved require if before.is_valid() { after.is_valid() }
    }
  }

  // This runs after every change too, and at a start if the rows were saved without it.
  fn invariants(before: State, after: State, edit checks: saved_state.Checks) {
    checks.guard_rule("every answer belongs to an order", leaves_no_stray_answer(before, after))
    checks.guard_rule("the shares add up to the bill", shares_add_up(before, after))

    // `rules` covers this release's changes. A start, where `before` is empty, may find any rows.
    starts_valid = before.orders.size() > 0 or after.has_valid_rows()
    checks.guard_rule("the server starts on valid rows", starts_valid)
    proved require if before.is_valid() and checks.have_passed() and starts_valid {
      after.is_valid()
    }
  }
}

fn may_change_names(before: State, after: State, tx: Tx) -> Bool {
  after.names.all_changes(before.names, (id, _, _) => id == tx.user_id or is_by(tx, :organizer))
}

fn is_by(tx: Tx, role: Role) -> Bool { tx.role >= role.rank() }

// The claim in main.stet keeps this for the rules and invariants.
fn opened<T: Copy + Owned>(stored: Private<T>) -> T {
  stored.read(private_rows.read_as(stored.owner)) else panic("its owner can read it")
}
