// The stored data, and the rules that every change to it follows. Each change is synced to disk
// before its response is sent.
import server/saved_state { Tx }
import server/store
import ./dataset { Dataset }
import ./ledger { Ledger }

// The table's owner has this role, and is the only member who isn't disabled.
pub const owner_role = 1

pub type State { pub dataset: Dataset = Dataset(), pub ledger: Ledger = Ledger() }
pub State is store.Tables

pub const database = saved_state.Database<State>.new()

pub State is saved_state.Stored {
  keeps_members = true

  fn rules(before: State, after: State, edit tx: Tx) {
    // A new part won't compile until it's listed here.
    State { dataset, ledger } = after
    is_owner = tx.role >= owner_role

    owner_edits = is_owner
      or (dataset.has_same_contents(before.dataset)
        and dataset.definition == before.dataset.definition)
    kept_edits = tx.keeps_rule("only the owner changes the table", owner_edits)
    proved require kept_edits

    // A version that stood still would serve stale counts, and one that moved for no reason would
    // draw fresh noise.
    version_follows = dataset.version_follows(before.dataset)
    kept_version =
      tx.keeps_rule("the table gets a new version exactly when it changes", version_follows)
    proved require kept_version

    owner_grants = ledger.budgets.all_changes(
      before.ledger.budgets,
      (_, was, now) => is_owner or was?.limit == now?.limit,
    )
    kept_grants = tx.keeps_rule("only the owner grants a budget", owner_grants)
    proved require kept_grants

    answers_stay = ledger.keeps_answers(before.ledger)
    kept_answers_stay = tx.keeps_rule("a stored answer is never replaced or removed", answers_stay)
    proved require kept_answers_stay

    spending_adds_up = ledger.spending_adds_up(before.ledger)
    kept_spending =
      tx.keeps_rule("an analyst is charged for just their new answers", spending_adds_up)
    proved require kept_spending

    one_epsilon = ledger.charges_one_epsilon(before.ledger)
    kept_one_epsilon = tx.keeps_rule("a change's new answers cost one epsilon", one_epsilon)
    proved require kept_one_epsilon

    within_room = ledger.stays_within_room(before.ledger)
    kept_room = tx.keeps_rule("only an analyst who has room left stores an answer", within_room)
    proved require kept_room
  }
}
