// Each analyst's privacy budget, and the answers that they've paid for. Only this module can edit
// the tables. This file has what's stored, and each part has one job.
part ledger/answers, ledger/budgets, ledger/cells, ledger/checks, ledger/room, ledger/upgrade

import server/store
import ./breakdowns { Breakdown }
import ./counts { Exact, Tally }
import ./dataset { Version }
import ./epsilon { Amount, Cost }
import ./noise

pub data Budget { limit: Amount, spent: Amount = 0 } where spent <= limit

// `count` has noise in it, which was drawn at `epsilon`. That's also what it cost, unless it shares
// the charge for the first new cell of its breakdown.
pub data Answer { count: Int, epsilon: Cost, paid_by: Text, shares_charge: Bool = false }

pub type Ledger {
  pub readonly budgets: store.Table<Text, Budget> = store.Table(),  // by analyst

  // By the table's version and the key's text. Those of old versions stay, as the record of what
  // was spent. It's private because its keys would give the version away.
  answers: store.Table<(Int, Text), Answer> = store.Table(),

  // By analyst, the room that their answers take. An index would hold a second copy of every key.
  room_used: store.Table<Text, Size> = store.Table(),
}

pub Ledger is store.Tables

pub fn Ledger.new() -> Ledger { Ledger {} }
