// Brings an earlier release's data up to date, once the server has opened it and before it listens.
import server/rules
import ./state { database }

// Answers that were stored before there was a limit on room count toward it too.
pub fn measure_old_answers() {
  if not database.state().ledger.is_unmeasured() { return }
  database.change(rules.no_caller(), (state, tx) => {
    tx.allow_when_full()
    state.ledger.measure_room()
  })
}
