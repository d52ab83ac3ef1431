// Measures the answers that were stored before there was a limit on room, for upgrades.stet.
part of ledger

// True of data from a release that had no limit on room, until `measure_room` has run.
pub fn Ledger.is_unmeasured(self) -> Bool { @room_used.size() == 0 and @answers.size() > 0 }

pub fn Ledger.measure_room(edit self) {
  require @is_unmeasured()

  var used = Map<Text, Size>()
  for row in @answers.all() {
    used.get_or_insert(row.value().paid_by, 0) += room_for(row.key().1)
  }

  for analyst, bytes in used { @room_used.put(analyst, bytes) }
}
