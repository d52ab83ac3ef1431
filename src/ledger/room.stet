// How much memory each analyst's answers may take, and do take.
part of ledger

// The bytes of answers that an analyst may store. The request that reaches this is their last.
const max_room = 16_000_000

// About how much memory an answer takes.
fn room_for(key_text: Str) -> Int { key_text.size + 100 }

fn Ledger.room_used_by(self, analyst: Str) -> Size { @room_used.get(analyst) else 0 }

pub spec fn room_of(ledger: Ledger, analyst: Str) -> Int { ledger.room_used.row(analyst) else 0 }
