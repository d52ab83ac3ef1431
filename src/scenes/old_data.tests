// Starts the server on data that earlier releases wrote, before and since there was a limit on
// room. Each has the table of `set_up_six` at an epsilon of 10, and Ann has paid for
// `by_region_and_band` from a budget of 30. The store's spare disk space, state.room, is left out.
import server/scenarios { as_user, stored_rows }
import ../main
import ./helpers {
  bill, break_down, by_region_and_band, counts_in, log_in, new_key, of_cells, using,
}

const before_room = embed "old_data/before_room/"
const since_room = embed "old_data/since_room/"

test "an earlier release's answers are still repeats, and take their room" with scenarios {
  written = if each(true, false) { before_room } else { since_room }
  paths = written.map(((name, _)) => "data/{name}")
  files = List.filled_by(written.size, at => (paths[at][..], written[at].1))

  // A scene can't check a real password's hash, so it names a new owner.
  settings: [Str] = ["OWNER_NAME=pat", "OWNER_PASSWORD=a long password"]
  scenarios.run(main.main, settings: settings, files: files, () => {
    owner = as_user("pat").with_login(log_in("pat"))
    again = break_down(using(new_key(owner, "ann"), "ann"), by_region_and_band)
    expect counts_in(again) == "1 2 1 0 0 2 0 0 0" and bill(again) == "0.000, leaving 20.000"
    expect of_cells(again, "repeated") == List.filled(9, "true")

    // The nine keys have 309 bytes, and each answer counts for 100 more.
    expect stored_rows("ledger.room_used").map(row => row.value) == ["1209"]
  })
}
