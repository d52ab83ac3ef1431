stet 55 sha384:26ddffcae810c9e652173bd82c143449b901fbec22662ef3d37be99e9c436ea6b13803723d2f2c6d0cbd96cded67af8a

// All that this program may access. If its code needs more, stet check says what to add.
limits src/main.stet
  may listen on ($HOST or 127.0.0.1):($PORT or 8080)
  may read $BACKUP_SENT
  // `including` lets an operator link a subfolder to another disk, which they name in MORE_DATA.
  may edit ($DATA or data) including $MORE_DATA
  // The number of rows is an exact count too, so only the owner's routes may read it.
  only src/table_routes may use src/dataset.Dataset.size
  // These compare the rows with another table's, which is only for the rules.
  only src/state may use src/dataset.Dataset.has_same_contents, src/dataset.Dataset.version_follows
  // A function that's added to these two modules is closed to analysts' routes until it's listed.
  only src/counts, src/ledger, src/state, src/table_routes may use src/dataset.stet except src/dataset.Dataset.defined, src/dataset.Dataset.current_version
  only src/ledger may use src/counts.stet except src/counts.count, src/counts.count_cells
  // This may disable or enable any account, and is only for appointing the owner at a start.
  only src/accounts may use members.allowed_by_app
  nobody may use saved_state.Tx.skip_proof
