// The routes by which the owner defines the table and changes its rows. None of them reads a row
// back.
import json { Json }
import server/http { Request, Response, Staff }
import server/verbs { Verbs }
import ./columns { Definition }
import ./dataset { RowId, SentRow }
import ./state { database }

pub fn add_routes(edit router: http.Router<Text>) {
  router.with(http.Options { max_body: 1_000_000, cpu: 2s }, group => {
    // allow(mass-assignment): the owner sets every part of the definition.
    group.write("PUT /table", define)
  })

  router.with(http.Options { max_body: 4_000_000, cpu: 2s }, group => {
    group.write("POST /rows", change_rows)
  })
}

fn define(owner: Staff<Text>, request: Request, definition: Definition) -> Response {
  database.write(request, owner, (state, _) => {
    state.dataset.define(definition)
    http.json_of(200, definition)
  })
}

// Each row has an id of the owner's choosing, so that sending it again can't count a person twice.
data Batch is Json { put: Map<RowId, SentRow> = Map(), remove: List<RowId> = [] }
  where put.size + remove.size <= 10_000, "can change at most 10,000 rows"

data TableResponse is Json { version: Int, rows: Int }

fn change_rows(owner: Staff<Text>, request: Request, batch: Batch) -> Response {
  database.write(request, owner, (state, _) => {
    state.dataset.change_rows(batch.put, batch.remove)
    http.json_of(200, TableResponse {
      version: state.dataset.current_version().number(),
      rows: state.dataset.size(),
    })
  })
}
