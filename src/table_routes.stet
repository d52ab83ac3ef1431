// The routes by which the owner defines the table.
import server/http { Request, Response, SignedIn, Staff }
import server/verbs { Verbs }
import ./columns { Definition }
import ./state { database }

pub fn add_routes(edit router: http.Router<Text>) {
  router.read("GET /table", show)
  router.with(http.Options { max_body: 1 << 20, cpu: 2s }, group => {
    // allow(mass-assignment): the owner sets every part of the definition.
    group.write("PUT /table", define)
  })
}

fn show(_: SignedIn<Text>) -> Response {
  http.json_of<Definition>(200, database.state().dataset.defined())
}

fn define(owner: Staff<Text>, request: Request, definition: Definition) -> Response {
  database.write(request, owner, (state, _) => {
    state.dataset.define(definition)
    http.json_of(200, definition)
  })
}
