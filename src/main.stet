// A service that answers counting questions about a sensitive table with noise, and gives the same
// answer for free to anyone who repeats one.

import cores
import error
import logging
import settings
import system
import uuid
import server/auth
import server/config
import server/http
import server/members
import server/saved_state
import ./accounts
import ./analysts
import ./asking
import ./counts
import ./dataset
import ./ledger
import ./noise
import ./overlaps
import ./privacy  // Nothing calls it, but this makes its proof part of the program.
import ./replies
import ./state { database, owner_role }
import ./table_routes
import ./upgrades

// The only way from the rows to an analyst is through a count, its noise and then the ledger.
claim never uses dataset.Dataset.count except [counts.count]
claim never uses noise.draw except [counts.Exact.with_noise]
claim never uses counts.Exact.with_noise except [ledger.Ledger.answer, ledger.Ledger.answer_prepaid]
claim never uses ledger.Ledger.answer except [replies.record_answer, ledger.Ledger.answer_cells]
claim never uses replies.record_answer except [asking.answer]
claim never uses asking.answer except [asking.ask]

// A breakdown takes the same way, and only its cells can share a charge.
claim never uses dataset.Dataset.count_cells except [counts.count_cells]
claim never uses ledger.Ledger.answer_prepaid except [ledger.Ledger.answer_cells]
claim never uses ledger.Ledger.answer_cells except [replies.record_cells]
claim never uses replies.record_cells except [asking.answer_breakdown]
claim never uses asking.answer_breakdown except [asking.ask_breakdown]

// Noise is only drawn in a change, whose result isn't returned unless it has been saved.
// `asking.save` is one change and nothing else, and stands in for the store's here.
claim before noise.draw(_) inside asking.save { true }

// The number of rows and the version can be exact counts, and a change's outcome depends on the
// rows. So those are for the owner's handlers, except that the cache and the ledger file by the
// version.
claim never uses dataset.Dataset.size except [table_routes.change_rows]
claim never uses dataset.Dataset.change_rows except [table_routes.change_rows]
claim never uses dataset.Dataset.define except [table_routes.define]

claim never uses dataset.Version.number except [
  table_routes.change_rows,
  counts.count,
  counts.count_cells,
  ledger.Ledger.repeat_or_refusal,
  ledger.Ledger.answer,
  ledger.Ledger.answer_prepaid,
]

fn add_routes(edit router: http.Router<Text>) {
  accounts.add_routes(edit router)
  analysts.add_routes(edit router)
  asking.add_routes(edit router)
  table_routes.add_routes(edit router)
  router.health("/healthz", () => true)
}

fn sign_in(request: http.SignInRequest) -> auth.SignIn<Text> {
  members.identify_caller(request, database.members())
}

// Every failure is sent in the library's format, but that of overlapping groups has a fuller
// message.
fn errors(request: http.Request, failure: error.Error) -> http.Response {
  overlaps.response(failure) else with_random_id(request, http.coded_errors(request, failure))
}

// A 5xx has an x-request-id. The library's own numbers the server's requests, which counts the rows
// if they're added one at a time, so this puts a random one in its place.
fn with_random_id(request: http.Request, take response: http.Response) -> http.Response {
  if response.status < 500 { return response }
  id = "{uuid.v4(Random.bytes(16))}"
  logging.info("request failed", [("request", "{request.audit_id()}"), ("x_request_id", "{id}")])
  response.header("x-request-id", id)
}

fn main() {
  system.private_file_modes()  // so that this machine's other users can't read what it saves
  host = settings.host("HOST") else "127.0.0.1"
  port = settings.port("PORT") else 8080
  http_config = http.Config { max_body: 65_536, staff_role: owner_role, logged_params: ["name"] }

  // Check the settings first, since opening the data may upgrade it, and that can't be undone.
  http_config.validate(host)
  with saved_state.Store = database.open() {
    accounts.appoint_owner()
    upgrades.measure_old_answers()
    cores.each(config.core_count(port), _ => {
      http.serve(host, port, http_config, sign_in, errors, add_routes, store: database.upkeep())
    })
  }
}
