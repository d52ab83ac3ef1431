// The refusal of an axis whose groups overlap. The analyst is told both groups' keys, but an
// error's message is logged, and what an analyst asks mustn't be. So `refusal` attaches the keys to
// the error as unlogged values, and `response` writes them into the message that's sent.
import error
import json
import server/http { Response }
import ./questions { Question }

// `earlier` and `later` are positions in `groups`, and `number` is what to call the axis.
pub fn refusal(groups: [Question], earlier: Size, later: Size, number: Int) -> error.Error {
  failure = error.bad_request(
    "a possible row passes groups {earlier + 1} and {later + 1} of axis {number}",
    code: "overlapping_groups",
  )

  named: List<(Text, Text)> = [("first", groups[earlier].text), ("second", groups[later].text)]
  error.with_sentence(failure, `{first} overlaps {second}`, named)
}

// Returns none unless `failure` came from `refusal`.
pub fn response(failure: error.Error) -> Response? {
  if failure.client_code() != "overlapping_groups" { return none }
  (_, named) = try failure.sentence()
  key_texts = named.map(((_, key_text)) => "`{key_text}`").join(" and ")
  body = json.object()
    .put("error", failure.client_code())
    .put("message", "{failure.public_message()}: {key_texts}")
  http.json(400, body.finish())
}
