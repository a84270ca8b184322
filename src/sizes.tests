// The longest text that each field takes.
import json
import keys
import server/scenarios
import ./court { clerk, with_server }

with scenarios
with Keys, keys.KeyChecks = court.test_keys()

test "a text's limit is in characters and not bytes, and one more is refused for that field" {
  with_server(() => {
    case_id = court.new_case("1")
    party_id = court.new_party(case_id, court.add_litigant("ann"), "plaintiff")
    notice = json.object().put("party_id", party_id).finish()
    cases: List<(Text, Text, Text, Int)> = [
      ("/accounts", `{"role":"lawyer"}`, "name", 200),
      ("/cases", `{"title":"In re Ann"}`, "number", 100),
      ("/cases", `{"number":"2"}`, "title", 500),
      ("/cases/{case_id}/notices", notice, "subject", 500),
      ("/cases/{case_id}/notices", court.with_field(notice, "subject", "Order"), "body", 10_000),
    ]

    for (path, rest, field, limit) in cases {
      longest = "\u{e9}".repeat(limit)
      expect clerk().post(path, court.with_field(rest, field, longest)).status() == 201
      refused = clerk().post(path, court.with_field(rest, field, "{longest}\u{e9}"))
      expect refused.status() == 400 and refused.text_at("field") == field
    }
  })
}
