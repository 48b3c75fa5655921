// The two lists of rounds come a page at a time.
import server/scenarios
import ./scenes { draft_round, sign_up, with_server }

with scenarios

test "an engineer's rounds are listed in pages" {
  with_server(() => {
    eve = sign_up("eve")
    ids = [draft_round(eve), draft_round(sign_up("bo")), draft_round(eve)]
    first = eve.get("/rounds?limit=1")
    second = eve.get("/rounds?limit=1&from={first.text_at("next")}")
    expect first.text_at("rounds.0.id") == ids[0] and second.text_at("rounds.0.id") == ids[2]
    expect second.json_at("next") == "null"
  })
}
