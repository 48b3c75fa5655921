// The two lists of rounds come a page at a time.
import server/scenarios { Reply }
import ./sample_plans { audio_plan }
import ./scenes { draft_round, sign_up, with_server }

with scenarios

test "an engineer's rounds are listed in pages" {
  with_server(() => {
    eve = sign_up("eve")
    ids = [draft_round(eve), draft_round(sign_up("bo")), draft_round(eve)]
    first = eve.get("/rounds?limit=1")
    second = eve.get("/rounds?limit=1&from={first.text_at("next")}")
    expect first.text_at("rounds.0.id") == ids[0] and second.text_at("rounds.0.id") == ids[2]
    expect second.json_at("next") == "null"
  })
}

fn ids_on(page: Reply) -> List<Text> {
  List.filled_by(page.int_at("rounds.size"), at => page.text_at("rounds.{at}.id"))
}

test "a page has 50 rounds unless it's given a limit, in the order that they were made" {
  with_server(() => {
    eve = sign_up("eve")
    ids = List.filled_by(51, _ => draft_round(eve, audio_plan))
    first = eve.get("/rounds")
    second = eve.get("/rounds?from={first.text_at("next")}")
    expect ids_on(first) == ids[..50]
    expect ids_on(second) == ids[50..] and second.json_at("next") == "null"
    expect ids_on(eve.get("/rounds?limit=200")) == ids
  })
}

test "either list refuses a limit that isn't from 1 to 200" {
  with_server(() => {
    eve = sign_up("eve")
    refusal = eve.get("{each("/rounds", "/listening")}?limit={each(0, 201)}")
    expect refusal.status() == 400 and refusal.text_at("field") == "limit"
  })
}
