// An engineer reaches the limits in quota.stet, and is told which one they've reached.
import json
import server/scenarios { Reply, TestClient }
import ./sample_plans { plan_sized }
import ./scenes { enroll, new_listener, open_round, sign_up, with_server }

with scenarios

const no_room = "Your rounds take up too much room."

fn post_plan(engineer: TestClient, methods: Size, clips: Size) -> Reply {
  engineer.post("/rounds", json.encode(plan_sized(methods, clips)))
}

// They have 247,500 of the engineer's 250,000 entries.
fn make_55_large_drafts(engineer: TestClient) {
  for _ in 0..55 { expect post_plan(engineer, 10, 100).status() == 201 }
}

fn expect_conflict(reply: Reply, message: Str) {
  expect reply.status() == 409 and reply.text_at("message") == message
}

// The open round has 2,412 entries, which leaves 88.
test "a plan can take the very last entry, and a full round is named before the lack of room" {
  set_time_limit(2m)
  with_server(() => {
    eve = sign_up("eve")
    make_55_large_drafts(eve)
    id = open_round(eve, json.encode(plan_sized(2, 12)))
    for at in 0..200 { _ = new_listener(eve, id, "member{at}") }

    expect_conflict(post_plan(eve, 2, 89), no_room)
    expect post_plan(eve, 2, 88).status() == 201
    expect_conflict(enroll(eve, id, sign_up("ann").name), "The round is full.")
  })
}

test "too many rounds are named before the lack of room, and deleting a draft frees its place" {
  set_time_limit(2m)
  with_server(() => {
    eve = sign_up("eve")
    make_55_large_drafts(eve)
    small = List.filled_by(945, _ => post_plan(eve, 2, 1).text_at("id"))
    expect_conflict(post_plan(eve, 10, 100), "You have too many rounds.")
    expect_conflict(post_plan(eve, 2, 1), "You have too many rounds.")

    expect eve.delete("/rounds/{small[0]}").status() == 204
    expect_conflict(post_plan(eve, 10, 100), no_room)
    expect post_plan(eve, 2, 1).status() == 201
  })
}
