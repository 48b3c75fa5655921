// Helpers for the tests that run the whole server, on a simulated network, disk and clock.
import server/scenarios { TestClient, anonymous, as_user }

pub fn sign_up(name: Str) -> TestClient {
  as_user(name).with_login(anonymous().post("/join", "name={name}&password={name}+password", :form))
}

pub const sample_plan = """
  \{"title": "Stretch", "methods": ["vocoder", "wsola"], "clips": [
    \{"name": "cello", "material": "strings"},
    \{"name": "aria", "material": "voice"},
    \{"name": "snare", "material": "drums"}]}
  """

// Returns the new round's id.
pub fn draft_round(engineer: TestClient) -> Text {
  engineer.post("/rounds", sample_plan).text_at("id")
}
