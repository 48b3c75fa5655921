// Helpers for the scripts that upload audio to the built server.
import web
import /src/wav { Format, Frames, Shape }

// A mono 16-bit file, which takes 44 bytes and two for each frame.
pub fn wav_of(frames: Frames, byte: u8) -> List<u8> {
  shape = Shape { format: Format { rate: 48_000, channels: 1, bits: 16 }, frames }
  shape.header() + List.filled(2 * frames, byte)
}

// `version` is "original", "degraded" or a method's name.
pub fn upload_url(id: Str, clip: Str, version: Str) -> Url {
  if version is "original" | "degraded" { return "/rounds/{id}/audio?clip={clip}&role={version}" }
  "/rounds/{id}/audio?clip={clip}&role=method&method={version}"
}

pub fn upload(
  engineer: web.Client,
  id: Str,
  clip: Str,
  version: Str,
  file: [u8],
) -> web.SendResult {
  engineer.send(upload_url(id, clip, version), web.Request {
    method: "PUT",
    body: :bytes("audio/wav", file),
  })
}

// Returns the frames that an upload's reply gives.
pub fn frames_saved(sent: web.SendResult) -> Int {
  :response(response) = sent else panic("there's no response: {sent}")
  if response.status != 200 { panic("an upload got {response.status}") }
  response.json().at("audio").at("frames").int()
}
