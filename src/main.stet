// A server that runs blind listening tests. NOTES.md lists the rules that must always hold.

import cores
import settings
import system
import server/auth
import server/config
import server/http
import server/members
import server/private_rows
import server/saved_state
import ./access
import ./accounts
import ./audio
import ./guarantees
import ./listening
import ./panel
import ./rounds
import ./sample_files
import ./secrecy
import ./state { database }

// Apart from the audio's index, these are the only functions that can look inside a saved row.
claim never uses private_rows.read_as except [access.engineer, access.listener, state.State.rules]

// So a listener learns of a round only through these, which secrecy.stet has a proof for.
claim never uses access.listener except [
  listening.list_reply,
  listening.sheet_reply,
  listening.audio_reply,
  listening.save_scores,
]

fn add_routes(edit router: http.Router<Text>) {
  accounts.add_routes(edit router)
  rounds.add_routes(edit router)
  audio.add_routes(edit router)
  panel.add_routes(edit router)
  listening.add_routes(edit router)
  sample_files.run_removals(edit router)
  router.health("/healthz", () => true)
}

fn sign_in(request: http.SignInRequest) -> auth.SignIn<Text> {
  members.identify_caller(request, database.members())
}

// HOSTS lists the names that the server answers to, and DATA is the folder for its data.
fn main() {
  system.private_file_modes()  // so that this machine's other users can't read what it saves
  host = settings.host("HOST") else "127.0.0.1"
  port = settings.port("PORT") else 8080

  http_config = http.Config {
    max_body: 262_144,      // The largest plan fits, even with every character escaped.
    logged_params: ["id"],  // The log shows each write's :id, so it mustn't be a secret.
    max_kept_response: state.max_kept_reply_bytes,
  }

  store_options = saved_state.Options { max_idempotency_keys_per_caller: state.max_keys }

  // Check the settings first, since opening the data may upgrade it, and that can't be undone.
  http_config.validate(host)
  with saved_state.Store = database.open(store_options),
      settings.Given = settings.give(sample_files.open_folder()) {
    // Up to four cores serve requests. They share what's provided above, and each has its own
    // copy of anything that's created inside this call.
    cores.each(config.core_count(port), _ => {
      http.serve(
        host,
        port,
        http_config,
        sign_in,
        http.coded_errors,
        add_routes,
        store: database.upkeep(),
      )
    })
  }
}
