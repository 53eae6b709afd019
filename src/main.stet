// A service that lets bookkeepers correct closed periods under narrow, short passes. routes/ has
// the HTTP API, and state.stet has the stored data. NOTES.md lists the rules that must always hold.

import cores
import settings
import system
import server/auth
import server/config
import server/http
import server/members
import server/private_rows
import server/saved_state
import ./access
import ./corrections
import ./expiry
import ./impact
import ./judging
import ./passes
import ./repeats
import ./routes/deciding
import ./routes/drafts
import ./routes/entries
import ./routes/filings
import ./routes/formulas
import ./routes/impacts
import ./routes/people
import ./routes/reopening
import ./routes/setup
import ./routes/sign_in
import ./routes/trail
import ./state { database }
import ./vendor { VendorKey }
import ./writes

// Only these functions can look inside a client's rows.
claim never uses private_rows.read_as except [access.admit, expiry.expire, state.State.rules]

// A person's stored replies are from all of their clients, so no one client may withhold or remove
// them.
claim never uses saved_state.Tx.withhold_stored_responses
claim never uses saved_state.Tx.remove_idempotency_keys

// Every write to the books looks for its fingerprint first.
claim never uses saved_state.Database.write except [repeats.save_once]
claim never uses saved_state.Database.change except [repeats.save_once, expiry.save_notes]

// Only someone who's still one of a client's people is sent a stored reply about it.
claim never uses repeats.save_once except [writes.to_client, writes.to_new_client]
claim never uses writes.to_new_client except [people.create]

// No route can go round the steps that judge a correction.
claim never uses corrections.Correction.approve except [judging.approve]
claim never uses corrections.Correction.issue except [judging.issue]
claim never uses corrections.Correction.clear except [judging.issue]
claim never uses corrections.Correction.hand_over except [judging.hand_over]
claim never uses passes.Pass.new except [judging.issue]
claim never uses passes.Pass.admit except [judging.post]

// Trying every combination of passes is long work, and all writers would wait for a change that did
// it. These three only read the store.
claim never uses impact.outcomes except [writes.prepare, drafts.show, impacts.show]

fn add_routes(edit router: http.Router<Text>) {
  sign_in.add_routes(edit router)
  people.add_routes(edit router)
  setup.add_routes(edit router)
  entries.add_routes(edit router)
  formulas.add_routes(edit router)
  filings.add_routes(edit router)
  trail.add_routes(edit router)
  drafts.add_routes(edit router)
  impacts.add_routes(edit router)
  deciding.add_routes(edit router)
  reopening.add_routes(edit router)
  expiry.add_jobs(edit router)
  router.health("/healthz", () => true)
}

fn identify(request: http.SignInRequest) -> auth.SignIn<Text> {
  members.identify_caller(request, database.members())
}

// HOSTS lists the names that the server answers to, and DATA is the folder for its data. VENDOR_KEY
// is the secret that it takes to create a client.
fn main() {
  system.private_file_modes()  // so that this machine's other users can't read what it saves
  host = settings.host("HOST") else "127.0.0.1"
  port = settings.port("PORT") else 8080

  // A repeat only gets a reply that was kept, and `disturbed` can add over 30 MB to one.
  http_config = http.Config {
    max_body: 1 << 20,
    max_kept_response: 36 << 20,
    logged_params: ["client", "id"],
  }

  // Check the settings first, since opening the data may upgrade it, and that can't be undone.
  http_config.validate(host)
  vendor_key = VendorKey.from_settings()
  with settings.Given = settings.give(vendor_key),
      expiry.Notes = expiry.UnsavedExpiries(),
      saved_state.Store = database.open() {
    cores.each(config.core_count(port), _ => {
      http.serve(
        host,
        port,
        http_config,
        identify,
        http.coded_errors,
        add_routes,
        store: database.upkeep(),
      )
    })
  }
}
