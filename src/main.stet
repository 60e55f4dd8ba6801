// A guide to the papers of a citizenship application. NOTES.md has the rules that must always hold,
// and README.md says how each is checked.

import cores
import settings
import system
import server/auth
import server/config
import server/http
import server/members
import server/private_rows
import server/saved_state
import ./access
import ./accounts
import ./application_routes
import ./case_routes
import ./certificate { Certificate }
import ./certificate_routes
import ./guide_routes
import ./privacy
import ./rulebook_routes
import ./state { database }

// A saved application can only be read for its applicant, or for their adviser while it's shared,
// once they've signed in or in a change that's made for them. That takes this claim and those in
// src/access.stet.
claim never uses private_rows.read_as except [
  access.viewer_for,
  access.writer_for,
  access.read_case,
]

// No route files or corrects a paper that's blank or tells of the future. These two are the only
// ways to give a paper new words, since one that's carried over to a sibling keeps its own.
claim before Certificate.new(_, _, transcript) { transcript.is_credible() }
claim before Certificate.correct(_, transcript) { transcript.is_credible() }

fn add_routes(edit router: http.Router<Text>) {
  accounts.add_routes(edit router)
  rulebook_routes.add_routes(edit router)
  application_routes.add_routes(edit router)

  // These compare the papers pair by pair, which takes about 0.1 s for the largest application.
  router.with(http.Options { cpu: 1s }, group => {
    case_routes.add_routes(edit group)
    certificate_routes.add_routes(edit group)
    guide_routes.add_routes(edit group)
  })

  router.health("/healthz", () => true)
}

fn sign_in(request: http.SignInRequest) -> auth.SignIn<Text> {
  members.identify_caller(request, database.members())
}

// HOSTS lists the names that the server answers to, and DATA is the folder for its data.
fn main() {
  system.private_file_modes()  // so that this machine's other users can't read what it saves
  host = settings.host("HOST") else "127.0.0.1"
  port = settings.port("PORT") else 8080

  http_config = http.Config {
    max_body: 65_536,
    logged_params: ["id"],  // The log shows each write's :id, so it mustn't be a secret.
  }

  // Check the settings first, since opening the data may upgrade it, and that can't be undone.
  http_config.validate(host)
  with saved_state.Store = database.open() {
    // Up to four cores serve requests. They share what's provided above, and each has its own
    // copy of anything that's created inside this call.
    cores.each(config.core_count(port), _ => {
      http.serve(
        host,
        port,
        http_config,
        sign_in,
        http.coded_errors,
        add_routes,
        store: database.upkeep(),
      )
    })
  }
}
