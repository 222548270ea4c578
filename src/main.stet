// Starts the server, which embeds the built page. Its settings are HOST, PORT, HOSTS, DATA,
// STET_BEHIND_PROXY, ADMIN_EMAIL, ADMIN_PASSWORD and those in mail_settings.stet.

import cores
import settings
import system
import extra/data_table { Query }
import server/backend
import server/built_page
import server/compression
import server/config
import server/earlier_pages
import server/http
import server/private_rows
import server/saved_state
import ./access
import ./answers
import ./bookings
import ./job_list
import ./people
import ./proposals
import ./routes
import ./state { database }

// Nothing else can look inside a private row. The rules only answer whether a change is saved.
claim never uses private_rows.read_as except [
  access.day_off_note,
  access.open_entry,
  access.open_step,
  state.State.rules,
  state.State.invariants,
]

// The store's rules can't see what a person had read, so each of these has its own claims about
// that. Give a new mutation such claims before it's listed here.
claim never uses bookings.save_job except [
  answers.accept,
  answers.accept_all,
  answers.decline,
  answers.withdraw,
  proposals.propose,
  proposals.change,
  proposals.move,
  proposals.cancel,
]

// Reading a table's query takes time that grows with the square of its length. So only a function
// that's proved to be given a short one may read it.
claim never uses Query.search_words except [job_list.read_query]
claim never uses Query.filter_values except [job_list.read_query]
claim never uses Query.order except [job_list.read_query]
claim never uses Query.orders except [job_list.read_query]

fn main() {
  system.private_file_modes()  // so that this machine's other users can't read what it saves
  host = settings.host("HOST") else "127.0.0.1"
  port = settings.port("PORT") else 8080
  routes.config().validate(host)  // so that a bad setting stops it before it upgrades the data
  var page = built_page.load()
  with saved_state.Store = database.open(state.store_options) {
    // After a deploy, a returning visitor then downloads only what has changed in the scripts.
    earlier_pages.remember(edit page, database.upload_folder().path)
    people.add_first_admin()

    // Up to four cores serve requests. They share what's provided above, and each has its own
    // copy of anything that's created inside this call (stet doc SERVICE.cores).
    cores.each(config.core_count(port), _ => {
      http.serve(
        host,
        port,
        routes.config(),
        routes.identify,
        backend.error_response,
        store: database.upkeep(),
        router => {
          routes.add(edit router)

          router.public_page("GET /*", page)
          router.health("/healthz", () => true)
        },
        order: compression.Gzipped(),
      )
    })
  }
}
