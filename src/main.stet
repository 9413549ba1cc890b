// Starts the server, which embeds the built page. Its settings are HOST, PORT, HOSTS, DATA,
// STET_BEHIND_PROXY, ADMIN_EMAIL, ADMIN_PASSWORD and those in mail_settings.stet.

import cores
import settings
import system
import server/backend
import server/built_page
import server/compression
import server/config
import server/earlier_pages
import server/http
import server/members
import server/private_rows
import server/saved_state
import ./acceptance
import ./access
import ./linked_mobs
import ./people
import ./privacy
import ./routes
import ./shares
import ./state { database }

// Only the rules, and a Viewer who has a part in a day, can look inside its private rows. The one
// exception is for a linked mob, which needs its size and its sums from its other days.
claim never uses private_rows.read_as except [
  access.viewer_for,
  state.State.rules,
  state.State.invariants,
  shares.whole_size,
  shares.accepted_sums,
]

// Those only reach people in a share, an overrun, or the list of other days that they may see.
claim never uses shares.whole_size except [
  shares.sizings_of,
  shares.overruns_of,
  linked_mobs.of_day,
  state.State.rules,
]

claim never uses shares.accepted_sums except [
  shares.sizings_of,
  shares.overruns_of,
  linked_mobs.of_day,
  state.State.rules,
]

// A day is only accepted by the mutation that checks which version the boss saw.
claim never uses state.Acceptance.new except [acceptance.accept]

// Nobody is given a role but by the mutation that answers for their name.
claim never uses members.set_role except [people.set_role]

fn main() {
  system.private_file_modes()  // so that this machine's other users can't read what it saves
  host = settings.host("HOST") else "127.0.0.1"
  port = settings.port("PORT") else 8080
  routes.config().validate(host)  // so that a bad setting stops it before it upgrades the data
  var page = built_page.load()
  with saved_state.Store = database.open(state.store_options) {
    // After a deploy, a returning visitor then downloads only what has changed in the scripts.
    earlier_pages.remember(edit page, database.upload_folder().path)
    people.add_first_boss()

    // Up to four cores serve requests. They share what's provided above, and each has its own
    // copy of anything that's created inside this call (stet doc SERVICE.cores).
    cores.each(config.core_count(port), _ => {
      http.serve(
        host,
        port,
        routes.config(),
        routes.identify,
        backend.error_response,
        store: database.upkeep(),
        router => {
          routes.add(edit router)

          router.public_page("GET /*", page)
          router.health("/healthz", () => true)
        },
        order: compression.Gzipped(),
      )
    })
  }
}
