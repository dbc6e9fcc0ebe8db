// Starts the server, which embeds the built page. Its settings are HOST, PORT, HOSTS, DATA,
// STET_BEHIND_PROXY, ADMIN_EMAIL, ADMIN_PASSWORD and those in mail_settings.stet.

import calls
import cores
import settings
import system
import server/backend
import server/built_page
import server/compression
import server/config
import server/earlier_pages
import server/http
import server/members
import server/password_reset
import server/private_rows
import server/saved_state
import server/store
import ./access
import ./people
import ./privacy
import ./review
import ./routes
import ./state { database }
import ./tree_lists
import ./trees

// An account comes from a forester's invitation, or from the server's settings. package.stet rules
// out the other ways to make one.
claim never uses password_reset.invite except [people.Invitation.save]
claim never uses members.add_admin_from_env_with except [people.add_first_admin]

// Nothing else can look inside a saved tree, lot or price, apart from the index of waiting trees.
claim never uses private_rows.read_as except [
  access.open,
  access.sample_of,
  access.own_lot,
  access.own_price,
  state.State.rules,
]

// No rule can see whether a decision was on the version that was shown. These have claims of their
// own about what they save, so give those to any other that's listed. The last three can only make
// a lot's row or a price's.
claim never uses private_rows.Private.new except [
  trees.add,
  trees.update,
  review.accept,
  review.exclude,
  state.State.add_lot,
  state.State.put_lot,
  state.State.set_price,
]

// What someone saw comes from their page. A Seen that the server made up would always be current.
claim never uses calls.Seen.of

// Any grower can enter trees, so a copy of them all may not fit in memory. Only the two lists take
// one, and other code goes through them one at a time. package.stet limits `values` for the same
// reason.
claim never uses store.Iter.to_list except [tree_lists.mine, tree_lists.everyones]

fn main() {
  system.private_file_modes()  // so that this machine's other users can't read what it saves
  host = settings.host("HOST") else "127.0.0.1"
  port = settings.port("PORT") else 8080
  routes.config().validate(host)  // so that a bad setting stops it before it upgrades the data
  var page = built_page.load()
  with saved_state.Store = database.open(state.store_options) {
    // After a deploy, a returning visitor then downloads only what has changed in the scripts.
    earlier_pages.remember(edit page, database.upload_folder().path)
    people.add_first_admin()

    // Up to four cores serve requests. They share what's provided above, and each has its own
    // copy of anything that's created inside this call (stet doc SERVICE.cores).
    cores.each(config.core_count(port), _ => {
      http.serve(
        host,
        port,
        routes.config(),
        routes.identify,
        backend.error_response,
        store: database.upkeep(),
        router => {
          routes.add(edit router)

          router.public_page("GET /*", page)
          router.health("/healthz", () => true)
        },
        order: compression.Gzipped(),
      )
    })
  }
}
