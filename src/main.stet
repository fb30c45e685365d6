// Starts the server, which embeds the built page. Its settings are HOST, PORT, HOSTS, DATA,
// STET_BEHIND_PROXY, ADMIN_EMAIL, ADMIN_PASSWORD and those in mail_settings.stet.

import cores
import settings
import system
import server/backend
import server/built_page
import server/compression
import server/config
import server/earlier_pages
import server/http
import server/members
import server/private_rows
import server/saved_state
import ./access
import ./desk
import ./due
import ./people
import ./routes
import ./secrecy  // so that its claims are proved
import ./state { database }

// No other code can look inside a saved prediction.
claim never uses private_rows.read_as except [
  access.own_prediction,
  access.revealed_prediction,
  state.State.rules,
]

// Only these two queries work out a due time, so none is saved, or gets into a score or a place.
claim never uses due.Progress.new except [desk.at, desk.to_come]
claim never uses desk.at except [desk.add_routes]
claim never uses desk.to_come except [desk.add_routes]

// Only these can take away someone else's access, and each claims that it spares a runner's crew.
claim never uses members.disable except [people.set_disabled]
claim never uses members.set_role except [people.set_role, people.Invitation.save]
claim never uses members.withdraw_invitation except [people.withdraw]
claim never uses members.remove_account
claim never uses members.end_sessions
claim never uses members.set_password
claim never uses members.set_name

fn main() {
  system.private_file_modes()  // so that this machine's other users can't read what it saves
  host = settings.host("HOST") else "127.0.0.1"
  port = settings.port("PORT") else 8080
  routes.config().validate(host)  // so that a bad setting stops it before it upgrades the data
  var page = built_page.load()
  with saved_state.Store = database.open(state.store_options) {
    // After a deploy, a returning visitor then downloads only what has changed in the scripts.
    earlier_pages.remember(edit page, database.upload_folder().path)
    people.add_first_admin()

    // Up to four cores serve requests. They share what's provided above, and each has its own
    // copy of anything that's created inside this call (stet doc SERVICE.cores).
    cores.each(config.core_count(port), _ => {
      http.serve(
        host,
        port,
        routes.config(),
        routes.identify,
        backend.error_response,
        store: database.upkeep(),
        router => {
          routes.add(edit router)

          router.public_page("GET /*", page)
          router.health("/healthz", () => true)
        },
        order: compression.Gzipped(),
      )
    })
  }
}
