// A registry of robot cells' safety zones. Any number of copies can share the database.
import cores
import net
import settings
import system
import server/config
import server/db { Db }
import server/http
import server/session
import server/session_sql
import ./access
import ./accounts
import ./admin_ranks
import ./cells
import ./controller_keys
import ./controllers
import ./database
import ./engineers
import ./history
import ./invitations
import ./proposals
import ./refusals
import ./registry
import ./reverts
import ./site_floor

// Only these functions write to the database, apart from the library's.
claim never uses Db.write except [
  registry.add_cell,
  registry.revise,
  registry.commission,
  registry.propose,
  registry.reject,
  registry.approve,
  invitations.end_if_admin,
  admin_ranks.break_ties,
  site_floor.settle,
]

// Whichever route saves a layout, it's checked against the floor that its own transaction read.
claim before registry.revise(_, _, _, _, floor) inside db.change { site_floor.mm returned floor }
claim before registry.propose(_, _, _, _, floor) inside db.change { site_floor.mm returned floor }
claim before registry.approve(_, _, _, _, floor) inside db.change { site_floor.mm returned floor }

fn add_routes(edit router: http.Router<Text>) {
  accounts.add_routes(edit router)
  engineers.add_routes(edit router)
  cells.add_routes(edit router)
  history.add_routes(edit router)
  reverts.add_routes(edit router)
  proposals.add_routes(edit router)
  controller_keys.add_routes(edit router)
  controllers.add_routes(edit router)
  router.health("/healthz", () => true)
}

// Keeps the port for `http.serve`, and has clients wait until then. `config.reserve_port` does that
// too, but checks nothing for port 0 or if STET_TAKE_OVER is set.
fn hold_port(host: net.Host, port: net.Port) {
  claim if succeeds { Net.listen_as(host, port, _) returned :ok(_) }

  // Port 0 stands for any free port, so there's none to keep, and this only tries the host.
  mode: net.ListenMode = if port == 0 { :for_requests } else { :keeps_port }
  if Net.listen_as(host, port, mode) is :failed(reason) { fail reason.error(host, port) }
}

fn main() {
  // The floor is only touched by a start that holds its port, and whose settings were accepted. It
  // serves there, and not before the floor is settled.
  claim before site_floor.settle(_) {
    hold_port returned _
      and http.Config.validate returned _
      and config.core_count returned _
      and engineers.add_admin_from_settings returned _
  }

  claim before http.serve(served_host, served_port) {
    hold_port(served_host, served_port) returned _ and site_floor.settle returned _
  }

  system.private_file_modes()
  host = settings.host("HOST") else "127.0.0.1"
  port = settings.port("PORT") else 8080
  wanted_floor = site_floor.from_settings()
  http_config = http.Config { max_body: 65_536, staff_role: access.admin_role }

  // Check the settings first, since a migration can't be undone.
  http_config.validate(host)
  core_count = config.core_count(port)

  var opened = db.open_from_settings(db.all_serializable())
  opened.migrate<database.Migrations>()
  hold_port(host, port)
  with Db = opened {
    engineers.add_admin_from_settings()
    site_floor.settle(wanted_floor)
  }

  session.bearer_only()

  cores.each(core_count, _ => {
    with Db = opened, session.Sessions = session_sql.in_db() {
      http.serve(host, port, http_config, access.sign_in, refusals.respond, add_routes)
    }
  })
}
