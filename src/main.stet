// chamberlog --syslog HOST:PORT --http HOST:PORT [--data DIR]
//
// Collects the humidity readings that conservation chambers send as syslog messages,
// and shows each artwork's history.
import cli
import net
import tasks
import server/auth
import server/http
import server/listener
import server/saved_state
import server/saved_state_disk
import ./by_hand
import ./collector
import ./history
import ./report_route
import ./saving
import ./state { database }

// Nothing is stored but the batches that the collector's claims are about, and forms' readings.
claim never uses state.State.record except [state.State.record_all]
claim never uses state.State.record_all except [saving.try_to_save]
claim never uses saved_state.Database.change except [saving.try_to_save]
claim never uses saved_state.Database.write
claim never uses saving.try_to_save except [saving.try_once, saving.try_in_own_task]
claim never uses saving.try_once except [by_hand.file]
claim never uses saving.try_in_own_task except [saving.keep_trying]
claim never uses saving.keep_trying except [collector.Sender.save]

// A route answers 201 only after a save has succeeded, and gives a 4xx only if it hasn't tried one.
claim before http.route_answers(_, _, answer) inside http.run_route {
  match answer {
    :passed(reply) => if reply.status == 201 {
      saving.try_to_save returned _
    } else {
      saving.try_to_save never called
    }
    :refused(e) => e.status >= 500 or saving.try_to_save never called
  }
}

data Options is cli.Cli {
  syslog: net.Address,  // where sensors connect
  http: net.Address,    // where conservators read the history and enter readings
  data: cli.File?,      // the folder that holds it (data by default)
}

fn serve_sensors(address: net.Address) {
  has_listened = listener.serve(
    address.host,
    address.port,
    collector.options,
    port => Console.line("syslog on {address.line_with_port(port)}"),
    connection => collector.handle_connection(edit connection),
    collector.on_end,
  )
  if not has_listened { tasks.quit(1) }
}

fn add_routes(edit router: http.Router<()>) {
  history.add_routes(edit router)
  report_route.add_route(edit router)
  by_hand.add_route(edit router)
}

fn serve_history(address: net.Address) {
  http.serve(
    address.host,
    address.port,
    http.Config { max_connections: 256 },
    auth.no_sign_in,
    http.json_errors,
    add_routes,
    store: database.upkeep(),
  )
}

// The exit code is 2 for a bad option, 3 if the data is in use, 4 if it's damaged, and 1 for any
// other failure.
fn main() {
  options = cli.read<Options>("chamberlog")
  folder: Path = options.data?.path() else "data"
  with saved_state.Store = saved_state_disk.open_in(database, folder) {
    _ = tasks.all(() => serve_sensors(options.syslog), () => serve_history(options.http))
  }
}
