// chamberlog --http HOST:PORT [--data DIR]
//
// Keeps the humidity readings from conservation chambers, and shows each artwork's history.
import cli
import net
import server/auth
import server/http
import server/saved_state
import server/saved_state_disk
import ./history
import ./state { database }

data Options is cli.Cli {
  http: net.Address,  // where conservators read the history
  data: cli.File?,    // the folder that holds it (data by default)
}

fn serve_history(address: net.Address) {
  http.serve(
    address.host,
    address.port,
    http.Config { max_connections: 256 },
    auth.no_sign_in,
    http.json_errors,
    history.add_routes,
    store: database.upkeep(),
  )
}

// The exit code is 2 for a bad option, 3 if the data is in use, 4 if it's damaged, and 1 for any
// other failure.
fn main() {
  options = cli.read<Options>("chamberlog")
  folder: Path = options.data?.path() else "data"
  with saved_state.Store = saved_state_disk.open_in(database, folder) {
    serve_history(options.http)
  }
}
