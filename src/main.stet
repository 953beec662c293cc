// A service that screens batches of debits against each account's rolling seven-day limit.
// NOTES.md lists the rules that must always hold, and README.md says what checks each of them.

import cores
import settings
import system
import server/attachments
import server/auth
import server/config
import server/http
import server/saved_state
import ./account_routes
import ./batch_routes
import ./state { database }

const store_options = saved_state.Options {
  // The desk keeps every batch, and owns all of the files, so a quota would only stop its work.
  files: attachments.Options {
    max_bytes_per_owner: system.no_limit,
    max_files_per_owner: 10_000_000,
  },
  // A batch is one change, which rewrites each of its accounts.
  max_change_bytes: 256 << 20,
}

fn add_routes(edit router: http.Router<Text>) {
  // This also covers a module of routes that's added later.
  claim before http.Router.adds(_, route, _) {
    route.entry is :credential or (route.text == "GET /healthz" and not route.writes)
  }

  account_routes.add_routes(edit router)
  batch_routes.add_routes(edit router)
  router.health("/healthz", () => true)
}

fn main() {
  system.private_file_modes()  // so that this machine's other users can't read what it saves
  host = settings.host("HOST") else "127.0.0.1"
  port = settings.port("PORT") else 8080
  operators = config.tokens_from_env("OPERATOR_TOKENS")
  http_config = http.Config { max_body: 65_536 }

  // Check the settings first, since opening the data may upgrade it, and that can't be undone.
  http_config.validate(host)
  with saved_state.Store = database.open(store_options) {
    cores.each(config.core_count(port), _ => {
      http.serve(
        host,
        port,
        http_config,
        request => auth.by_token(request.bearer(), operators),
        http.coded_errors,
        add_routes,
        store: database.upkeep(),
      )
    })
  }
}
