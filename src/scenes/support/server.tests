// Runs the real main on a simulated network, disk and clock, and reaches into its photos folder.
import io
import server/scenarios { kill, main_host, power_loss, read_file, send_sigterm, start }
import /src/main

pub fn with_server(scenario: fn()) {
  scenarios.run(
    main.main,
    settings: [
      "--listen",
      "127.0.0.1:8090",
      "--photos",
      "photos",
      "SITE_TOKENS=seaview:seaview-0123456789abcdef,alpine:alpine-0123456789abcdef",
      "STAFF_TOKENS=sam:staff-0123456789abcdef",
    ],
    scenario,
  )
}

pub type Stop = shutdown | kill | power_loss

pub fn restart_after(stop: Stop) {
  match stop {
    :shutdown => send_sigterm()
    :kill => kill()
    :power_loss => power_loss()
  }

  start([])
}

pub const waiting_path = "photos/incoming/seaview/pool.jpg"
pub const finished_path = "photos/finished/seaview/pool.jpg"

pub fn published() -> Text? { read_file(finished_path) }

pub fn is_on_disk(path: Path) -> Bool { main_host().run_function(() => io.exists(path)) }

pub fn put_file(path: Path, contents: Str) {
  main_host().run_function(() => io.save(path, contents))
}

pub fn move_away(from: Path, to: Path) { main_host().run_function(() => io.rename(from, to)) }

pub fn clear_away(path: Path) { main_host().run_function(() => io.remove_tree(path)) }
