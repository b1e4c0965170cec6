// Helpers for tests that run the real programs on a simulated network, disk and clock.
import server/scenarios { connect_to, write_bytes }
import ./boat/main as boat
import ./main
import ./official/main as official_tool

pub const token = "ann-0123456789abcdef"
pub const second_token = "dee-fedcba9876543210"
const bos_token = "bo-00112233445566778899"

pub fn with_server(scene: fn()) { with_server_on([], scene) }

// The server's disk starts with these files.
pub fn with_server_on(files: [(Str, [u8])], scene: fn()) {
  scenarios.run(
    main.main,
    settings: [
      "OFFICIALS=ann:{token},dee:{second_token},bo:{bos_token}",
      "--listen",
      "0.0.0.0:8090",
      "--desk",
      "7001",
    ],
    files: files,
    other_programs: name => if name == "boat" { boat.main() } else { official_tool.main() },
    scene,
  )
}

// Sends text on the named connection, which stays open, and returns what arrives in reply.
pub fn send(connection: Str, text: Str, patience: Duration = 1s) -> Text {
  write_bytes(connection, text, patience).bytes().utf8_lossy()
}

pub fn sign_in(official: Str) {
  connect_to(official, 7001)
  expect send(official, "TOKEN {token}\n") == "OK\n"
}

pub fn sign_in_as_bo() {
  connect_to("bo", 7001)
  expect send("bo", "TOKEN {bos_token}\n") == "OK\n"
}

// Waits for the next whole second, so that a command that's sent at once is dated with the result.
pub fn next_second() -> Text {
  scenarios.wait(Duration.from_ms(1_000 - Clock.now().ms() % 1_000))
  "{"{Clock.now()}".cut('.').0}Z"
}

pub fn enter(command: Str, official: Str = "ann") -> Text {
  send(official, "{command}\n", 10s).trim_end()
}

// Signs ann in, and has her enter three notices, which leave drayton closed and samish open.
pub fn set_up_areas() {
  sign_in("ann")
  expect enter("ADD samish") == "OK 1"
  expect enter("ADD drayton sewage spill") == "OK 2"
  expect enter("REOPEN samish") == "OK 3"
}

// Has ann add and reopen spit, bay and cove, which takes six notices.
pub fn set_up_open_areas() {
  sign_in("ann")
  for i, area in ["spit", "bay", "cove"] {
    expect enter("ADD {area}") == "OK {2 * i + 1}" and enter("REOPEN {area}") == "OK {2 * i + 2}"
  }
}

// Returns the lines that a boat has been sent since the last call, apart from heartbeats.
pub fn news_for(boat: Str) -> List<Text> {
  send(boat, "").lines().filter(line => not line.starts_with("HEARTBEAT")).map(line => "{line}")
}
