// Helpers for tests that run the real programs on a simulated network, disk and clock.
import server/scenarios { CommandResult, HostProcess, becomes_true, connect_to, host, write_bytes }
import ./boat/main as boat
import ./main
import ./official/main as official_tool

const tokens: Map<Text, Text> = Map.of_pairs([
  ("ann", "ann-0123456789abcdef"),
  ("bo", "bo-00112233445566778899"),
  ("cy", "cy-99887766554433221100"),
  ("dee", "dee-fedcba9876543210"),
])

pub fn token_of(official: Str) -> Text { tokens[official] }

pub fn with_server(scene: fn()) { with_server_on([], scene) }

// The server's disk starts with these files.
pub fn with_server_on(files: [(Str, [u8])], scene: fn()) {
  officials = tokens.map((name, token) => "{name}:{token}").join(",")
  scenarios.run(
    main.main,
    settings: ["OFFICIALS={officials}", "--listen", "0.0.0.0:8090", "--desk", "7001"],
    files: files,
    other_programs: name => if name == "boat" { boat.main() } else { official_tool.main() },
    scene,
  )
}

// Sends text on the named connection, which stays open, and returns what arrives in reply.
pub fn send(connection: Str, text: Str, patience: Duration = 1s) -> Text {
  write_bytes(connection, text, patience).bytes().utf8_lossy()
}

// The connection is named after the official, unless it's given another name.
pub fn sign_in(official: Str, connection: Str? = none) {
  name = connection else official
  connect_to(name, 7001)
  expect send(name, "TOKEN {token_of(official)}\n") == "OK\n"
}

// Waits for the next whole second, so that a command that's sent at once is dated with the result.
pub fn next_second() -> Text {
  scenarios.wait(Duration.from_ms(1_000 - Clock.now().ms() % 1_000))
  "{"{Clock.now()}".cut('.').0}Z"
}

pub fn enter(command: Str, connection: Str = "ann") -> Text {
  send(connection, "{command}\n", 10s).trim_end()
}

// Signs ann in, and has her enter three notices, which leave drayton closed and samish open.
pub fn set_up_areas() {
  sign_in("ann")
  expect enter("ADD samish") == "OK 1"
  expect enter("ADD drayton sewage spill") == "OK 2"
  expect enter("REOPEN samish") == "OK 3"
}

// Has ann add and reopen spit, bay and cove, which takes six notices.
pub fn set_up_open_areas() {
  sign_in("ann")
  for i, area in ["spit", "bay", "cove"] {
    expect enter("ADD {area}") == "OK {2 * i + 1}" and enter("REOPEN {area}") == "OK {2 * i + 2}"
  }
}

// Connects to the feed if need be, and returns what this boat has been sent since it last listened.
pub fn receive(boat: Str) -> Text { send(boat, "") }

pub fn without_heartbeats(feed: Str) -> List<Text> {
  feed.lines().filter(line => not line.starts_with("HEARTBEAT")).map(line => "{line}")
}

pub fn news_for(boat: Str) -> List<Text> { without_heartbeats(receive(boat)) }

// Starts the real client on a machine of its own, to show these areas, or else all of them.
pub fn launch_boat(machine: Str, areas: Str = "") -> HostProcess {
  host(machine).start_command("--server server:8090 {areas}", program: "boat")
}

// Returns each thing that the boat has shown for the area, in order.
pub fn signs(boat: HostProcess, area: Str = "samish") -> List<Text> {
  output = boat.stdout()
  var words = output.lines().filter(line => line.contains(area)).map(line => "{line.cut(' ').0}")
  words.dedup()
  words
}

pub fn shows(boat: HostProcess, sign: Str, area: Str = "samish") -> Bool {
  signs(boat, area).last() == some("{sign}")
}

// The scene starts after `set_up_areas`, with a boat that shows samish as open.
pub fn with_boat(scene: fn(HostProcess)) {
  with_server(() => {
    set_up_areas()
    boat = launch_boat("boat", "samish")
    expect becomes_true(1s, () => shows(boat, "OPEN"))
    scene(boat)
  })
}

// Runs the official's tool.
pub fn official(arguments: Str, given_token: Str = token_of("ann")) -> CommandResult {
  scenarios.run_command("TOKEN={given_token} --desk 7001 {arguments}", program: "official")
}
