// The tests in this folder are scenes, which run the real main on a simulated network, disk and
// clock. Each of the other files has one subject, and this one has what they share.
import tasks
import server/scenarios { write_bytes }
import /src/main

pub fn with_server(scenario: fn()) {
  scenarios.run(main.main, settings: ["--port", "8090"], scenario)
}

// Sends a request on the named connection, which stays open. Returns the reply, which is empty if
// there wasn't one.
pub fn send(connection: Str, request: Str) -> Text {
  write_bytes(connection, "{request}\n", 10s).bytes().utf8_lossy().trim_end()
}

pub fn send_all(connection: Str, requests: [Str]) {
  for request in requests { expect send(connection, request).starts_with("OK") }
}

pub fn view(connection: Str) -> List<Text> {
  ["AXES", "SHOW spark", "SHOW knock"].map(request => send(connection, request))
}

// A test can add these parts to the setup. The first two each make an axis named coarse.
pub const fuel_table = "AXIS coarse speed 1000 5000\nTABLE fuel coarse map 10 20 30 40"
pub const coarse_axis = "AXIS coarse speed 1000 4000"
pub const spark_range = "RANGE spark 0 400"
pub const spark_limit = "LIMIT spark knock 10"

// Commits revision 1, which has spark and knock on the axes rpm and map, and the given parts.
pub fn set_up(parts: [Str]) {
  send_all("owner", [
    "BEGIN",
    "AXIS rpm speed 1000 2000 4000",
    "AXIS map load 200 600",
    "TABLE spark rpm map 100 200 300 50 120 260",
    "TABLE knock rpm map 320",
  ])
  for requests in parts { send_all("owner", requests.lines()) }
  expect send("owner", "COMMIT") == "OK 1"
}

// Also opens a session for ann.
pub fn set_up_and_begin(parts: [Str]) {
  set_up(parts)
  expect send("ann", "BEGIN") == "OK 1"
}

// The test runs once with ann first, and once with bo first.
pub fn either_order() -> (Text, Text) { each(("ann", "bo"), ("bo", "ann")) }

// Commits ann's and bo's sessions one after the other, and returns the replies in that order.
pub fn commit_in_either_order() -> List<Text> {
  (first, second) = either_order()
  [send(first, "COMMIT"), send(second, "COMMIT")]
}

// Races ann's commit with bo's, and returns the replies sorted.
pub fn commit_at_once() -> List<Text> {
  simulate(only: [], () => tasks.map_index(2, i => send(["ann", "bo"][i], "COMMIT"))).sorted()
}

// Each of these leaves rpm with the points that it began with.
pub const round_trips: List<Text> = [
  "MOVE rpm 2000 2500\nMOVE rpm 2500 2000",
  "REMOVE rpm 2000\nRESPACE rpm 1000 2000 4000",
  "REGRID spark coarse map\nREGRID knock coarse map\nDROP AXIS rpm\nAXIS rpm speed 1000 2000 4000",
]
