// A scene runs the real main on a simulated network, disk and clock. This file starts the broker
// for them, and tests its settings. The other scenes are in scenes/, by subject.
import server/scenarios { main_host, run_command, start }
import ./scenes/clients { expect_ok, sign_in_office }

with scenarios

const tokens: List<Text> = [
  "OFFICE_TOKENS=meera:secret-token-of-office",
  "FEED_TOKENS=metals:secret-token-of-metals,forex:secret-token-of-forex",
  "COUNTER_TOKENS=shops:secret-token-of-counter,kiosks:secret-token-of-kiosk",
]

// Starts the server, and signs in the connection "office".
pub fn with_server(scenario: fn()) {
  scenarios.run(
    main,
    settings: ["--listen", "127.0.0.1:8090", tokens[0], tokens[1], tokens[2]],
    () => {
      sign_in_office("office")
      scenario()
    },
  )
}

// Starts a broker that allows this many connections, with nobody signed in.
pub fn with_room_for(connections: Int, scenario: fn()) {
  scenarios.run(
    () => {
      run(listener.Options { ..talk.options, max_connections: connections }) catch _ { return 1 }
      0
    },
    settings: ["--listen", "127.0.0.1:8090", tokens[0], tokens[1], tokens[2]],
    scenario,
  )
}

// ## Tokens that the broker starts with

// Returns what the broker says as it refuses to start.
fn complaint_about(variables: [Text]) -> Text {
  ended = run_command("{variables.join(" ")} --listen 127.0.0.1:8090 --data fresh")
  expect ended.exit_code == 2 and ended.stdout == ""
  expect not ended.stderr.contains("secret-token")
  ended.stderr
}

test "the broker doesn't start if a set of tokens is missing or empty" {
  scenarios.run(main, autostart: false, () => {
    role = each(0..3)
    (variable, _) = tokens[role].cut('=')
    var variables = copy tokens
    variables[role] = each("", "{variable}=")
    expect complaint_about(variables).contains(variable)
  })
}

test "the broker doesn't start if two roles share a token, even under different names" {
  scenarios.run(main, autostart: false, () => {
    role = each(0..3)
    var variables = copy tokens
    variables[role].add(",one:secret-token-in-common")
    variables[(role + 1) % 3].add(",other:secret-token-in-common")
    expect complaint_about(variables).contains("can't share a token")
  })
}

fn has_folder(path: Str) -> Bool { main_host().edit_disk(disk => disk.folders.has(path)) }

test "the broker doesn't start with a token of 15 bytes, and does with one of 16" {
  scenarios.run(main, autostart: false, () => {
    feeds = "FEED_TOKENS=metals:metals-demo-token,forex:forex-demo-toke"
    complaint = complaint_about([tokens[0], feeds, tokens[2]])
    expect complaint.contains("error: FEED_TOKENS") and not complaint.contains("demo-toke")
    expect not has_folder("fresh")

    start(["--listen", "127.0.0.1:8090", "--data", "fresh", tokens[0], "{feeds}n", tokens[2]])
    expect_ok("forex", ["HELLO feed forex-demo-token"])
    expect has_folder("fresh")
  })
}

test "a short token is refused for any role, wherever it's listed and however it's written" {
  scenarios.run(main, autostart: false, () => {
    role = each(0..3)
    (variable, _) = tokens[role].cut('=')
    value = each(
      "a-name-of-over-sixteen-bytes:7391",
      "one:7391,other:secret-token-of-other",
      `{"secret-token-of-other":"other","7391":"a-name-of-over-sixteen-bytes"}`,
      `{"\u0037\u0033\u0039\u0031":"one"}`,
    )
    var variables = copy tokens
    variables[role] = "{variable}='{value}'"
    complaint = complaint_about(variables)
    expect complaint.contains("{variable}: each token has to be at least 16 bytes")
    expect not complaint.contains("7391")
  })
}

test "a token is measured in bytes, and any colons or commas in it count" {
  (value, token) = each(
    ("meera:éééééééé", "éééééééé"),
    ("meera:0123:5678:abcdef", "0123:5678:abcdef"),
    (`{"0123,5678:abcdef":"meera"}`, "0123,5678:abcdef"),
  )
  scenarios.run(main, autostart: false, () => {
    start(["--listen", "127.0.0.1:8090", "OFFICE_TOKENS={value}", tokens[1], tokens[2]])
    expect_ok("office", ["HELLO office {token}"])
  })
}
