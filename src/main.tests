// These tests run the real main on a simulated network and clock, so a wait takes no time and a
// race can be repeated.
import tasks
import server/scenarios { checkpoint, close, send_sigterm, wait, write_bytes }

with scenarios

fn with_server(scenario: fn(), flags: [Str] = ["--timeout", "60s"]) {
  var settings: List<Str> = ["--listen", "127.0.0.1:8090"]
  settings.extend(flags)
  scenarios.run(main, settings: settings, scenario)
}

// Sends text on the named connection, which stays open, and returns what arrives.
fn send(connection: Str, text: Str) -> Text {
  write_bytes(connection, text, 200ms).bytes().utf8_lossy()
}

fn receive(connection: Str) -> Text { send(connection, "") }

// Connects a robot, on a connection that's named for its id.
fn join(id: Str) { expect send(id, "hello {id}\n").starts_with("welcome ") }

fn expect_last_words(connection: Str, text: Str, last_words: Str) {
  reply = write_bytes(connection, text, 1s)
  expect reply.bytes() == last_words
  expect reply.is_closed()
}

test "a robot says hello first, and only once" {
  with_server(() => {
    expect_last_words("early", "ping\n", "error hello-first\n")
    join("1")
    expect send("1", "hello 2\nping\r\n") == "error already-greeted\npong\n"
  })
}

test "a line that isn't a command ends the connection" {
  with_server(() => {
    expect_last_words("a", "hello 4294967296\n", "error bad-command\n")
    join("1")
    expect_last_words("1", "dance\nping\n", "error bad-command\n")
    join("2")
    expect_last_words("2", "x".repeat(40_000), "bye line-too-long\n")
  })
}

test "an id is free again once its connection has ended" {
  with_server(() => {
    join("1")
    expect_last_words("twin", "hello 1\n", "error id-in-use\n")
    expect send("1", "ping\n") == "pong\n"
    close("1")
    wait(100ms)
    join("1")
  })
}

test "of several robots that ask for an id at once, one gets it" {
  with_server(() => {
    replies = simulate(only: [], () => tasks.map_index(3, i => send("twin-{i}", "hello 1\n")))
    expect replies.count(reply => reply.starts_with("welcome ")) == 1
    expect replies.count(reply => reply == "error id-in-use\n") == 2
  })
}

test "a robot stays connected for as long as it pings" {
  with_server(flags: ["--timeout", "3s"], () => {
    join("1")
    for _ in 0..3 {
      wait(2s)
      expect send("1", "ping\n") == "pong\n"
    }

    wait(3s)
    expect_last_words("1", "", "bye silent\n")
  })
}

test "a shutdown doesn't wait for an idle robot" {
  with_server(() => {
    join("1")
    since = checkpoint()
    send_sigterm()
    expect since.exit_codes() == [0]
    elapsed_ms = checkpoint().at - since.at
    expect elapsed_ms < 1000
    expect receive("1") == "bye shutting-down\n"
  })
}

test "a plan is accepted, or refused with the reason" {
  with_server(() => {
    join("1")
    expect send("1", "plan 0,0@0 0,1@1000\n") == "ok\n"
    expect send("1", "plan 65535,65535@9999999999999\n") == "ok\n"
    expect send("1", "plan\n") == "error no-steps\n"
    expect send("1", "plan 0,0@5 0,1@5\n") == "error time-not-rising\n"
    expect send("1", "plan 0,0@0 1,1@1000\n") == "error cells-not-adjacent\n"
    expect send("1", "plan{" 0,0@0".repeat(1001)}\n") == "error too-many-steps\n"
    for step in ["0,0", "0@0", "0,0,0@0", "-1,0@0", "0,65536@0", "0,0@10000000000000", "0,0@"] {
      expect send("1", "plan {step}\n") == "error bad-step\n"
    }
  })
}
