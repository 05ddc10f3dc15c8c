// Scenes of the broker's options. Those of the protocol are in scenes/, with a file for each
// subject.
import server/scenarios { run_command, wait }
import ./scenes/scene { expect_last_words, join, send, with_server }

with scenarios

test "the timeout is 10 seconds unless it's set" {
  with_server(flags: [], () => {
    join("1")
    wait(9500ms)
    expect send("1", "ping\n") == "pong\n"
    wait(10s)
    expect_last_words("1", "", "bye silent\n")
  })
}

test "the gap is 2 seconds unless it's set, and can be from 0 to an hour" {
  cases: List<(List<Str>, Int)> = [([], 2000), (["--gap", "0s"], 0), (["--gap", "1h"], 3_600_000)]
  (flags, gap) = each(cases)
  with_server(flags: flags, () => {
    for id in ["1", "2"] { join(id) }

    expect send("1", "plan 0,0@0 1,0@1000\n") == "ok\n"
    expect send("2", "plan 0,1@0 0,0@{1000 + gap}\n")
      == "conflict 1 following 0,0@0..1000 1,0@1000..\nok\n"
    expect send("2", "plan 0,1@0 0,0@{1001 + gap}\n") == "clear 1\nok\n"
  })
}

test "a missing or bad option is named, and the exit code is 2" {
  (arguments, option) = each(
    ("", "--listen"),
    ("--listen 127.0.0.1:8090 --gap 2h", "--gap"),
    ("--listen 127.0.0.1:8090 --timeout 0s", "--timeout"),
  )
  scenarios.run(main, autostart: false, () => {
    broker = run_command(arguments)
    expect broker.exit_code == 2 and broker.stderr.contains(option) and broker.stdout == ""
  })
}

test "the exit code is 1 if another broker has the port" {
  with_server(flags: [], () => {
    second = run_command("--listen 127.0.0.1:8090")
    expect second.exit_code == 1 and second.stdout == ""
  })
}
