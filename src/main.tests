// Scenes of the broker's options. Those of the protocol are in scenes/, with a file for each
// subject.
import server/scenarios { wait }
import ./scenes/scene { expect_last_words, join, send, with_server }

with scenarios

test "the timeout is 10 seconds unless it's set" {
  with_server(flags: [], () => {
    join("1")
    wait(9500ms)
    expect send("1", "ping\n") == "pong\n"
    wait(10s)
    expect_last_words("1", "", "bye silent\n")
  })
}

test "the gap is 2 seconds unless it's set, and can be from 0 to an hour" {
  cases: List<(List<Str>, Int)> = [([], 2000), (["--gap", "0s"], 0), (["--gap", "1h"], 3_600_000)]
  (flags, gap) = each(cases)
  with_server(flags: flags, () => {
    for id in ["1", "2"] { join(id) }

    expect send("1", "plan 0,0@0 1,0@1000\n") == "ok\n"
    expect send("2", "plan 0,1@0 0,0@{1000 + gap}\n")
      == "conflict 1 following 0,0@0..1000 1,0@1000..\nok\n"
    expect send("2", "plan 0,1@0 0,0@{1001 + gap}\n") == "clear 1\nok\n"
  })
}
