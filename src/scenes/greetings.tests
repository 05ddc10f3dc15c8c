// A connection's first line, and the lines that end a connection.
import tasks
import server/scenarios { close, wait }
import ./scene { expect_last_words, join, resume_on, send, with_server }

with scenarios

test "a robot says hello first, and only once" {
  with_server(() => {
    expect_last_words("early", "ping\n", "error hello-first\n")
    join("1")
    expect send("1", "hello 2\nping\r\n") == "error already-greeted\npong\n"
  })
}

test "a first line gets its own error before hello-first, and either ends the connection" {
  (line, reason) = each(
    ("plan 0,0@5 0,1@5", "time-not-rising"),
    ("book soon 0,0@0", "bad-wait"),
    ("plan 0,0@0", "hello-first"),
    ("", "bad-command"),
  )
  with_server(flags: [], () => expect_last_words("A", "{line}\n", "error {reason}\n"))
}

test "a line that isn't a command ends the connection" {
  with_server(() => {
    expect_last_words("a", "hello 4294967296\n", "error bad-command\n")
    join("1")
    expect_last_words("1", "dance\nping\n", "error bad-command\n")
    join("2")
    expect_last_words("2", "x".repeat(40_000), "bye line-too-long\n")
  })
}

test "an id is free again once its connection has ended" {
  with_server(() => {
    join("1")
    expect_last_words("twin", "hello 1\n", "error id-in-use\n")
    expect send("1", "ping\n") == "pong\n"
    close("1")
    wait(100ms)
    join("1")
  })
}

test "of several robots that ask for an id at once, one gets it" {
  with_server(() => {
    replies = simulate(only: [], () => tasks.map_index(3, i => send("twin-{i}", "hello 1\n")))
    expect replies.count(reply => reply.starts_with("welcome ")) == 1
    expect replies.count(reply => reply == "error id-in-use\n") == 2
  })
}

test "hello doesn't take over a robot, whether or not it has resumed" {
  with_server(() => {
    join("1")
    expect_last_words("B", "hello 1\n", "error id-in-use\n")
    expect send("1", "ping\n") == "pong\n"

    resume_on("C")
    expect_last_words("D", "hello 1\n", "error id-in-use\n")
    expect send("C", "ping\n") == "pong\n"
  })
}

test "resume needs an id, and can only come first" {
  with_server(() => {
    join("1")
    for line in ["resume", "resume x", "resume 4294967296", "resume 1 1"] {
      expect_last_words(line, "{line}\n", "error bad-command\n")
    }

    join("2")
    expect send("2", "resume 1\nresume 2\n") == "error already-greeted\n".repeat(2)
    for id in ["1", "2"] { expect send(id, "ping\n") == "pong\n" }
  })
}
