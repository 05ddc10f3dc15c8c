// What robots are sent when the broker is stopped, and how long that takes.
import tasks
import server/scenarios { checkpoint, send_sigterm, wait }
import ./scene {
  Holdup, expect_last_words, held_up_link, join, open_socket, read_until_closed, receive, send,
  with_server,
}

with scenarios

test "a shutdown doesn't wait for an idle robot" {
  with_server(() => {
    join("1")
    since = checkpoint()
    send_sigterm()
    expect since.exit_codes() == [0]
    elapsed_ms = checkpoint().at - since.at
    expect elapsed_ms < 1000
    expect receive("1") == "bye shutting-down\n"
  })
}

test "a shutdown doesn't wait for a robot that's resuming" {
  holdup = each(Holdup.all)
  with_server(() => {
    old_link = held_up_link(holdup)
    robot = open_socket()
    robot.add("resume 1\n")
    wait(20ms)
    since = checkpoint()
    send_sigterm()
    expect read_until_closed(robot).ends_with("\nbye shutting-down\n")
    expect checkpoint().at - since.at < 500
    Net.close(old_link)
    expect since.exit_codes() == [0]
  })
}

test "a shutdown lets a robot finish reading its notices" {
  with_server(() => {
    robot = held_up_link(:stopped_reading)
    (last_words, _) = tasks.all(
      () => {
        _ = tasks.sleep(1s)
        read_until_closed(robot).utf8_lossy().lines().last_items(1).join("")
      },
      () => send_sigterm(),
    )
    expect last_words == "bye shutting-down"
  })
}

test "a shutdown announces no obstacle" {
  with_server(flags: [], () => {
    for id in ["1", "2"] { join(id) }

    expect send("1", "plan 4,0@0\n") == "ok\n"
    expect send("2", "plan 4,0@0\n") == "conflict 1 shared 4,0@0..\nok\n"
    expect receive("1") == "conflict 2 shared 4,0@0..\n"
    since = checkpoint()
    send_sigterm()
    for id in ["1", "2"] { expect_last_words(id, "", "bye shutting-down\n") }

    expect since.exit_codes() == [0]
  })
}
