// What robots are sent when the broker is stopped, and how long that takes.
import tasks
import server/scenarios { checkpoint, send_sigterm, wait }
import ./scene { Holdup, held_up_link, join, open_socket, read_until_closed, receive, with_server }

with scenarios

test "a shutdown doesn't wait for an idle robot" {
  with_server(() => {
    join("1")
    since = checkpoint()
    send_sigterm()
    expect since.exit_codes() == [0]
    elapsed_ms = checkpoint().at - since.at
    expect elapsed_ms < 1000
    expect receive("1") == "bye shutting-down\n"
  })
}

test "a shutdown doesn't wait for a robot that's resuming" {
  holdup = each(Holdup.all)
  with_server(() => {
    old_link = held_up_link(holdup)
    robot = open_socket()
    robot.add("resume 1\n")
    wait(20ms)
    since = checkpoint()
    send_sigterm()
    expect read_until_closed(robot).ends_with("\nbye shutting-down\n")
    expect checkpoint().at - since.at < 500
    Net.close(old_link)
    expect since.exit_codes() == [0]
  })
}

test "a shutdown lets a robot finish reading its notices" {
  with_server(() => {
    robot = held_up_link(:stopped_reading)
    (last_words, _) = tasks.all(
      () => {
        _ = tasks.sleep(1s)
        read_until_closed(robot).utf8_lossy().lines().last_items(1).join("")
      },
      () => send_sigterm(),
    )
    expect last_words == "bye shutting-down"
  })
}
