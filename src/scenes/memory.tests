// Losses while the broker is short of memory.
import runtime
import sim
import server/scenarios { close, wait }
import ./scene { drop_connection, join, receive, resume_word, send, with_server }

with scenarios

type Mishap = closes | falls_silent | sends_nonsense | resumes_and_closes | closes_and_greets
type Probe = hello | resume | booking | waiting

const neighbors: List<Text> = ["2", "3", "4", "5", "6"]

// Meanwhile, a change that adds to the broker's state panics.
fn while_short_of_memory(scenario: fn()) {
  sim.allow_panics(1000)
  runtime.simulate_memory_shortage(true)
  scenario()
  runtime.simulate_memory_shortage(false)
}

// Parks robot 1 and its neighbors in 4,0. They have read their notices.
fn park_together() {
  for id in ["1"] + neighbors {
    join(id)
    _ = send(id, "plan 4,0@0\n")
  }

  for id in ["1"] + neighbors { _ = receive(id) }
}

test "a robot that disconnects while memory is short becomes an obstacle, and can come back" {
  with_server(() => {
    park_together()
    while_short_of_memory(() => drop_connection("1"))
    wait(1s)
    for id in neighbors { expect receive(id) == "obstacle 1 4,0@0..\n" }

    expect send("1", "hello 1\n").contains("welcome ")
  })
}

test "however a robot goes while memory is short, whoever asks next finds that it's lost" {
  (mishap, probe) = (each(Mishap.all), each(Probe.all))
  with_server(flags: ["--timeout", "8s"], () => {
    park_together()
    expect send("1", "plan 5,0@0 4,0@9000000000000\n") == "ok\n"
    join("7")
    while_short_of_memory(() => {
      match mishap {
        :closes => close("1")
        :falls_silent => {}
        :sends_nonsense => _ = send("1", "dance\n")
        :resumes_and_closes | :closes_and_greets => {
          if mishap is :closes_and_greets { drop_connection("1") }
          _ = send("B", "resume 1\n")
          close("B")
        }
      }

      for _ in 0..6 {
        for id in neighbors + ["7"] { expect send(id, "ping\n").ends_with("pong\n") }

        wait(1s)
      }
    })

    match probe {
      :hello => expect send("C", "hello 1\n").contains("welcome ")
      :resume => expect resume_word("C") == "lost"
      :booking => expect send("7", "book 0 5,1@0 5,0@9000000090000\n") is "blocked 5,0\n"
        | "error out-of-memory\n"
      :waiting => {}
    }

    wait(500ms)
    for id in neighbors {
      expect receive(id) == "obstacle 1 5,0@0.. 4,0@9000000000000..\n"
    }

    expect send("7", "book 0 5,1@0 5,0@9000000090000\n") == "blocked 5,0\n"
  })
}
