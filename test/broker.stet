// Starts and stops the built broker for a script. PROGRAM is its path, and PORT is a free port.
import exec
import net
import settings

pub unique type Broker { pub readonly port: net.Port, process: exec.Child }

pub fn with_broker<E>(memory: Setting, timeout: Duration, run: fn(Broker) fails E) {
  broker = start(memory, timeout)
  run(broker)
  if broker.stop() is :exited(code) and code != 0 { panic("the broker crashed") }
}

// Sends SIGTERM, and kills the broker if it hasn't ended within 4 s.
pub fn Broker.stop(self) -> exec.StopResult { exec.stop(@process, :term, 4s) }

fn start(memory: Setting, timeout: Duration) -> Broker {
  program = Env.get("PROGRAM") else panic("PROGRAM isn't set")
  port = settings.port("PORT") else panic("PORT isn't set")
  command =
    exec.any_program(program, ["--listen", "127.0.0.1:{port}", "--timeout", "{timeout.ms()}ms"])
  limit = exec.EnvVar { name: "STET_MEMORY", value: memory }
  setup = exec.Start { output: :pipe, error: :inherit, settings: [limit] }
  :started(process) = exec.start(command, setup) else panic("the broker didn't start")
  if Exec.stream(process, :output)?.next() is none { panic("the broker didn't start") }
  Broker { port, process }
}
