// A scene runs the real main on a simulated network and clock. Those here are about the server's
// speed and its shutdown, and scenes/ has a file for each other subject.
import server/scenarios { checkpoint, send_sigterm, wait }
import ./scenes/client {
  ask, holding, input, input_run, pdu, running_chillers, set_heat, set_register,
}

pub fn with_server(scenario: fn()) {
  scenarios.run(main, settings: ["--listen", "127.0.0.1:8090", "--speed", "0"], scenario)
}

test "a shutdown doesn't wait for an idle client" with scenarios {
  with_server(() => {
    set_heat(900)
    since = checkpoint()
    send_sigterm()
    expect since.exit_codes() == [0]
    elapsed_ms = checkpoint().at - since.at
    expect elapsed_ms < 1000
  })
}

test "the plant keeps real time unless it's told otherwise" with scenarios {
  scenarios.run(main, settings: ["--listen", "127.0.0.1:8090"], () => {
    wait(60.5s)
    expect input(18) == 60 and holding(4) == 1 and running_chillers() == 0b0001
  })
}

test "a caller can speed the plant up and pause it" with scenarios {
  with_server(() => {
    expect ask(pdu(6, [4, 3601])) == [0x86, 3]
    wait(5ms)  // This keeps the requests from landing on a beat of the clock.
    began = checkpoint()
    set_register(4, 3600)
    wait(20s - Duration.from_ms(checkpoint().at - began.at))
    set_register(4, 0)
    wait(10s)
    expect input_run(17, 2) == [1, 72_000 - 65_536]
  })
}
