// Tries the built server on real sockets and a real clock. It's run with the program's path in
// PROGRAM and a free port in PORT.
import exec
import net
import settings
import tasks
import unix

fn frame(pdu: [u8]) -> List<u8> { concat([[0, 1, 0, 0, 0, u8(pdu.size + 1), 1], pdu]) }

fn request(function: u8, address: u16, value: u16) -> List<u8> {
  var pdu: List<u8> = [function]
  pdu.put_be16(address)
  pdu.put_be16(value)
  pdu
}

// Returns the PDU of the one reply that's due.
fn receive(client: net.Conn) -> List<u8> {
  var bytes = List<u8>()
  while bytes.size < 7 or bytes.size < 6 + Int(bytes[5]) {
    bytes.extend(client.next() else panic("the server hung up"))
  }

  copy bytes[7..]
}

fn ask(client: net.Conn, pdu: [u8]) -> List<u8> {
  client.add(frame(pdu))
  receive(client)
}

fn elapsed(client: net.Conn) -> u32 { ask(client, request(4, 17, 2)).be32(2) else panic("no time") }

fn check_many_clients(port: net.Port) {
  advance_an_hour = request(6, 3, 3600)
  clients = List.filled_by(100, _ => net.connect("127.0.0.1", port))
  for client in clients { client.add(frame(advance_an_hour)) }
  for client in clients {
    if receive(client) != advance_an_hour { panic("the write wasn't echoed") }
  }

  if elapsed(clients[0]) != 100 * 3600 { panic("an hour was lost") }
}

// The largest requests that Modbus allows are well formed, but reach past the map.
fn check_largest_requests(client: net.Conn) {
  values = concat([[246], List.filled(246, u8(0))])
  largest = [
    request(1, 0, 2000),
    request(2, 0, 2000),
    request(3, 0, 125),
    request(4, 0, 125),
    request(15, 0, 1968) + values,
    request(16, 0, 123) + values,
  ]

  for pdu in largest {
    if ask(client, pdu) != [pdu[0] | 0x80, 2] { panic("that should be an illegal address") }
  }
}

fn check_top_speed(client: net.Conn) {
  before = elapsed(client)
  _ = ask(client, request(6, 4, 3600))
  for _ in 0..200 {
    if elapsed(client) >= before + 3600 { return }
    _ = tasks.sleep(100ms)
  }

  panic("the clock didn't run")
}

// The server has to be listening at `address` already.
fn check_failed_starts(program: Str, address: Str) {
  if exit_code(program, ["--listen", address, "--speed", "3601"]) != 2 {
    panic("a bad speed should exit with 2")
  }

  if exit_code(program, []) != 2 { panic("no address should exit with 2") }
  if exit_code(program, ["--listen", address]) != 1 {
    panic("an address in use should exit with 1")
  }
}

fn exit_code(program: Str, arguments: [Text]) -> Int {
  exec.run(exec.any_program(program, arguments), timeout: 60s).code()
}

fn main() {
  program = Env.get("PROGRAM") else panic("PROGRAM isn't set")
  port = settings.port("PORT") else panic("PORT isn't set")
  address = "127.0.0.1:{port}"
  command = exec.any_program(program, ["--listen", address, "--speed", "0"])
  :started(server) = exec.start(command, exec.Start { output: :pipe, error: :inherit })
    else panic("the server didn't start")
  if Exec.stream(server, :output)?.next() is none { panic("the server didn't start") }

  check_failed_starts(program, address)
  check_many_clients(port)
  client = net.connect("127.0.0.1", port)
  check_largest_requests(client)
  check_top_speed(client)

  // On Windows, :term is a kill.
  stopped = exec.stop(server, :term, 10s)
  if stopped is not :exited(0) and Process.system() is not :windows {
    panic("the server didn't stop cleanly")
  }
}
