// Handles one connection: it reads each frame, carries out the request, and sends the reply.
import net
import shared_state
import server/listener
import ./coils
import ./holding_registers
import ./inputs
import ./modbus { Exception, Span }
import ./simulation { Shared, Simulation }

pub const options: listener.Options = listener.Options {
  files_per_connection: 0,
  shutdown_timeout: 4s,
}

pub fn handle_connection(edit connection: listener.Connection) {
  loop {
    connection.mark_idle()  // A shutdown doesn't wait for a connection that is between requests.

    // After a bad header there's no telling where the next frame begins, so the connection ends.
    header = modbus.parse_header(connection.read_exact(modbus.header_size)) else return
    pdu = connection.read_exact(header.pdu_size)
    function = pdu[0]
    reply = answer(function, pdu[1..]) catch e { modbus.exception_reply(function, e) }
    connection.send(header.frame(reply))
  }
}

fn answer(function: u8, body: [u8]) -> List<u8> fails Exception {
  claim if succeeds { result.size <= modbus.max_pdu_size }

  // A request sees one instant or makes one change, so nothing can come between its values.
  claim shared_state.read.calls.size + shared_state.change.calls.size <= 1
  claim if function <= 4 { shared_state.change never called }

  match modbus.parse_request(function, body) {
    :read_coils(span) =>
      modbus.bits_reply(function, read_span(span, (now, at) => coils.get(now.plant, at)))
    :read_discrete_inputs(span) =>
      modbus.bits_reply(function, read_span(span, (now, at) => inputs.discrete(now.plant, at)))
    :read_input_registers(span) =>
      modbus.registers_reply(function, read_span(span, (now, at) => inputs.register(now.plant, at)))
    :read_holding_registers(span) =>
      modbus.registers_reply(function, read_span(span, holding_registers.get))
    :write_coils(start, values) => {
      shared_state.change(Shared, (draft, _) => coils.write(edit draft.plant, start, values))
      modbus.write_reply(function, body)
    }
    :write_registers(start, values) => {
      shared_state.change(Shared, (draft, _) => holding_registers.write(edit draft, start, values))
      modbus.write_reply(function, body)
    }
  }
}

// All the values come from the same instant.
fn read_span<T: Plain>(span: Span, get: fn(Simulation, Int) -> T fails Exception) -> List<T>
    fails Exception {
  snapshot = shared_state.read(Shared, now => now)
  List.filled_by(span.count, i => get(snapshot, span.start + i))
}

// Modbus has no message for closing a connection.
pub fn send_goodbye(_socket: net.Conn, _reason: listener.EndReason) {}
