import /share/samples { even_layout }
import /share/wire { Order }

const open_bottom_gate = Order { gate: 0, action: :open_gate }

// Gives a new controller each command at its time, and returns whether the gate is then moving.
fn moves_gate(commands: [(Duration, Command)]) -> Bool {
  var canal = Canal(even_layout(1)), controller = Controller(0)
  start = Clock.monotonic()
  for (at, command) in commands { _ = controller.obey(edit canal, command, start + at) }
  canal.sense(0).below.gate is :swinging
}

test "an order is carried out within a second of its reading, and not after" {
  expect moves_gate([(0s, :poll(1)), (1s, :order(1, open_bottom_gate))])
  expect not moves_gate([(0s, :poll(1)), (1001ms, :order(1, open_bottom_gate))])
}

test "an order from an earlier connection or an earlier reading is ignored" {
  expect not moves_gate([(0s, :order(1, open_bottom_gate))])
  expect not moves_gate([(0s, :poll(1)), (0s, :poll(2)), (0s, :order(1, open_bottom_gate))])
}

test "an order that's repeated after a stop is ignored" {
  order = Command.order(1, open_bottom_gate)
  expect not moves_gate([(0s, :poll(1)), (0s, order), (0s, :stop), (0s, order)])
}

test "a poll is answered under its own serial number" {
  var canal = Canal(even_layout(2)), controller = Controller(1)
  report = controller.obey(edit canal, :poll(7), Clock.monotonic())
  expect report?.line() == "reading 7 3000 shut shut 0 shut shut 6000"
}
