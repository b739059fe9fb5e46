// A chamber's simulated controller, for the length of one connection. It keeps no queue of orders,
// and each connection starts with a new one, so there's nothing to replay after a break.
import /share/wire { Command, Report }
import ./canal { Canal }

// An order that arrives later than this after its reading is ignored.
const order_lifetime = 1s

// A controller that hears nothing for this long gives up on the connection.
pub const patience = 2s

data Sent { serial: Int, at: MonotonicTime }

// `unused` is the latest reading, unless an order or a stop has come since.
pub type Controller { chamber: Int, unused: Sent? = none }

pub fn Controller.new(chamber: Int) -> Controller {
  claim result.chamber == chamber and result.unused is none

  Controller { chamber }
}

// Acts on a command, and returns the reading that answers a poll. An order that's ignored needs no
// answer, since the next reading shows that nothing moved.
pub fn Controller.obey(
  edit self,
  edit canal: Canal,
  command: Command,
  now: MonotonicTime,
) -> Report? {
  // Nothing is carried out but an order that relies on the latest reading, within a second of it.
  claim before Canal.carry_out(_, carried) {
    command is :order(serial, order)
      and carried == order
      and old @unused is some(sent)
      and sent.serial == serial
      and now - sent.at <= 1s
  }

  // Such an order is carried out, and a stop always is.
  claim if command is :order(serial, _) and old @unused is some(sent) {
    if sent.serial == serial and now - sent.at <= 1s { Canal.carry_out called }
  }

  claim if command is :stop { canal.is_stopped(@chamber) }

  // A reading allows one order at most, and none after a stop.
  claim if command is :poll(serial) { @unused == Sent { serial, at: now } } else { @unused is none }

  latest = @unused.take()
  match command {
    :poll(serial) => {
      @unused = Sent { serial, at: now }
      return Report { serial, reading: canal.sense(@chamber) }
    }
    :order(serial, order) => {
      if latest is some(sent) and sent.serial == serial and now - sent.at <= order_lifetime {
        canal.carry_out(order)
      }
    }
    :stop => canal.stop(@chamber)
  }

  none
}
