// What boaters and lockkeepers are told as it happens.
import /share/wire { Boat, Name, Order }

pub type Event =
  | halted
  | resumed
  | online(chamber: Int)
  | offline(chamber: Int)
  | slow(chamber: Int)
  | ordered(Order)
  | queued(boat: Boat, place: Int)
  | promoted(Name)
  | striking(Name)
  | canceled(Name)
  | sharing(first: Name, partner: Name)
  | proceed(name: Name, gate: Int)
  | arrived(name: Name, chamber: Int)
  | done(Name)
  | lost(Name)

pub fn Event.line(self) -> Text {
  match self {
    :halted => "halted"
    :resumed => "resumed"
    :online(chamber) => "online {chamber}"
    :offline(chamber) => "offline {chamber}"
    :slow(chamber) => "slow {chamber}"
    :ordered(order) => "ordered {order.line()}"
    :queued(boat, place) => "queued {boat.name} {boat.heading.name} {place}"
    :promoted(name) => "promoted {name}"
    :striking(name) => "striking {name}"
    :canceled(name) => "canceled {name}"
    :sharing(first, partner) => "sharing {first} {partner}"
    :proceed(name, gate) => "proceed {name} gate {gate}"
    :arrived(name, chamber) => "arrived {name} chamber {chamber}"
    :done(name) => "done {name}"
    :lost(name) => "lost {name}"
  }
}
