// Two hosts on a lossy wire. They open at once and close one direction at a time. Then they connect
// again, and one of them reboots and comes back on the same port.

import conntable { Connection, Endpoint, Event, Output, Packet, Settings, Table }
import ../wire { Conditions, Wire }

const settings = Settings { max_packet_lifetime: 1s, timeout: 5s }
const step = 10ms
const port: u16 = 7
const ann = 0
const bob = 1

type Host { name: Text, table: Table, booted_at: Duration, connection: Connection? = none }
type Network { hosts: [Host; 2], wire: Wire<Packet>, now: Duration = 0s }

fn boot(name: Str, address: Int, now: Duration) -> Host {
  var secret = [u8(0); 16]
  secret.copy_from(Random.bytes(16))
  var table = Table(u32(address), secret, settings)
  table.listen(port)
  Host { name, table, booted_at: now }
}

// The event loop that any transport needs: tick, take what's due, take packets, and accept.
fn Network.run(edit self, time: Duration) {
  for _ in 0..time / step {
    @now += step
    for side in [ann, bob] {
      @hosts[side].table.tick(@now - @hosts[side].booted_at)
      while @hosts[side].table.next_due() is some(output) { @handle(side, output) }
    }

    while @wire.next(@now) is some(packet) {
      side = Int(packet.to.host)
      @handle(side, @hosts[side].table.receive(packet))
      while @hosts[side].table.accept() is some(connection) {
        @hosts[side].connection = connection
        @say(side, "accepts a connection")
      }
    }
  }
}

fn Network.handle(edit self, side: Int, output: Output) {
  if output.send is some(packet) { @wire.send(@now, packet) }
  if output.event is some(event) { @say(side, describe(event)) }
  if output.deliver_to is not none { @say(side, "receives data") }
}

fn describe(event: Event) -> Text {
  match event {
    :connected(_) => "is connected"
    :peer_closed(_) => "hears that the peer has closed"
    :ended(_, ending) => "sees the connection end: {ending.name}"
  }
}

fn Network.say(self, side: Int, what: Str) {
  Console.print("{@now.float_seconds().to_fixed(2).pad_start(6)}  {@hosts[side].name} {what}")
}

fn Network.connect(edit self, side: Int) {
  peer = Endpoint { host: u32(1 - side), port }
  (connection, open) = @hosts[side].table.connect(port, peer) catch e {
    return @say(side, "can't connect: {e}")
  }

  @hosts[side].connection = connection
  @wire.send(@now, open)
  @say(side, "opens")
}

fn Network.connection(self, side: Int) -> Connection {
  @hosts[side].connection else panic("the story connects first")
}

fn Network.send_data(edit self, side: Int) {
  @wire.send(@now, @hosts[side].table.data_header(@connection(side)))
  @say(side, "sends data")
}

fn Network.close(edit self, side: Int) {
  @wire.send(@now, @hosts[side].table.close(@connection(side)))
  @say(side, "closes")
}

fn main() {
  conditions = Conditions {
    delay: 20ms,
    max_delay: settings.max_packet_lifetime,
    straggler_chance: 0.1,
    loss_chance: 0.2,
  }

  var network = Network {
    hosts: [boot("Ann", ann, 0s), boot("Bob", bob, 0s)],
    wire: Wire<Packet>.new(conditions, 2),
  }

  network.connect(ann)
  network.run(settings.quiet_period())

  Console.print("Both open at once, and close one direction at a time.")
  network.connect(ann)
  network.connect(bob)
  network.run(2s)
  network.close(ann)
  network.run(2s)
  network.send_data(bob)
  network.run(2s)
  network.close(bob)
  network.run(2s)
  network.connect(ann)
  network.run(settings.quiet_period())

  Console.print("Ann connects again, reboots, and comes back on the same port.")
  network.connect(ann)
  network.run(2s)
  network.hosts[ann] = boot("Ann", ann, network.now)
  network.say(ann, "reboots")
  network.run(settings.quiet_period())
  network.connect(ann)
  network.run(5s)
}
