// Eight flows compete for five slots.
type Port = u16 where it < 8
type Step = toggle(Port, u8) | toggle_queued(Port)

fn flow_to(port: u16) -> Flow { Flow { peer_host: 1, peer_port: 2, local_port: port } }

pub fn seed_of<T: Plain>(map: FlowMap<T>) -> [u64; 2] { map.seed }

fn FlowMap.queue(self) -> List<u16> {
  var ports = List<u16>(), slot = @front
  while slot != no_slot {
    ports.push(@flow_at(slot).local_port)
    slot = @entries[slot].behind
  }

  ports
}

test "it behaves like a Map and a List" (seed: [u64; 2], steps: List<Step>) {
  var map = FlowMap<u8>.new(5, seed, 0), values = Map<u16, u8>(), queue = List<u16>()
  for step in steps {
    match step {
      :toggle(port, value) => if map.find(flow_to(port)) is some(slot) {
        if queue.has(port) { map.dequeue(slot) }
        map.remove(slot)
        queue.retain(other => other != port)
        _ = values.swap_remove(port)
      } else if values.size < 5 {
        map.enqueue(map.add(flow_to(port), value))
        queue.push(port)
        values[port] = value
      }
      :toggle_queued(port) => if map.find(flow_to(port)) is some(slot) {
        if queue.find(port) is some(at) {
          map.dequeue(slot)
          _ = queue.remove(at)
        } else {
          map.enqueue(slot)
          queue.push(port)
        }
      }
    }

    expect map.size == values.size and map.is_full() == (values.size == 5)
    expect map.queue() == queue and map.queue_size == queue.size
    expect map.first_queued().map(slot => map.flow_at(slot).local_port) == queue.first()
    for port in u16(0)..8 {
      expect map.find(flow_to(port)).map(slot => map.at(slot)) == values.get(port)
    }
  }
}

test "runs of hosts or ports are spread evenly" (seed: [u64; 2]) {
  var map = FlowMap<u8>.new(1, seed, 0), loads = List.filled(3000, 0)
  for n in u16(1)..=1000 {
    for flow in [
      Flow { peer_host: n, peer_port: 0, local_port: 0 },
      Flow { peer_host: 0, peer_port: n, local_port: 0 },
      Flow { peer_host: 0, peer_port: 0, local_port: n },
    ] {
      loads[map.hash(flow).mul_high(3000)] += 1
    }
  }

  expect loads.all(load => load <= 16)
}

test "flows that were chosen to collide under one seed don't under another" (seed: [u64; 2]) {
  known = FlowMap<u8>.new(1, seed, 0)
  colliding =
    List.filled_by(8000, n => u16(n)).filter(port => known.hash(flow_to(port)).mul_high(100) == 0)
  for word in 0..2 {
    var other_seed = seed
    other_seed[word] ^= 0x0123_4567_89ab_cdef
    other = FlowMap<u8>.new(1, other_seed, 0)
    expect Set.of(colliding.map(port => other.hash(flow_to(port)).mul_high(100))).size >= 10
  }
}
