fn flow_to(port: u16) -> Flow { Flow { peer_host: 1, peer_port: 2, local_port: port } }

pub fn seed_of<T: Plain>(records: TinyRecords<T>) -> [u64; 2] { flow_map.seed_of(records.records) }

fn TinyRecords.ports(self) -> List<u16> {
  [u16(1), 2, 3].filter(port => @find(flow_to(port)) is not none)
}

test "a record keeps its whole value" (value: u64) {
  var records = TinyRecords<u64>.new(1, 1s, [1, 2], 0)
  _ = records.add(flow_to(1), value)
  expect records.find(flow_to(1)).map(slot => records.at(slot)) == value
}

test "a record lasts its whole lifetime, even as the 32-bit clock wraps around" {
  var records = TinyRecords<u64>.new(3, 1s, [1, 2], 0)
  start = each(0s, 999us, Duration.from_ms((1 << 32) - 500), Duration.from_ms(1 << 32))
  records.advance(start)
  _ = records.add(flow_to(1), 7)
  records.advance(start + 600ms)
  _ = records.add(flow_to(2), 8)
  records.advance(start + 1s)
  expect records.ports() == [1, 2]
  records.advance(start + 1001ms)
  expect records.ports() == [2]
}

test "a jump of exactly 2^32 ms doesn't look like no time at all" {
  var records = TinyRecords<u64>.new(3, longest_lifetime, [1, 2], 0)
  _ = records.add(flow_to(1), 7)
  records.advance(Duration.from_ms(1 << 32))
  expect records.count() == 0
}

test "a renewed record is the last to go" {
  var records = TinyRecords<u64>.new(3, 1s, [1, 2], 0)
  for port in u16(1)..=3 { _ = records.add(flow_to(port), 7) }
  records.advance(500ms)
  records.renew(records.find(flow_to(1)) else panic("it was just added"))
  records.remove_oldest()
  expect records.ports() == [1, 3]
  records.advance(1200ms)
  expect records.ports() == [1]
}

test "rounding to milliseconds never cuts a lifetime short, and adds less than two" {
  (start, lifetime) = (each(0us, 1us, 500us, 999us), each(1us, 999us, 1ms, 1001us, 1999us))
  var records = TinyRecords<u64>.new(1, lifetime, [1, 2], 0)
  records.advance(start)
  _ = records.add(flow_to(1), 7)
  records.advance(start + lifetime)
  expect records.ports() == [1]
  records.advance(start + lifetime + 1999us)
  expect records.ports() == []
}
