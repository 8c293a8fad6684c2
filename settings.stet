// What a table is told when it's made.

import ./tiny

// Slots are numbered in 32 bits, and the quiet records' room is the sum of two of these.
pub type Capacity = Int where 1 <= it < 1 << 31

pub type Allowance = Int where 1 <= it <= 1_000_000_000

// All the tables on a wire have to agree on `max_packet_lifetime` and `timeout`.
pub data Settings {
  // The longest time from a table returning a packet to another being given its last copy.
  max_packet_lifetime: Duration,

  // How long a handshake, a close or a probe may go unanswered. `connect_within` sets its own for
  // one handshake.
  timeout: Duration = 10s,

  // The wait before the first retry. It doubles with each one, up to eight times this.
  first_retry: Duration = 200ms,

  // How long a peer may be silent before it's probed.
  keepalive: Duration = 30s,

  // Connections with a full record: those that we're opening, and those that are established.
  max_connections: Capacity = 10_000,

  // How many of those may be waiting for `accept`.
  backlog: Capacity = 1000,

  // Handshakes that peers have begun. One more than this pushes out the oldest.
  max_half_open: Capacity = 100_000,

  // Connections in their quiet period. That's never cut short, so new connections wait instead.
  max_quiet: Capacity = 100_000,

  // How many new handshakes a restart note covers, from when it's taken.
  allowance: Allowance = 1_000_000_000,
}
  where 0s < max_packet_lifetime,
    0s < timeout,
    0s < first_retry,
    0s < keepalive,
    timeout + 2 * max_packet_lifetime <= tiny.longest_lifetime

// How long an end can go on hearing of a connection after it last sent a packet. That packet takes
// up to a lifetime to arrive, the peer retries until its timeout, and its last try takes a
// lifetime.
pub fn Settings.quiet_period(self) -> Duration { @timeout + 2 * @max_packet_lifetime }
