// A connection table: it opens and closes a transport's connections, and does no I/O of its own.

pub module

import ./packet

pub type Endpoint = packet.Endpoint
pub type Kind = packet.Kind
pub type Packet = packet.Packet

pub const packet_size = packet.packet_size
