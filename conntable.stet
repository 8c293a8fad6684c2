// A connection table: it opens and closes a transport's connections, and does no I/O of its own.

pub module
