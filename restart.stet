// Restart notes: giving them, restarting from them, and counting what they allow.

part of conntable

pub const note_size = note.note_size

pub type RestartError = damaged | other_host

RestartError is Shown {
  fn text(self) -> Text {
    match self {
      :damaged => "the restart note is damaged"
      :other_host => "the restart note is for another host"
    }
  }
}

pub type NotReady {}

NotReady is Shown {
  fn text(self) -> Text {
    "a table that was made without a note gives none until it's ready"
  }
}

pub type ReportError = damaged | other_table | outdated

ReportError is Shown {
  fn text(self) -> Text {
    match self {
      :damaged => "the restart note is damaged"
      :other_table => "the restart note is from another table"
      :outdated => "the restart note covers less than one that's already been reported"
    }
  }
}

// How far the table may count its handshakes.
type Cover =
  | unlimited     // It was made without a note, and has given none.
  | unreported    // It was made from a note, and none of its own has been reported stored.
  | up_to(Count)  // It's held to the note with this limit.

// The limits of the first and the latest note that a table has given.
data NotesGiven { first: Count, latest: Count }

// Ordinary tables count from zero, and would take thousands of years to get this far. So a
// restarted table keeps clear of their tags, even if one had its secret and stored no note.
const earliest_start = 1 << 61

// A table that started any later might count past the largest Int. No real note gets this far.
const latest_start = 1 << 62

// Makes a table that's ready as soon as a note of its own is reported stored. `bytes` has to be the
// host's last reported note, or one taken after it, and no other table may be using it.
pub fn Table.from_note(bytes: [u8], host: u32, settings: Settings) -> Table fails RestartError {
  claim succeeds
    == (Note.decode(bytes) is some(read) and read.limit <= latest_start and read.host == host)
  claim if succeeds {
    Note.decode(bytes) is some(kept)
      and result.has_just_started_from(kept)
      and not result.is_ready()
      and result.host == host
      and result.now == 0s
  }

  stored = Note.decode(bytes) else fail RestartError.damaged
  if stored.limit > latest_start { fail RestartError.damaged }
  if stored.host != host { fail RestartError.other_host }

  // The last table may have used every tag that the note covers.
  source = TagSource(stored.secret, max(stored.limit, earliest_start))
  empty_table(host, source, :unreported, settings)
}

// Returns a note that covers `allowance` handshakes from now. Store it, and then call
// `report_stored`. It holds the secret, so keep it as private.
pub fn Table.take_note(edit self) -> [u8; note_size] fails NotReady {
  claim fails == (old @cover is :unlimited and not (old self).is_ready())
  claim if fails { identical(self, old self) }

  // Only an ordinary table's first note counts before it's reported.
  claim if succeeds {
    @handshakes_left() == ((old self).handshakes_left() else @settings.allowance)
  }

  claim @is_ready() == (old self).is_ready()

  // Rule 1: it's safe to restart from this note at once, and it still is from earlier ones.
  claim if succeeds {
    Note.decode(result) is some(taken) and @is_covered_by(taken) and taken.limit == @next_limit()
  }

  claim every kept: Note {
    if (old self).is_covered_by(kept) { @is_covered_by(kept) }
  }

  if @cover is :unlimited and not @is_ready() { fail NotReady {} }

  limit = @tags.issued + @settings.allowance

  // The host may crash between storing this and reporting it, so it has to hold from now.
  if @cover is :unlimited { @cover = :up_to(limit) }
  first_limit = @notes_given?.first else limit
  @notes_given = NotesGiven { first: first_limit, latest: limit }
  Note { secret: @tags.secret, host: @host, first_limit, limit }.encode()
}

// Says that a note from `take_note` would now survive a power cut, so its allowance can be used.
pub fn Table.report_stored(edit self, bytes: [u8]) fails ReportError {
  claim if old @notes_given is none { fails }
  claim if fails { identical(self, old self) }
  claim if succeeds {
    @is_ready()
      and @handshakes_left() is some(left)
      and left >= ((old self).handshakes_left() else 0)
  }

  claim if succeeds {
    Note.decode(bytes) is some(kept) and @cover == :up_to(kept.limit)
  }

  stored = Note.decode(bytes) else fail ReportError.damaged
  if not @is_own(stored) { fail ReportError.other_table }
  if @cover is :up_to(limit) and stored.limit < limit { fail ReportError.outdated }

  @cover = :up_to(stored.limit)
}

// Returns how many more handshakes may begin, or none for a table that has never had a note.
pub fn Table.handshakes_left(self) -> Int? {
  claim if result is some(left) { 0 <= left <= @settings.allowance }

  match @cover {
    :unlimited => none
    :unreported => 0
    :up_to(limit) => limit - @tags.issued
  }
}

// Whether half the allowance or less is left. Taking a note isn't enough to end that: report it.
pub fn Table.wants_note(self) -> Bool {
  @handshakes_left() is some(left) and left <= @settings.allowance / 2
}

fn Table.has_allowance(self) -> Bool { @handshakes_left() != 0 }

fn Table.is_own(self, stored: Note) -> Bool {
  stored.host == @host
    and stored.secret == @tags.secret
    and @notes_given is some(given)
    and stored.first_limit == given.first
    and given.first <= stored.limit <= given.latest
}
