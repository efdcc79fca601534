// What the history is made of, and the parts of a request that go into it. A type's limits are
// tested when a value is read, whether from a request or from the disk. So a saved type can't be
// made stricter, and a stricter rule for new verdicts has types of its own.
import unicode

pub const max_claim_size = 256

// The fact-checkers' name for a claim, such as a slug or a URL. Two spellings are two claims.
pub type ClaimId = Text
  where 1 <= it.size <= max_claim_size and it.bytes.all(byte => byte is '!'..='~'),
    "must be 1 to 256 visible ASCII characters"

pub type Topic = Text
  where 1 <= it.size <= 32 and it.bytes.all(byte => byte is 'a'..='z' | '0'..='9' | '-'),
    "must be 1 to 32 characters from a-z, 0-9 and -"

// What one verdict is about.
pub type Topics = List<Topic>
  where it.size <= 8 and it.all(topic => it.count(other => other == topic) == 1),
    "must be at most 8 different topics"

// These two are only for saved data. Older verdicts may have invisible text, and still have to be
// read.
pub type SavedWords = Text where not unicode.trim(it).is_empty(), "can't be just whitespace"
pub type SavedSources = List<SavedWords> where not it.is_empty(), "needs at least one source"

// A verdict as it's saved and served.
pub data Verdict {
  statement: SavedWords,
  rating: SavedWords,
  explanation: Text = "",
  sources: SavedSources,
}

// Whether a reader would see nothing of this text.
fn is_blank(text: Str) -> Bool {
  text.chars.all(c => {
    c.is_space() or unicode.category(c) is :control or unicode.is_default_ignorable(c)
  })
}

// These two are for requests. Whitespace is blank, so the second test refuses nothing more. It's
// there to prove that whatever they accept can be saved.
pub type NewWords = Text
  where not is_blank(it) and not unicode.trim(it).is_empty(), "can't be blank"

pub type NewSources = List<NewWords> where not it.is_empty(), "needs at least one source"

// A verdict as it has to be in a publish or a correction.
pub data NewVerdict {
  statement: NewWords,
  rating: NewWords,
  explanation: Text? = none,
  sources: NewSources,
}

pub fn NewVerdict.to_saved(self) -> Verdict {
  claim result.is_filled_in()
  claim result.statement == @statement and result.rating == @rating
  claim result.explanation == (@explanation else "") and result.sources == @sources

  NewVerdict { statement, rating, explanation, sources } = self
  Verdict {
    statement,
    rating,
    explanation: explanation else "",
    sources: sources.map(source => SavedWords(source)),
  }
}

pub spec fn Verdict.is_filled_in(self) -> Bool {
  not is_blank(@statement)
    and not is_blank(@rating)
    and not @sources.is_empty()
    and every source in @sources { not is_blank(source) }
}

// Events are numbered from 1, with no gaps.
pub type Position = Int where it >= 1

// An event's id is also the cursor after it, and the name of the verdict that it carries. A
// position alone wouldn't do: after a restore from a backup, it's given again to another event, and
// a subscriber that came back with it would miss events without knowing. So it has a random tag.
pub data EventId { position: Position, tag: u32 }

pub EventId is Shown, FromText {
  misfit = "must be an event's id"

  fn text(self) -> Text { "{@position}-{@tag.hex(8)}" }

  fn read(text: Str) -> EventId? {
    (number, tag) = text.cut('-')
    position = try Position.of(try number.parse_digits(10))
    id = EventId { position, tag: try u32.of(try (try tag).parse_digits(16)) }
    if "{id}" == text { id } else { none }
  }
}

// What the server adds to each event of a change. `by` is the fact-checker's name.
pub data Stamp { by: Text, at: Moment, tag: u32 }

pub type Body = verdict(verdict: Verdict, replaces: EventId?) | tombstone(Tombstone)

// Says that the verdict in the event `withdraws` no longer stands. In a correction, the very next
// event is its replacement.
pub data Tombstone { withdraws: EventId, reason: Text, replaced_by: EventId? }

// A tombstone's `topics` are those of the verdict that it withdraws and then of any replacement, so
// that an event alone says who it's for. Only a verdict's are shown to clients.
pub data Event { claim_id: ClaimId, stamp: Stamp, body: Body, topics: List<Topic> = [] }

// If this is the first half of a correction, returns the id of the second.
pub fn Event.replacement(self) -> EventId? {
  if @body is :tombstone(tombstone) { tombstone.replaced_by } else { none }
}

// An event's id, time and field names take about this much, however short its text is. So a batch
// of tiny events has a limit too.
const event_overhead = 128

// In memory, each topic or source takes about this much beside its bytes, for its size, pointer and
// allocation. Without it, thousands of one-letter sources would weigh almost nothing.
const list_item_overhead = 32

// Roughly how many bytes the event takes, in memory or on the wire, whichever is more.
pub fn Event.weight(self) -> Int {
  body_weight = match @body {
    :verdict(verdict, _) => verdict.weight()
    :tombstone(tombstone) => weight_of(tombstone.reason)
  }

  event_overhead
    + weight_of(@claim_id)
    + weight_of(@stamp.by)
    + body_weight
    + @topics.sum(topic => topic.size + list_item_overhead)
}

fn Verdict.weight(self) -> Int {
  weight_of(@statement)
    + weight_of(@rating)
    + weight_of(@explanation)
    + @sources.sum(source => weight_of(source) + list_item_overhead)
}

// A byte that JSON escapes is sent as up to six.
fn weight_of(text: Str) -> Int {
  text.size + 5 * text.bytes.count(byte => byte is 0..32 | '"' | '\\')
}

// An event, and its place in the history.
pub data Entry { position: Position, event: Event }

pub fn Entry.id(self) -> EventId { EventId { position: @position, tag: @event.stamp.tag } }
