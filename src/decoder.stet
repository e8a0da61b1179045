// Makes a stream's bytes by decompressing those of the stream below it, within the policy's limit.
import streams
import ./gzip
import ./inflate { Inflater }
import ./reader { Reader, Totals, piece_size }

// How many bytes a file may unpack to, and how many it has so far. All its levels share one.
pub type Budget { limit: Size, used: Size = 0 }

pub fn Budget.new(limit: Size) -> Budget { Budget { limit } }

// Whether DEFLATE data comes just once, or in each of a gzip's members.
pub type Framing = once | gzip_members

pub type Decoder {
  framing: Framing,
  inflater: Inflater = Inflater.new(),
  totals: Totals = Totals {},
}

pub fn Decoder.new(framing: Framing) -> Decoder { Decoder { framing } }

// Returns the totals of the last DEFLATE data, or none if that wasn't read to its end.
pub fn Decoder.final_totals(self) -> Totals? {
  if @inflater.status is :finished { @totals } else { none }
}

// Adds a piece to `output`, or returns false at the end. A fault is only noted once the bytes that
// came before it have been handed on.
pub fn Decoder.decompress(edit self, edit source: Reader, edit output: streams.Buffer) -> Bool {
  while source.budget.used <= source.budget.limit {
    if not @find_input(edit source) { return false }

    // A level that read far ahead would use up the limit before those inside it had their turn.
    allowed = max(source.budget.limit - source.budget.used, 0)
    source.skip(@inflater.run(source.buffered(), (allowed / 16).clamp(1, piece_size)))
    source.budget.used += @inflater.output().size

    piece = @inflater.output().first_items(allowed)
    @totals.add(piece)
    output.push(piece)
    if not piece.is_empty() { return true }
  }

  source.ledger.note(:too_large(source.budget.limit))
  false
}

// Gets the inflater ready to run again, or returns false if there's nothing more that it can read.
fn Decoder.find_input(edit self, edit source: Reader) -> Bool {
  status = @inflater.status
  if status is :invalid or (status is :starved and not source.fetch()) {
    source.ledger.note(:damaged)
    return false
  }

  if status is :finished {
    if @framing is :once or not gzip.go_to_next_member(edit source, @totals) { return false }
    self = Decoder.new(@framing)
  }

  true
}
