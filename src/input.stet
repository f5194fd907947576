// Reads a log on all cores. Each core reads its own parts of a large file, and anything else is
// read in order and handed out.
part proofs/input

import cores
import io
import streams
import system
import ./tick_log { Log, Piece, Reading, Section }

// Each piece of this many bytes becomes one run of ticks, unless it has a gap that a run can't
// hold.
const piece_bytes = 1 << 19

// A piece is read a little at a time, so that its text is parsed while it's in the cache.
const read_bytes = 1 << 17

// The ticks of a smaller file wouldn't fill a huge page on each core.
const min_bytes_for_huge_pages = 64 << 20

// Some programs write this at the start of a file. The text begins after it.
pub const byte_order_mark = "\u{feff}"

// Reads standard input if there's no path.
pub fn read_log(path: Path?) -> Log {
  file = if path is some(named) {
    io.open(named)
  } else {
    io.open_stdin() else return read_stream(io.stdin())
  }

  stat = file.stat()
  if stat.kind is :file and stat.size > piece_bytes {
    if stat.size >= min_bytes_for_huge_pages { cores.use_huge_pages() }
    read_file(file, stat.size, piece_bytes, read_bytes, cores.count())
  } else {
    read_stream(file.into_reader())
  }
}

// Hands out the pieces of a file, and collects what's read of them.
type Pieces { count: Size, sections: List<Section?> = [] }

// Returns the number of a piece to read.
fn Pieces.next(edit self) -> Size? {
  if @sections.size >= @count { return none }
  @sections.push(none)
  @sections.size - 1
}

fn Pieces.finish(edit self, number: Size, take section: Section) {
  if section.has_problem() { @count = min(@count, number) }  // Nothing after it matters.
  @sections[number] = section
}

fn Pieces.take_all(edit self) -> List<Section?> { @sections.take() }

locked port Work = Pieces { next, finish, take_all }

// Reads only `size` bytes, in case a logger is still adding to the file.
fn read_file(file: io.File, size: Size, piece_size: Size, read_size: Size, readers: Int) -> Log {
  has_mark = file.read_exact(0, min(byte_order_mark.size, size)) is some(first)
    and first.starts_with(byte_order_mark)
  origin = if has_mark { byte_order_mark.size } else { 0 }
  length = size - origin
  count = length.ceil_div(piece_size)
  with Work = Pieces { count } {
    // Each core uses the same room for all of its pieces, so that stays in its cache.
    cores.each(min(readers, min(count, 256)), _ => {
      var piece = Piece.with_room(piece_size / 16)
      var buffer = List.filled(read_size + spare_bytes, u8(0))
      while Work.next() is some(number) {
        start = number * piece_size
        end = min(start + piece_size, length)
        read_piece(file, origin, length, start, end, edit buffer, edit piece)
        Work.finish(number, piece.section())
        piece.clear()
      }
    })

    var log = Log.new()
    for section in take Work.take_all() {
      log.add(section else panic("every piece that was begun was finished"))
    }

    log
  }
}

// Where the first line begins that doesn't begin before `at`, or else the end of the log.
spec fn line_start(log: [u8], at: Int) -> Int {
  decreases log.size - at
  claim min(max(at, 0), log.size) <= result <= log.size
  claim result == 0 or result == log.size or log[result - 1] == '\n'

  if at <= 0 { return 0 }
  if at >= log.size { return log.size }
  if log[at - 1] == '\n' { at } else { line_start(log, at + 1) }
}

spec fn lines_between(log: [u8], start: Int, end: Int) -> [u8] {
  log[line_start(log, start)..max(line_start(log, start), line_start(log, end))]
}

// Reads the lines that begin from `start` up to `end`, though the last may run on past that. The
// log is `size` bytes of the file from `origin` on, and its places are counted from there.
fn read_piece(
  file: io.File,
  origin: Size,
  size: Size,
  start: Size,
  end: Size,
  edit buffer: List<u8>,
  edit piece: Piece,
) {
  require start < end <= size
  claim never uses files except [files.read]

  // Each piece begins where the last one ended, so no line is lost or read twice.
  claim every contents: List<u8> {
    if succeeds and origin + size <= contents.size and io.holds(file.name, contents) {
      piece.reading()
        == (old piece).reading().after(lines_between(contents[origin..][..size], start, end))
    }
  }

  spec first = piece.reading()

  // The byte before the start tells whether a line begins there.
  var at: Size = max(start - 1, 0), is_at_line = start == 0
  while at < end and not piece.has_problem() {
    invariant every contents: List<u8> {
      if origin + size <= contents.size and io.holds(file.name, contents) {
        has_read(contents[origin..][..size], start, end, first, piece.reading(), at, is_at_line)
      }
    }

    spec (from, was_at_line, before) = (at, is_at_line, piece.reading())
    edit text = buffer.first_items(size - at)
    if file.read_at(origin + at, edit text) < text.size { fail file.error(:busy) }

    skipped = if is_at_line { 0 } else { text.find_or_end('\n') + 1 }
    if skipped > text.size {
      prove every contents: List<u8> {
        if origin + size <= contents.size and io.holds(file.name, contents) {
          has_read(contents[origin..][..size], start, end, first, before, at + text.size, false)
        }
      } by {
        skips_text(contents[origin..][..size], start, end, first, before, at, text)
      }

      at += text.size
      continue
    }

    is_at_line = true
    at += skipped
    lines = whole_lines(text[skipped..], end - at, is_last: at - skipped + text.size == size)
    piece.add_text(lines)
    at += lines.size
    prove every contents: List<u8> {
      if origin + size <= contents.size and io.holds(file.name, contents) {
        has_read(contents[origin..][..size], start, end, first, piece.reading(), at, true)
      }
    } by {
      reads_lines(
        contents[origin..][..size],
        start,
        end,
        first,
        before,
        from,
        was_at_line,
        text,
        skipped,
        lines,
      )
    }

    if lines.is_empty() and skipped == 0 { buffer.grow_by(buffer.size, 0) }
  }

  prove every contents: List<u8> {
    if origin + size <= contents.size and io.holds(file.name, contents) {
      piece.reading() == first.after(lines_between(contents[origin..][..size], start, end))
    }
  } by {
    piece_is_read(contents[origin..][..size], start, end, first, piece.reading(), at, is_at_line)
  }
}

// A read has room for this much more than its share, which usually finishes the piece's last line.
const spare_bytes = 256

// Returns the text's whole lines that begin in its first `limit` bytes. The last line of a file is
// whole even if it has no ending.
fn whole_lines(text: [u8], limit: Int, is_last: Bool) -> [u8] {
  claim are_whole_lines(result, text, limit, is_last)

  if limit <= 0 { return [] }
  if limit <= text.size and text[limit - 1..].find('\n') is some(i) { return text[..limit + i] }
  if is_last { text } else { text[..(text.find_last('\n') else -1) + 1] }
}

type Stream { file: io.Reader, lines: streams.LineReader }

fn Stream.next_piece(edit self) -> List<u8>? {
  if @lines.next(() => @file.next()) { @lines.take_line_with_ending() } else { none }
}

fn read_stream(take file: io.Reader) -> Log {
  _ = file.fill(byte_order_mark.size)
  if file.buffered().starts_with(byte_order_mark) { file.skip(byte_order_mark.size) }

  (log, _) = cores.fold_stream(
    Stream { file, lines: streams.LineReader.new_batching(system.no_limit, piece_bytes) },
    Stream.next_piece,
    :in_order,
    Log.new(),
    text => Piece.parse(text).section(),
    (edit log, take section) => log.add(section),
  )

  log
}
