fn read(pieces: [Str]) -> Log {
  var log = Log.new()
  for piece in pieces { log.add(Piece.parse(piece)) }
  log
}

test "comments, blank lines, spaces and CR LF are allowed" {
  log = read(["# hall clock\n\n1\r\n  2.5 \n# wound\n3\n"])
  expect log.ticks == [1_000_000_000, 2_500_000_000, 3_000_000_000]
  expect not log.is_cut_short
}

test "a last line with no ending is left out" {
  log = read(["1.25\n2.25\n3.2"])
  expect log.ticks == [1_250_000_000, 2_250_000_000]
  expect log.is_cut_short
  expect not read(["1\n# the end"]).is_cut_short
}

test "the first bad line is named" {
  expect read(["1\n\nx\n0\n"]) fails BadLine { number: 3, problem: :not_a_time }
  expect read(["1\n2\n2\nx\n"]) fails BadLine { number: 3, problem: :not_later }
  expect read(["1\n2\n", "#\n", "#\n1.5\nx\n"]) fails BadLine { number: 5, problem: :not_later }
}

type Line = later | same | blank | comment | junk

test "a log reads the same wherever it's cut into pieces" (lines: List<(Line, Bool)>) {
  var pieces: List<Text> = [], piece = "", seconds = 0
  var ticks = List<Nanos>(), first_bad: BadLine? = none
  for i, (line, ends_piece) in lines {
    if line is :later { seconds += 1 }
    match line {
      :later | :same => {
        if ticks.has(seconds * 1_000_000_000) and first_bad is none {
          first_bad = BadLine { number: i + 1, problem: :not_later }
        }

        ticks.push(seconds * 1_000_000_000)
        piece.add("{seconds}.000\n")
      }
      :blank => piece.add("\n")
      :comment => piece.add("# 1.5\n")
      :junk => {
        if first_bad is none { first_bad = BadLine { number: i + 1, problem: :not_a_time } }
        piece.add("1.5s\n")
      }
    }

    if ends_piece { pieces.push(replace(edit piece, "")) }
  }

  pieces.push(piece)
  log = read(pieces.map(text => text[..])) catch bad {
    expect first_bad == bad
    return
  }

  expect first_bad is none
  expect log.ticks == ticks
}
