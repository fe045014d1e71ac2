// A plain model of what a clue should know, for rooms that are small enough to map in full. It
// shares only the board's moves with the search, and works backward from the bell.
import random
import ./board { Board, Move, Piece }
import ./body { Memory }
import ./pieces { Hand, Tool }
import ./plan
import ./room { Direction }

// Every board that can be reached from the first. For each, `exits` has the board that each move
// leads to, and `distances` the fewest moves to the bell, if there's a way.
pub data Atlas { boards: List<Board>, exits: List<List<(Move, Size)>>, distances: List<Int?> }

// In the order that ties are broken.
fn every_move(board: Board) -> List<Move> {
  pieces = List.filled_by(board.tools.size + 1, at => if at == 0 {
    Piece.hand
  } else {
    Piece.tool(at - 1)
  })

  pieces.flat_map(piece => [Direction.up, :down, :left, :right].map(direction => Move {
    piece,
    direction,
  }))
}

// Returns none if there are more than `max_boards`.
pub fn Atlas.of(start: Board, max_boards: Size) -> Atlas? {
  var numbers = Map<(List<Hand>, List<Tool>, List<Memory>, Size, Bool), Size>()
  numbers[(start.hands, start.tools, start.body.memories, start.body.living, start.has_rung)] = 0
  var boards: List<Board> = [start], exits = List<List<(Move, Size)>>()
  while exits.size < boards.size {
    if boards.size > max_boards { return none }
    var row = List<(Move, Size)>()
    for move in every_move(start) {
      var next = boards[exits.size]
      next.slide(move)
      key = (next.hands, next.tools, next.body.memories, next.body.living, next.has_rung)
      number = numbers.get_or_insert(key, boards.size)
      if number == boards.size { boards.push(next) }
      row.push((move, number))
    }

    exits.push(row)
  }

  var distances: List<Int?> = boards.map(board => if board.has_rung { 0 } else { none })
  loop {
    before = distances
    for at, row in exits {
      if before[at] is not none { continue }
      distances[at] = row.filter_map(((_, to)) => before[to]).min().map(nearest => nearest + 1)
    }

    if distances == before { return Atlas { boards, exits, distances } }
  }
}

// At each board, takes the first move that leads one nearer to the bell.
pub fn Atlas.way_from(self, start: Size) -> List<Move>? {
  var moves = List<Move>(), at = start
  for left in reverse 0..(try @distances[start]) {
    (move, to) = @exits[at].first_where(((_, to)) => @distances[to] == left) else panic("no exit")
    moves.push(move)
    at = to
  }

  moves
}

// Counts the different boards that can be reached from these, without ringing the bell.
pub fn Atlas.count_reached(self, starts: [Size]) -> Size {
  var reached = Set.of(starts), next = 0
  while next < reached.size {
    for (_, to) in @exits[reached.key_at(next)] {
      if not @boards[to].has_rung { reached.add(to) }
    }

    next += 1
  }

  reached.size
}

pub data SmallRoom { plan: Text, memories: List<Text>, atlas: Atlas }

const room_outline = """
  #.....#.....#
  B............
  #12345#54321.
  #aaaaa#bbbbb.
  #aaaaa#bbbbb.
  #.....#......
  """

// Strews a bell, barriers and perhaps a second tool over the outline's floor. The first board can
// be won, and leads both to a handover and to a board that's lost.
pub fn small_room(edit rng: random.Rng) -> SmallRoom {
  loop {
    var rows = room_outline.lines().map(row => copy row.bytes)
    for symbol in ("!#####" + ["", "##", "::", "=o", "B##", "I##"][rng.below(6)]).bytes {
      edit cell = rows[rng.below(rows.size)][rng.below(13)]
      if cell == '.' { cell = symbol }
    }

    drawing = rows.map(row => row.utf8_lossy()).join("\n")
    felt: List<Text> = ["", "B3 B4 B5", "B3 B2 B1", "B2 B3 B4", "B1 B2 B3"]
    memories: List<Text> = ["", felt[rng.below(felt.size)]]
    start = plan.read(drawing, memories) catch e { panic("{e}") }
    if not drawing.contains("!") { continue }
    atlas = Atlas.of(start, 400) else continue
    is_of_interest = atlas.distances[0] is not none
      and atlas.distances.any(distance => distance is none)
      and atlas.boards.any(board => board.body.living == 1)
    if is_of_interest { return SmallRoom { plan: drawing, memories, atlas } }
  }
}
