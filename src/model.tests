// A plain model of the board, written from the rules in README.md and NOTES.md. It copies a
// starting position, and from then on calls none of the game's code, so that a slip there can't be
// repeated here.
import ./board { Board, Move }
import ./body { Touch }
import ./pieces { Hand, Tool }
import ./room { Cell, Direction, Tile }

pub data Model {
  tiles: List<List<Tile>>,
  hands: List<Hand>,
  tools: List<Tool>,
  felt: List<List<Touch>>,
  owner: Int,
  has_rung: Bool,
}

pub fn Model.of(board: Board) -> Model {
  Model {
    tiles: board.room.rows,
    hands: board.hands,
    tools: board.tools,
    felt: board.body.memories.map(memory => copy memory[..]),
    owner: board.body.living,
    has_rung: board.has_rung,
  }
}

pub fn Model.slide(edit self, move: Move) {
  while @step(move) {}
}

// Returns who would be mine at the start of this slide, and then after each of its cells.
pub fn Model.owner_at_each_cell(self, move: Move) -> List<Int> {
  var model = copy self, owners: List<Int> = [@owner]
  loop {
    goes_on = model.step(move)
    owners.push(model.owner)
    if not goes_on { return owners }
  }
}

// Moves the piece without looking, and puts it back if that was wrong. Returns whether it slides
// on.
pub fn Model.step(edit self, move: Move) -> Bool {
  if @has_rung { return false }
  before = self
  match move.piece {
    :hand => nudge(edit @hands[@owner].corner, move.direction)
    :tool(at) => nudge(edit @tools[at].cell, move.direction)
  }

  is_hand = move.piece is :hand
  cells = if move.piece is :tool(at) { [@tools[at].cell] } else { cells_of(@hands[@owner]) }
  under = cells.map(cell => @tile(cell))
  taken = @taken_cells()
  is_stopped = under.has(:wall)
    or under.has(:bell)
    or (under.has(:grille) and is_hand)
    or (under.has(:gate) and not before.gates_are_open())
    or Set.of(taken).size < taken.size
  if is_stopped {
    self = Model { ..before, has_rung: is_hand and under.has(:bell) }
    return false
  }

  @feel_since(before)
  not is_hand or @owner == before.owner
}

fn nudge(edit cell: Cell, direction: Direction) {
  match direction {
    :up => cell.y -= 1
    :down => cell.y += 1
    :left => cell.x -= 1
    :right => cell.x += 1
  }
}

fn cells_of(hand: Hand) -> List<Cell> {
  List.filled_by(15, at => Cell { x: hand.corner.x + at % 5, y: hand.corner.y + at / 5 })
}

fn Model.tile(self, cell: Cell) -> Tile { @tiles.get(cell.y)?.get(cell.x) else :wall }

fn Model.taken_cells(self) -> List<Cell> {
  @hands.flat_map(hand => cells_of(hand)) + @tools.map(tool => tool.cell)
}

pub fn Model.gates_are_open(self) -> Bool {
  @hands.any(hand => cells_of(hand).any(cell => @tile(cell) is :plate))
    or @taken_cells().any(cell => @tile(cell) is :gate)
}

// Returns (hand, finger, tool) for each tool that's at a fingertip.
fn Model.meetings(self) -> List<(Int, Int, Int)> {
  var found = List<(Int, Int, Int)>()
  for hand_at, hand in @hands {
    fingers = if hand.thumb is :left { [1, 2, 3, 4, 5] } else { [5, 4, 3, 2, 1] }
    for tool_at, tool in @tools {
      finger = fingers.get(tool.cell.x - hand.corner.x) else continue
      if tool.cell.y - hand.corner.y == (if hand.facing is :up { -1 } else { 3 }) {
        found.push((hand_at, finger, tool_at))
      }
    }
  }

  found.sorted()
}

// Looks at what's against what before and after a step, and calls anything new a touch.
fn Model.feel_since(edit self, before: Model) {
  for (hand, finger, tool) in @meetings() {
    if before.meetings().has((hand, finger, tool)) { continue }
    @felt[hand].push(Touch { kind: @tools[tool].kind, finger })
    if @felt[hand].size > 3 { _ = @felt[hand].remove(0) }
  }

  [heir] = @alike() else return
  @felt[@owner] = []
  @owner = heir
}

// Returns the other hands that have felt the owner's last three touches.
pub fn Model.alike(self) -> List<Int> {
  var alike = List<Int>()
  for hand, touches in @felt {
    if hand != @owner and touches.size == 3 and touches == @felt[@owner] { alike.push(hand) }
  }

  alike
}
