// The parts of a level that never move.

// (0, 0) is the top left.
pub data Cell { x: Int, y: Int }

pub table Direction | dx: Int | dy: Int {
  up                | 0       | -1
  down              | 0       | 1
  left              | -1      | 0
  right             | 1       | 0
}

pub fn Cell.next(self, direction: Direction) -> Cell {
  // The board's rules use this too, so it's checked apart from the table.
  claim match direction {
    :up => result.x == @x and result.y == @y - 1
    :down => result.x == @x and result.y == @y + 1
    :left => result.x == @x - 1 and result.y == @y
    :right => result.x == @x + 1 and result.y == @y
  }

  Cell { x: @x + direction.dx, y: @y + direction.dy }
}

pub table Tile | admits_hands: Bool | admits_tools: Bool {
  floor        | true               | true
  wall         | false              | false
  grille       | false              | true
  plate        | true               | true
  gate         | true               | true  // while it's open
  bell         | false              | false
}

pub data Room { rows: List<List<Tile>> }

// Everything outside the room is wall, so every slide comes to an end.
pub fn Room.tile(self, cell: Cell) -> Tile {
  claim if 0 <= cell.y < @rows.size and 0 <= cell.x < @rows[cell.y].size {
    result == @rows[cell.y][cell.x]
  } else {
    result is :wall
  }

  row = @rows.get(cell.y) else return :wall
  row.get(cell.x) else :wall
}

test "outside the room there's only wall" {
  room = Room { rows: [[:floor, :grille]] }
  expect room.tile(Cell { x: 1, y: 0 }) == :grille
  expect room.tile(Cell { x: 0, y: 0 }.next(each(:up, :down, :left))) == :wall
  expect room.tile(Cell { x: 2, y: 0 }) == :wall
}
