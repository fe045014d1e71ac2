// The shapes of the things that slide.
import ./body { Finger, Kind }
import ./room { Cell }

// A hand has a column for each finger.
pub const hand_width = 5
pub const hand_height = 3

pub type Facing = up | down
pub type Side = left | right

// `corner` is its top left cell, and `thumb` is the side of the screen that its thumb is on.
pub data Hand { corner: Cell, facing: Facing, thumb: Side }

pub data Tool { kind: Kind, cell: Cell }

pub fn Hand.covers(self, cell: Cell) -> Bool {
  @corner.x <= cell.x < @corner.x + hand_width and @corner.y <= cell.y < @corner.y + hand_height
}

pub fn Hand.overlaps(self, other: Hand) -> Bool {
  (@corner.x - other.corner.x).abs() < hand_width
    and (@corner.y - other.corner.y).abs() < hand_height
}

// Returns the cell just beyond a fingertip, where a tool touches that finger.
pub fn Hand.spot(self, finger: Finger) -> Cell {
  column = match @thumb {
    :left => finger - 1
    :right => hand_width - finger
  }

  row = match @facing {
    :up => -1
    :down => hand_height
  }

  Cell { x: @corner.x + column, y: @corner.y + row }
}

// Returns whether `test` is true of any cell that the hand covers.
pub fn Hand.covers_any(self, test: fn(Cell) -> Bool) -> Bool {
  for y in @corner.y..@corner.y + hand_height {
    for x in @corner.x..@corner.x + hand_width {
      if test(Cell { x, y }) { return true }
    }
  }

  false
}
