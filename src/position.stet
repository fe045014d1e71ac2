// A board without its room, packed small enough that a search can keep half a million of them.
import bytes { Bytes }
import ./board { Board }
import ./body { Body }
import ./pieces { Hand, Tool }
import ./room { Room }

pub type Position = List<u8>

data Contents { hands: List<Hand>, tools: List<Tool>, body: Body }

Contents is Bytes

// Two boards in one room have the same position only if they're the same. It leaves out the bell,
// since no search goes on from a win.
pub fn pack(board: Board) -> Position {
  require not board.has_rung
  claim stands_for(result, board)

  bytes.encode(Contents { hands: board.hands, tools: board.tools, body: board.body })
}

pub fn unpack(position: Position, room: Room) -> Board {
  claim result.room.value == room and stands_for(position, result)

  Contents { hands, tools, body } =
    bytes.try_decode<Contents>(position) else panic("a position comes from `pack`")
  Board.new(room, hands, tools, body) else panic("a position is unpacked in its own room")
}

pub spec fn stands_for(position: Position, board: Board) -> Bool {
  opaque

  not board.has_rung
    and bytes.try_decode<Contents>(position) is some(contents)
    and contents.hands == board.hands
    and contents.tools == board.tools
    and contents.body == board.body
}
