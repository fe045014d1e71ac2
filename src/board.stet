// A position in a level, and how a move changes it.
part board_rules

import ./body { Body, Contact, Finger, Touch, has_felt, is_only_match }
import ./pieces { Hand, Tool }
import ./room { Cell, Direction, Room }

// What the player can slide: the living hand, or a tool by its position in `tools`.
pub type Piece = hand | tool(Size)

pub data Move { piece: Piece, direction: Direction }

pub type Board {
  pub readonly room: Frozen<Room>,
  pub readonly hands: List<Hand>,
  pub readonly tools: List<Tool>,
  pub readonly body: Body,
  pub readonly has_rung: Bool = false,
}
  // The body knows of just the hands that are on the board, so one of those is alive.
  claim @hands.size == @body.memories.size

  // No piece is ever inside a barrier that should stop it.
  claim every hand in @hands {
    every cell: Cell {
      if is_under(hand, cell) { @room.tile(cell) is :floor | :plate | :gate }
    }
  }
  claim every tool in @tools { @room.tile(tool.cell) is not :wall | :bell }

  // No two pieces ever share a cell.
  claim every a, hand in @hands {
    every b, other in @hands { a == b or are_apart(hand, other) }
  }
  claim every a, tool in @tools {
    every b, other in @tools { a == b or tool.cell != other.cell }
  }
  claim every hand in @hands {
    every tool in @tools { not is_under(hand, tool.cell) }
  }

// Returns none if a piece is on top of a barrier or another piece.
pub fn Board.new(
  take room: Room,
  take hands: List<Hand>,
  take tools: List<Tool>,
  take body: Body,
) -> Board? {
  require hands.size == body.memories.size

  for at, hand in hands {
    if not hand_fits(room, hands, tools, at, hand) { return none }
  }

  for at, tool in tools {
    if not tool_fits(room, hands, tools, at, tool.cell) { return none }
  }

  Board { room: Frozen.of(room), hands, tools, body }
}

// Returns whether the hand at position `at` has room to lie as `placed` does.
fn hand_fits(room: Room, hands: [Hand], tools: [Tool], at: Size, placed: Hand) -> Bool {
  claim result == (is_on_hand_tiles(room, placed) and is_clear_of_pieces(hands, tools, at, placed))

  for other_at, other in hands {
    if other_at != at and other.overlaps(placed) { return false }
  }

  not tools.any(tool => placed.covers(tool.cell))
    and not placed.covers_any(cell => not room.tile(cell).admits_hands)
}

// Returns whether the tool at position `at` has room to lie on `cell`.
fn tool_fits(room: Room, hands: [Hand], tools: [Tool], at: Size, cell: Cell) -> Bool {
  for other_at, other in tools {
    if other_at != at and other.cell == cell { return false }
  }

  room.tile(cell).admits_tools and not hands.any(hand => hand.covers(cell))
}

// The gates are open while any hand lies on a plate, and they don't close on a piece in a gateway.
pub fn Board.gates_are_open(self) -> Bool {
  claim result == (is_plate_pressed(self) or is_in_gateway(self))

  @hands.any(hand => hand.covers_any(cell => @room.tile(cell) is :plate | :gate))
    or @tools.any(tool => @room.tile(tool.cell) is :gate)
}

// Slides a piece until something stops it.
pub fn Board.slide(edit self, move: Move) {
  claim terminates

  // It stops short only if it's a hand that has gone limp.
  claim has_come_to_rest(old self, move, self)

  loop {
    invariant move.piece is :tool(_) or @body.living == (old @body).living
    decreases distance_to_edge(self, move)

    if not @step(move) { return }
  }
}

// Moves a piece by one cell if it can, and returns whether its slide goes on. Ownership can move
// at any step, and not just at the end of a slide.
pub fn Board.step(edit self, move: Move) -> Bool {
  // These first five claims are the rules. Between them they settle all that a step does.

  // Just the chosen piece moves, by one cell, the way it was pushed. It does so whenever the way is
  // clear, and never otherwise. Nothing is felt unless something moves, and nothing moves once the
  // bell has rung.
  claim if can_step(old self, move) {
    has_stepped(old self, move, self)
  } else {
    is_still(old self, self)
  }

  // The room never changes.
  claim @room == old @room

  // The hands feel just the tools that have come to their fingertips, and nothing else changes
  // what they remember or which of them is alive.
  claim if can_step(old self, move) {
    has_felt(old @body, new_touches(old self, @hands, @tools, @hands.size), @body)
  }

  // The slide goes on until the piece is stopped. A hand that goes limp stops where it is.
  claim result
    == (can_step(old self, move) and (move.piece is :tool(_) or @body.living == (old @body).living))

  // Only the living hand rings the bell, by sliding into it, and that always rings it.
  claim @has_rung == (old @has_rung or strikes_bell(old self, move))

  // The rest follow from the rules. The first is what callers need to prove that they end, and the
  // others are harms, which would catch a slip in `has_stepped`, `can_step` or `has_felt`.

  // Every slide comes to an end.
  claim if result {
    distance_to_edge(self, move) < distance_to_edge(old self, move)
  }

  // A limp hand never moves.
  claim @hands.size == (old @hands).size and every at, hand in @hands {
    if at != (old @body).living or move.piece is not :hand { hand == (old @hands)[at] }
  }

  // Nothing enters a gateway unless a hand was on a plate, or a piece was in a gateway already.
  claim if is_in_gateway(self) { is_in_gateway(old self) or is_plate_pressed(old self) }

  // A step never leaves a single match waiting.
  claim if can_step(old self, move) {
    every hand in 0..@hands.size { not is_only_match(@body.memories, @body.living, hand) }
  }

  if @has_rung { return false }
  spec before = self
  has_moved = match move.piece {
    :hand => @step_hand(move.direction)
    :tool(at) => @step_tool(at, move.direction)
  }

  if not has_moved { return false }
  mover = @body.living
  @body.feel(@contacts_made_by(move, proof_only(before)))
  move.piece is :tool(_) or @body.is_alive(mover)
}

// Returns the touches that a piece has made by arriving where it is. A tool that was already
// resting on a spot isn't felt again. A hand that meets several tools feels them thumb first.
fn Board.contacts_made_by(self, move: Move, before: ProofOnly<Board>) -> List<Contact> {
  proved require before.body == @body and has_stepped(before, move, self)
  claim result == new_touches(before, @hands, @tools, @hands.size)

  moved = move.piece
  var contacts = List<Contact>()
  for hand_at, hand in @hands {
    invariant contacts == new_touches(before, @hands, @tools, hand_at)

    if moved is :hand and not @body.is_alive(hand_at) { continue }
    for finger in 1..6 {
      invariant contacts
        == new_touches(before, @hands, @tools, hand_at)
          + new_touches_on(before, @hands, @tools, hand_at, finger - 1)

      spot = hand.spot(finger)
      tool_at = @tools.find_where(tool => tool.cell == spot) else continue
      if moved is :hand or moved == :tool(tool_at) {
        contacts.push(Contact {
          hand: hand_at,
          touch: Touch { kind: @tools[tool_at].kind, finger },
        })
      }
    }
  }

  contacts
}

fn Board.step_hand(edit self, direction: Direction) -> Bool {
  spec move = Move { piece: :hand, direction }
  claim result == can_hand_enter(old self, shifted((old @hands)[(old @body).living], direction))
  claim if result { has_stepped(old self, move, self) } else { is_still(old self, self) }
  claim @has_rung == (old @has_rung or strikes_bell(old self, move))
  claim if is_in_gateway(self) { is_in_gateway(old self) or is_plate_pressed(old self) }

  at = @body.living
  moved = Hand { ..@hands[at], corner: @hands[at].corner.next(direction) }
  if moved.covers_any(cell => @room.tile(cell) is :bell) {
    @has_rung = true
    return false
  }

  if not hand_fits(@room.value, @hands, @tools, at, moved) { return false }
  if moved.covers_any(cell => @room.tile(cell) is :gate) and not @gates_are_open() { return false }
  @hands[at] = moved
  true
}

fn Board.step_tool(edit self, at: Size, direction: Direction) -> Bool {
  spec move = Move { piece: :tool(at), direction }
  claim result == can_tool_enter(old self, at, (old @tools)[at].cell.next(direction))
  claim if result { has_stepped(old self, move, self) } else { is_still(old self, self) }

  cell = @tools[at].cell.next(direction)
  if not tool_fits(@room.value, @hands, @tools, at, cell) { return false }
  if @room.tile(cell) is :gate and not @gates_are_open() { return false }
  @tools[at].cell = cell
  true
}
