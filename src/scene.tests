import ./levels
import ./plan

fn drawn(rows: [Str], memories: [Str], held: Piece?) -> List<Text> {
  board = plan.read(rows.join("\n"), memories)
  picture(board, held).text().lines().map(line => "{line.trim_end()}")
}

test "each finger lines up with its number, whichever way the hand lies" {
  rows = [
    "......bbbbb",
    "12345.bbbbb",
    "aaaaa.54321",
    "aaaaa......",
  ]

  expect drawn(rows, ["", ""], :hand) == [
    "1 2 3 4 5    ▄█ Leo █▄",
    "  █ █ █ ▄    █▀█▀█▀█ █",
    "█ █▄█▄█▄█    ▀ █ █ █",
    "▀█<YOU>█▀    5 4 3 2 1",
  ]
}

test "a held tool shows how far it would slide" {
  rows = ["12345.#", "aaaaa..", "aaaaa..", "!.:.=.I", "o.....F"]
  expect drawn(rows, [""], :tool(0)) == [
    "  █ █ █ ▄   ██",
    "█ █▄█▄█▄█   ·",
    "▀█ YOU █▀   ·",
    "▟▙  ┼┼  ╬╬· I*",
    "()          F~",
  ]
}

test "the floor has its own background, so the board looks the same on a light terminal" {
  frame = picture(plan.read("12345.\naaaaa.\naaaaa.", [""]), none)
  expect frame.runs().all(row => row.last()?.style.background == floor_color)
}

test "notes fly from a bell that has rung" {
  var board = plan.read("12345...\naaaaa!..\naaaaa...", [""])
  expect not picture(board, none).text().contains("♫")
  board.slide(Move { piece: :hand, direction: :right })
  expect picture(board, none).text().contains("▟▙  ♫")
}

// Returns the board after each cell of each move of a level's solution.
fn positions_in(level: levels.Level) -> List<Board> {
  var board = level.start(), positions: List<Board> = [level.start()]
  for move in level.winning_moves() {
    while board.step(move) { positions.push(board) }
    positions.push(board)
  }

  positions
}

// Returns the style of each column of each row.
fn styles_of(frame: Frame) -> List<List<Style>> {
  frame.runs().map(row => row.flat_map(run => List.filled(run.text.char_count(), run.style)))
}

test "just the living hand is labeled YOU and has skin, at every moment of every solution" {
  held: Piece? = each(none, :hand, :tool(0))
  for board in positions_in(levels.all[each(0..levels.all.size)]) {
    frame = picture(board, held)
    text = frame.text()
    styles = styles_of(frame)
    expect text.count("YOU") == 1 and text.count("<") == (if held == :hand { 1 } else { 0 })
    for at, hand in board.hands {
      is_mine = at == board.body.living
      (left, top) = (2 * hand.corner.x, hand.corner.y)
      palm =
        text.lines()[if hand.facing is :up { top + 2 } else { top }].char_list()[left..left + 10]
      label = if not is_mine {
        " {hand_names[at]} "
      } else if held == :hand {
        "<YOU>"
      } else {
        " YOU "
      }

      expect palm.map(char => "{char}").join("").contains(label)

      block = styles[top..top + 3].flat_map(row => copy row[left..left + 10])
      expect block.all(
        style => is_mine == (style.color == skin_color or style.background == skin_color)
      )
    }
  }
}

test "a gate looks open just while it is" {
  var board = plan.read("12345.o\naaaaa..\naaaaa..\n=......", [""])
  expect picture(board, none).text().lines()[3].starts_with("╬╬")
  board.slide(Move { piece: :hand, direction: :right })
  expect picture(board, none).text().lines()[3].starts_with("::")
}
