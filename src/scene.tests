import ./plan

fn drawn(rows: [Str], memories: [Str], held: Piece?) -> List<Text> {
  board = plan.read(rows.join("\n"), memories)
  picture(board, held).text().lines().map(line => "{line.trim_end()}")
}

test "each finger lines up with its number, whichever way the hand lies" {
  rows = [
    "......bbbbb",
    "12345.bbbbb",
    "aaaaa.54321",
    "aaaaa......",
  ]

  expect drawn(rows, ["", ""], :hand) == [
    "1 2 3 4 5    ▄█ Leo █▄",
    "  █ █ █ ▄    █▀█▀█▀█ █",
    "█ █▄█▄█▄█    ▀ █ █ █",
    "▀█<YOU>█▀    5 4 3 2 1",
  ]
}

test "a held tool shows how far it would slide" {
  rows = ["12345.#", "aaaaa..", "aaaaa..", "!.:.=.I", "o.....F"]
  expect drawn(rows, [""], :tool(0)) == [
    "  █ █ █ ▄   ██",
    "█ █▄█▄█▄█   ·",
    "▀█ YOU █▀   ·",
    "▟▙  ┼┼  ╬╬· I*",
    "()          F~",
  ]
}

test "the floor has its own background, so the board looks the same on a light terminal" {
  frame = picture(plan.read("12345.\naaaaa.\naaaaa.", [""]), none)
  expect frame.runs().all(row => row.last()?.style.background == floor_color)
}

test "notes fly from a bell that has rung" {
  var board = plan.read("12345...\naaaaa!..\naaaaa...", [""])
  expect not picture(board, none).text().contains("♫")
  board.slide(Move { piece: :hand, direction: :right })
  expect picture(board, none).text().contains("▟▙  ♫")
}
