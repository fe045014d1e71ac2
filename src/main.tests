// These tests run the real main on a fake terminal. Time is simulated, so waiting takes no time.
import random
import sockets { FakeSignals }
import system { FakeEnv, FakeLog, FakeStdin, FakeStdout }
import unix { FakeTerminal }
import extra/tui

with Env = FakeEnv.new(),
  Log = FakeLog.new(),
  Signals = FakeSignals.new(),
  Stdin = FakeStdin { input: [], stays_open: true },
  Stdout, Console = FakeStdout.new(),
  Terminal = FakeTerminal.new()

test "q and then y quit, and the terminal is put back" {
  // If a key were lost, the program would rightly keep running.
  run_as_written()
  Stdin.after(1s, "d")
  Stdin.after(5s, "q")
  Stdin.after(6s, "y")
  expect main() == 0 and Terminal.mode is :normal
  expect Stdout.out.contains("tingles")
}

test "a slip onto Q after a win doesn't end the game" {
  screen = terminal_after(["dhs", "q", each("w", "q", "\x1b[E"), "y", "uu"])
  expect screen.contains("*···········   Moves 0 ")
}

fn resize_after(time: Duration, columns: Int, rows: Int) {
  Terminal.after(time, columns, rows)
  Signals.after(time, :winch)
}

test "Y quits with success after the window has shrunk and grown back" {
  run_as_written()
  Stdin.after(1s, "\x1b[Cq")
  resize_after(2s, 60, 20)
  resize_after(3s, 80, 24)
  Stdin.after(4s, "y")
  expect main() == 0
}

test "Q quits at once with success in a small window that's hiding the rules" {
  run_as_written()
  Stdin.after(1s, "?")
  resize_after(2s, 60, 20)
  Stdin.after(3s, "q")
  expect main() == 0
}

test "Ctrl-C isn't a success" {
  run_as_written()
  Stdin.after(1s, each("", "d", "dq") + "\x03")
  expect main() == 130
}

test "the terminal is put back after SIGTERM" {
  run_as_written()  // If the signal were lost, the program would rightly keep running.
  Signals.after(1s, :term)
  _ = main()
  expect Terminal.mode is :normal and Signals.exit_signal == :term
}

test "the program says so if there's no terminal" {
  Terminal.attached = false
  expect main() == 1 and Log.lines.any(line => line.contains("can't use the terminal"))
}

test "--level chooses where to start" {
  run_as_written()
  Env.arguments = ["--level", "12"]
  Stdin.after(1s, "q")
  expect main() == 0 and Stdout.out.contains("12. Many hands")
}

test "a level that doesn't exist is refused" {
  Env.arguments = ["--level", each("0", "13", "x")]
  expect main() == 2
}

// Types the keys `gap` apart, and returns what's on the screen just before Ctrl-C closes it. A
// Session can't stand in for this, since it reads keys by its own options and not by main's.
fn terminal_after(keys: [Str], gap: Duration = 1s) -> Text {
  run_as_written()
  Stdout.out = []
  for at, key in keys { Stdin.after(1s + gap * at, key) }
  Stdin.after(3s + gap * keys.size, "\x03")
  expect main() == 130
  last_screen()
}

fn last_screen() -> Text {
  leave_full_screen = "\x1b[?1049l"
  var screen = tui.Pane.new(Terminal.columns, Terminal.rows, 0)
  _ = screen.push(Stdout.out.cut_bytes(leave_full_screen).0)
  screen.frame(0).text()
}

test "Alt-R doesn't wipe out a win" {
  expect terminal_after(["dhs", "\x1br"]).contains("Ding! 2 moves")
}

test "Alt-D only closes the rules" {
  screen = terminal_after(["?", "\x1bd"])
  expect screen.contains("Moves 0") and not screen.contains("Rules")
}

// What a terminal sends for keys that README.md doesn't list: any other character, anything with
// Alt or Ctrl, and an arrow or Tab with Shift.
fn unlisted_keys() -> List<Text> {
  ascii = List.filled_by(128, code => "{Char(u8(code))}")
  arrows = ["A", "B", "C", "D"]

  // The library stops or suspends the program at Ctrl-C and Ctrl-Z.
  listed = "wasd\t hbfiu\x08\x7frnp\rc?q\x03\x1a"
  ascii.filter(key => not listed.contains(key.lower_ascii()))
    + ascii.map(key => "\x1b{key}")
    + arrows.map(arrow => "\x1b\x1b[{arrow}")
    + arrows.flat_map(arrow => List.filled_by(7, mods => "\x1b[1;{mods + 2}{arrow}"))
    + ["\x1b[Z"]
}

test "a key that isn't listed changes nothing, and just closes the rules" {
  set_time_limit(120s)
  keys = unlisted_keys()
  key = keys[each(0..keys.size)]
  (position, page) = each(("nd", ""), ("nd", "?"), ("dhs", ""))
  expect terminal_after([position, page, key]) == terminal_after([position])
}

test "Backspace undoes on a terminal that sends it as Ctrl-H" {
  expect terminal_after(["d", "\x08"]).contains("Moves 0")
}

// Each row has the keys that lead up to it, a key, and the other ways that the same thing is sent.
// Arrows and the keypad's Enter have a second form, for a terminal in application mode.
const spellings: List<(Text, Text, List<Text>)> = [
  ("", "d", ["D", "\x1b[C", "\x1bOC"]),
  ("dh", "a", ["A", "\x1b[D", "\x1bOD"]),
  ("dh", "w", ["W", "\x1b[A", "\x1bOA"]),
  ("dh", "s", ["S", "\x1b[B", "\x1bOB"]),
  ("d", "\t", [" "]),
  ("d", "u", ["U", "\x7f", "\x08"]),
  ("dhs", "\r", ["\x1bOM"]),
]

test "a listed key works however the terminal sends it" {
  (position, key, others) = spellings[each(0..spellings.size)]
  expected = terminal_after([position, key])
  expect expected != terminal_after([position])
  for other in others { expect terminal_after([position, other]) == expected }
}

// The ways that a code of three bytes can arrive in pieces.
fn splits(code: Str) -> List<List<Text>> {
  [[code[..1], code[1..]], [code[..2], code[2..]], [code[..1], code[1..2], code[2..]]]
}

// Left, Right, F2 and F3.
test "an arrow or a function key that arrives in pieces isn't taken as a letter" {
  (position, code) = each(("", "\x1b[D"), ("", "\x1b[C"), ("", "\x1bOQ"), ("d", "\x1bOR"))
  keys: List<Text> = [position] + splits(code)[each(0..3)]
  gap = each(70ms, 300ms, 1m)
  expect terminal_after(keys.map(key => key[..]), gap) == terminal_after([position])
}

test "a capital works after a key that arrived in pieces, and after Esc alone" {
  expected = terminal_after(["d"])
  expect terminal_after(["\x1b", "O", "Q", "D"], 300ms) == expected
  expect terminal_after(["\x1b", "D"], 300ms) == expected
}

test "a paste after Esc and [ makes a capital a letter again, and a resize doesn't" {
  // The keys come 300 ms apart from 1 s on, so this takes the place of the empty one.
  resize_after(1300ms, 100, 30)
  keys = ["\x1b[", "", "D", "\x1b[", "\x1b[200~x\x1b[201~", "D"]
  (count, moves) = each((3, 0), (6, 1))
  screen = terminal_after(keys[..count], 300ms)
  expect screen.lines()[3].contains("Moves {moves} ")  // The larger window centers the game.
  expect screen.contains("Leo tingles") == (moves == 1)
}

// A whole arrow, a key that the library can't name, and a paste.
const whole_codes: List<Text> = ["\x1b[C", "\x1b[E", "\x1b[200~D\x1b[201~"]

// Returns small letters that should do the same as `piece`, after the bytes in `earlier`.
fn plain_keys(piece: Str, earlier: Str) -> Text {
  if whole_codes.has(piece) { return piece }
  var keys = ""
  for at, byte in piece.bytes {
    before = earlier + piece[..at]
    ends_code = byte is 'A'..='Z' and (before.ends_with("\x1b[") or before.ends_with("\x1bO"))
    keys.push(if ends_code or byte == 0x1b { 'x' } else { byte.lower_ascii() })
  }

  keys
}

// It begins with a mark, so that Q asks and the game goes on.
test "a capital is a letter unless it's straight after Esc and [ or O" (seed: u64) {
  set_time_limit(120s)
  fronts: List<Text> = ["\x1b", "\x1b", "\x1b", "\x1b[", "\x1bO", "[", "O", "o", "?"] + whole_codes
  letters = "ABCDHNPQRSUWDDdq".char_list()
  var rng = random.new(seed), pieces: List<Text> = ["dhsr"], plain: List<Text> = ["dhsr"]
  for _ in 0..=rng.below(5) {
    var next = List.filled_by(rng.below(3), _ => copy fronts[rng.below(fronts.size)])
    next.push("{["", "", "[", "O"][rng.below(4)]}{letters[rng.below(letters.size)]}")
    for piece in next {
      plain.push(plain_keys(piece, pieces.join("")))
      pieces.push(piece)
    }
  }

  gap = [70ms, 300ms, 1m][rng.below(3)]
  expect terminal_after(pieces.map(piece => piece[..]), gap)
    == terminal_after(plain.map(keys => keys[..]), gap)
}

test "a clue is drawn when it's ready, with no further key" {
  expect terminal_after(["c"]).contains("Clue: 2 moves to the bell, and Leo is your next hand.")
  expect terminal_after(["cc"]).contains("Clue: slide the brush right.")
}

test "only the latest clue is drawn, however the keys and the thinking overlap" {
  run_as_written()
  gap = each(0ms, 1ms, 20ms)
  for at, key in ["c", "n", "c", "c", "p", "d", "c"] { Stdin.after(1s + gap * at, key) }
  Stdin.after(5s, "\x03")
  expect main() == 130
  expect last_screen().contains("Clue: 1 move to the bell, with no change of hands.")
}

test "a win is helped just if a move reached the terminal, however soon the next key came" {
  run_as_written()
  asking = each("c", "cc")
  Stdin.after(1s, asking)
  wait = each(0ms, 1ms, 5ms, 20ms, 1s)
  if each(false, true) {
    Stdin.after(1s + wait, "cdhs")
  } else {
    Stdin.after(1s + wait, "c")
    Stdin.after(1s + wait + 1ms, "dhs")
  }

  Stdin.after(9s, "\x03")
  expect main() == 130
  remark = if Stdout.out.contains("the brush right.") { "with a clue" } else { "which is par" }
  expect last_screen().contains("Ding! 2 moves, {remark}.")
}
