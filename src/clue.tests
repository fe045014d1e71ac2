import random
import ./atlas { Atlas, small_room }
import ./model { Model }
import ./plan
import ./progress { play }

fn make(edit progress: Progress, move: Move) {
  while progress.current.selected != move.piece { progress.select_next() }
  play(edit progress, move.direction)
}

fn ask(level: Level, progress: Progress, limit: Size = max_positions) -> Clue {
  Question.new(level, progress).answer(limit)
}

// A game in a small room. `trail` has the atlas's number for each board so far.
type Game { level: Level, atlas: Atlas, progress: Progress, trail: List<Size> }

fn written(move: Move) -> Text {
  who = if move.piece is :tool(at) { "{at}" } else { "H" }
  who + ["^", "v", "<", ">"][Int(move.direction)]
}

// Begins along the level's solution, and then wanders, but never rings the bell.
fn random_game(edit rng: random.Rng) -> Game {
  room = small_room(edit rng)
  atlas = room.atlas
  known = atlas.way_from(0) else panic("a small room can be won")
  solution = known.map(move => written(move)).join(" ")
  level = Level { title: "", lesson: "", plan: room.plan, memories: room.memories, solution }
  var progress = Progress.new(level.start()), trail: List<Size> = [0]
  right_moves = rng.below(known.size)
  for turn in 0..right_moves + rng.below(40) {
    at = trail[trail.size - 1]
    exits = atlas.exits[at].filter(((move, _)) => turn >= right_moves or move == known[turn])
    (move, to) = exits[rng.below(exits.size)]
    if to == at or atlas.boards[to].has_rung { continue }
    make(edit progress, move)
    trail.push(to)
  }

  Game { level, atlas, progress, trail }
}

fn Game.fewest_undos(self) -> Int {
  @trail.reversed().find_where(at => @atlas.distances[at] is not none) else panic("no way at all")
}

// How far back the latest board on the level's known solution is. No clue sends the player further.
fn Game.undos_to_known_solution(self) -> Int {
  var board = @level.start(), path: List<Board> = [board]
  for move in @level.winning_moves() {
    board.slide(move)
    path.push(board)
  }

  @trail.reversed().find_where(at => path.has(@atlas.boards[at])) else panic("no start")
}

fn Game.right_clue(self) -> Clue {
  moves = @atlas.way_from(@trail[@trail.size - 1]) else return :no_way(:fewest(@fewest_undos()))
  var model = Model.of(@progress.current.board), owners = List<Int>()
  for move in moves {
    owners.append(model.owner_at_each_cell(move))
    model.slide(move)
  }

  owners.dedup()
  next_hand = owners.get(1).map(hand => Size(hand))
  :way(Way { moves: moves.size, next_hand, first_move: moves[0] })
}

// Enough to settle a clue. It needn't search from a position on the known solution to send the
// player back there.
fn Game.positions_needed(self) -> Size {
  searches = min(@fewest_undos() + 1, max(@undos_to_known_solution(), 1))
  @atlas.count_reached(@trail.last_items(searches))
}

test "a clue is exact if it may try every position that it needs" (seed: u64) {
  set_time_limit(120s)
  var rng = random.new(seed)
  game = random_game(edit rng)
  expect ask(game.level, game.progress, game.positions_needed()) == game.right_clue()
}

// Expects each move to bring the count down by one.
fn follow_clues(level: Level, edit progress: Progress, limit: Size) {
  :way(first) = ask(level, progress, limit) else panic("the clue finds no way")
  for left in reverse 1..=first.moves {
    :way(way) = ask(level, progress, limit) else panic("the clue has lost the way")
    expect way.moves == left
    make(edit progress, way.first_move)
  }

  expect progress.current.board.has_rung
}

// The lowest limit at which a clue finds a way from everywhere on the level's solution.
fn lowest_limit(level: Level) -> Size {
  var progress = Progress.new(level.start()), limit = 1
  for move in level.winning_moves() {
    while ask(level, progress, limit) is not :way(_) { limit += 1 }
    make(edit progress, move)
  }

  limit
}

test "under any limit, a clue is true, and following the clues wins" (seed: u64) {
  set_time_limit(120s)
  var rng = random.new(seed)
  game = random_game(edit rng)
  lowest = lowest_limit(game.level)
  for limit in [lowest, lowest + rng.below(10), lowest + rng.below(game.atlas.boards.size)] {
    clue = ask(game.level, game.progress, limit)
    is_settled = game.atlas.count_reached(game.trail.last_items(1)) <= limit
    match clue {
      :way(_) | :no_way(:fewest(_)) => expect clue == game.right_clue()
      :no_way(:at_most(undos)) => {
        expect game.right_clue() is :no_way(_) and undos == game.undos_to_known_solution()
        expect game.positions_needed() > limit
      }
      :cant_tell(_) => expect not is_settled
    }

    var progress = copy game.progress
    if clue is :no_way(:fewest(undos) | :at_most(undos)) | :cant_tell(undos) {
      expect max(game.fewest_undos(), 1) <= undos <= game.undos_to_known_solution()
      for _ in 0..undos { progress.undo() }
    }

    follow_clues(game.level, edit progress, limit)
  }
}

test "random games in small rooms get every kind of clue" {
  set_time_limit(120s)
  var rng = random.new(1), seen = Set<Text>()
  for _ in 0..100 {
    game = random_game(edit rng)
    for limit in [lowest_limit(game.level), max_positions] {
      seen.add(match ask(game.level, game.progress, limit) {
        :way(way) => if way.next_hand is none { "same hand" } else { "next hand" }
        :no_way(:at_most(undos)) if undos > game.fewest_undos() => "too far back"
        :no_way(:fewest(undos)) if 1 < undos < game.undos_to_known_solution() =>
          "short of the known solution"
        :no_way(_) => "no way"
        :cant_tell(_) => "can't tell"
      })
    }
  }

  expect seen == Set.of([
    "same hand",
    "next hand",
    "too far back",
    "short of the known solution",
    "no way",
    "can't tell",
  ])
}

// A clue that gives up sends the player to one of these.
test "a clue finds the way from every position on every level's solution" {
  set_time_limit(120s)
  level = levels.all[each(0..levels.all.size)]
  var progress = Progress.new(level.start())
  for made, move in level.winning_moves() {
    expect ask(level, progress) is :way(way) and way.moves == level.par() - made
    make(edit progress, move)
  }
}

test "the next hand may be mine for only part of a slide" {
  rows = [".bbbbb", ".bbbbb", ".12345", "B.....", ".12345", ".aaaaa", ".aaaaa"]
  start = plan.read(rows.join("\n"), ["I1 B4 B5", "B4 B5"])
  stroke = Move { piece: :tool(0), direction: :right }
  var owners = Model.of(start).owner_at_each_cell(stroke)
  owners.dedup()
  expect owners == [0, 1, 0] and first_heir(start, [stroke]) == 1
}
