import random
import ./atlas { Atlas, small_room }

const no_limit = 1_000_000

fn search_alone(board: Board, limit: Size) -> Outcome {
  var search = Search.new(board.room, limit)
  search.shortest_way(board)
}

fn right_outcome(atlas: Atlas, at: Size) -> Outcome {
  if atlas.way_from(at) is some(moves) { :way(moves) } else { :no_way }
}

// Returns a few of the boards on which the game is still on.
fn some_starts(edit rng: random.Rng, atlas: Atlas) -> List<Size> {
  List
    .filled_by(8, _ => Size(rng.below(atlas.boards.size)))
    .filter(at => not atlas.boards[at].has_rung)
}

test "a search finds the first of the shortest ways, whatever it has searched before" (seed: u64) {
  set_time_limit(120s)
  var rng = random.new(seed)
  atlas = small_room(edit rng).atlas
  var search = Search.new(atlas.boards[0].room, no_limit)
  for at in some_starts(edit rng, atlas) {
    expect search.shortest_way(atlas.boards[at]) == right_outcome(atlas, at)
  }
}

test "a search gives up only past its limit, and a limit never makes it wrong" (seed: u64) {
  set_time_limit(120s)
  var rng = random.new(seed)
  atlas = small_room(edit rng).atlas
  for at in some_starts(edit rng, atlas) {
    (board, right, reached) =
      (atlas.boards[at], right_outcome(atlas, at), atlas.count_reached([at]))
    expect search_alone(board, reached) == right
    hurried = search_alone(board, rng.below(reached))
    expect hurried is :gave_up or (hurried == right and right is :way(_))
  }
}

test "small rooms have long ways, second tools and ties between moves" {
  set_time_limit(120s)
  var rng = random.new(1), seen = Set<Text>()
  for _ in 0..40 {
    atlas = small_room(edit rng).atlas
    if atlas.boards[0].tools.size > 1 { seen.add("second tool") }
    for at, distance in atlas.distances {
      moves = distance else continue
      if moves >= 6 { seen.add("long") }
      if atlas.exits[at].count(((_, to)) => atlas.distances[to] == moves - 1) > 1 {
        seen.add("tie")
      }
    }
  }

  expect seen == Set.of(["second tool", "long", "tie"])
}
