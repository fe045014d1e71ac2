// The levels, in the order that they're played.
import ./board { Board, Move, Piece }
import ./plan
import ./room { Direction }

pub data Level {
  title: Text,
  lesson: Text,
  // plan.stet says how to read these two.
  plan: Text,
  memories: List<Text>,
  // A shortest way to win. A move is a piece and one of ^ v < >. The piece is H for the living
  // hand, or a tool's position in the plan, counted from 0 in reading order.
  solution: Text,
}

pub fn Level.start(self) -> Board {
  plan.read(@plan, @memories) catch e { panic("the plan of {@title} is faulty: {e}") }
}

pub fn Level.winning_moves(self) -> List<Move> {
  @solution.words().map(word => parse_move(word) else panic("{word} isn't a move"))
}

pub fn Level.par(self) -> Size { @winning_moves().size }

fn parse_move(word: Str) -> Move? {
  [who, arrow] = word.bytes else return none
  piece: Piece = if who == 'H' { :hand } else { :tool(try who.to_digit(10)) }
  direction: Direction = match arrow {
    '^' => :up
    'v' => :down
    '<' => :left
    '>' => :right
    else => return none
  }

  Move { piece, direction }
}

pub const all: List<Level> = [
  Level {
    title: "In step",
    lesson: "Your hand is walled in, but the rubber one isn't. Slide the brush right, over "
      + "the numbered fingertips of both. Then press H to take up your new hand, and "
      + "slide it into the bell.",
    plan: """
      #######################
      #..........#..........#
      #B.........:..........#
      #...12345..#..12345...#
      #...aaaaa..#..bbbbb...#
      #...aaaaa..#..bbbbb...#
      #..........#..........#
      #..........#..........#
      #..........#....!.....#
      #######################
      """,
    memories: ["", ""],
    solution: "0> Hv",
  },
  Level {
    title: "Mirror image",
    lesson: "Touches must match finger for finger, and Leo's thumb is on the other side. "
      + "They needn't be felt at the same moment. Press Tab, or F again, for the other "
      + "feather.",
    plan: """
      #######################
      #..........#........!.#
      #..........#..........#
      #F.........#F.........#
      #...12345..#..54321...#
      #...aaaaa..#..bbbbb...#
      #...aaaaa..#..bbbbb...#
      #..........#..........#
      #######################
      """,
    memories: ["", ""],
    solution: "0> 0< 1> H^ H>",
  },
  Level {
    title: "Reach out",
    lesson: "Nothing can get at Leo, who still remembers three touches from long ago. Feel "
      + "the same three, by sliding your hand past the tools. When two fingers are "
      + "touched at once, the lower number comes first.",
    plan: """
      #########################
      #...............#.......#
      #.....B.F.......#.12345.#
      #12345..........#.bbbbb.#
      #aaaaa..........#.bbbbb.#
      #aaaaa..........#.......#
      #...............#...!...#
      #########################
      """,
    memories: ["", "B5 B4 F5"],
    solution: "0> H> Hv",
  },
  Level {
    title: "Cold snap",
    lesson: "A tool that runs straight into a finger taps it just once. So does a finger "
      + "that runs into a tool.",
    plan: """
      #######################
      #...I..B...#..........#
      #..........#..........#
      #..........#..12345...#
      #..........#..bbbbb...#
      #..12345...#..bbbbb...#
      #..aaaaa...#..........#
      #..aaaaa...#....!.....#
      #######################
      """,
    memories: ["", "I2 I2 B5"],
    solution: "0v 0^ H^ Hv",
  },
  Level {
    title: "Twins",
    lesson: "When two hands match you, you can't tell which is yours, and you stay where "
      + "you are. Give the wrong one something else to feel.",
    plan: """
      #########################
      #.......#...#...........#
      #B......#...:...........#
      #.12345.#.......#F......#
      #.aaaaa.#.......#.......#
      #.aaaaa.#.12345.#.12345.#
      #.......#.bbbbb.#.ccccc.#
      #.......#.bbbbb.#.ccccc.#
      #.......#.......#.......#
      #.......#.......#...!...#
      #########################
      """,
    memories: ["", "B3 B4 B5", "B3 B4 B5"],
    solution: "0> 1^ 1< 1v Hv",
  },
  Level {
    title: "Dead weight",
    lesson: "The gate is open while a hand lies on the plate. A limp hand weighs as much as "
      + "a living one, so think about where you leave yours.",
    plan: """
      #########################
      #...........#...........#
      #.12345.....#...........#
      #.aaaaa.....#...........#
      #.aaaaa.....#...........#
      #...........:..........I#
      #...........#..54321....#
      #...........#..bbbbb....#
      #.........o.#..bbbbb....#
      ###############=====#####
      #.......................#
      #!......................#
      #.......................#
      #########################
      """,
    memories: ["", ""],
    solution: "Hv H> 0< 0> Hv H<",
  },
  Level {
    title: "Combination",
    lesson: "Brush, feather, brush. Only your last three touches count, so it doesn't "
      + "matter what you bump into on the way.",
    plan: """
      #######################
      #.............#.......#
      #.............#.12345.#
      #.............#.bbbbb.#
      #.............#.bbbbb.#
      #12345...F....#.......#
      #aaaaa........#.......#
      #aaaaa.B......#...!...#
      #######################
      """,
    memories: ["", "B4 F2 B3"],
    solution: "0^ 0< H^ 1^ 0> H> Hv",
  },
  Level {
    title: "Letting go",
    lesson: "There's nothing to stop your hand on that plate. But a hand that goes limp in "
      + "the middle of a slide drops right where it is.",
    plan: """
      ###########################
      #...............#.........#
      #...............#..12345..#
      #...............#..bbbbb..#
      #.#.F...........#..bbbbb..#
      #...............#.........#
      #12345..........###=====###
      #aaaaa..o.......#.........#
      #aaaaa..........#....!....#
      ###########################
      """,
    memories: ["", "F1 F2 F3"],
    solution: "0v 0> H^ 0< Hv H> H< Hv",
  },
  Level {
    title: "Relay",
    lesson: "Go to Max by way of Leo. One tool can stop another just where you want it.",
    plan: """
      ###########################
      #.......#.........#.......#
      #.......#.........#.12345.#
      #.......:.........#.ccccc.#
      #.12345.#.F54321.B#.ccccc.#
      #.aaaaa.#..bbbbb..#.......#
      #.aaaaa.#..bbbbb..#.......#
      #.......#.........#...!...#
      ###########################
      """,
    memories: ["", "", "F2 F1 B5"],
    solution: "0^ 0> 0v 0< 0> H^ 1< Hv H< Hv",
  },
  Level {
    title: "There and back",
    lesson: "The bell is on your side, and the plate isn't. A hand that has gone limp can "
      + "be yours again.",
    plan: """
      #######################
      #..........#......#...#
      #..........:..........#
      #..12345...#...54321..#
      #..aaaaa...#...bbbbb..#
      #..aaaaa...#...bbbbb..#
      #..........:..........#
      #=====######...I......#
      #..........#..........#
      #..!.......#.........o#
      #######################
      """,
    memories: ["", ""],
    solution: "H< 0< 0^ 0> 0v 0< 0> Hv H> 0< Hv",
  },
  Level {
    title: "Wrong hand",
    lesson: "Leo is eager to be yours, but it's Max who lies by the bell.",
    plan: """
      ###########################
      #.........#.........bbbbb.#
      #.........:.........bbbbb.#
      #......#..#.........54321.#
      #.........:.#.............#
      #..12345..##..............#
      #..aaaaa..#..12345........#
      #..aaaaa..#.Fccccc........#
      ###########..ccccc........#
      #############!#############
      """,
    memories: ["", "F3 F2 F1", ""],
    solution: "0^ 0> 0v 0< 0^ 0< 0v 0< 0> 0< 0> Hv",
  },
  Level {
    title: "Many hands",
    lesson: "One to start from, one to hold the gate, one to learn what Zoe remembers, and "
      + "Zoe to ring the bell.",
    plan: """
      ###########################
      #............#............#
      #............:............#
      #.12345......#......54321.#
      #.aaaaa......#......bbbbb.#
      #.aaaaa......#......bbbbb.#
      ##############::::::::::::#
      #....#.......#............#
      #....=.ddddd.#I...........#
      #.!..=.ddddd.#..12345..B..#
      #....=.54321.#..ccccc.....#
      #....#.......#..ccccc....o#
      ###########################
      """,
    memories: ["", "", "", "I5 B1 B2"],
    solution: "1> 1^ 0> 0^ 0< 0> H> 0< H> H^ 1< H<",
  },
]
