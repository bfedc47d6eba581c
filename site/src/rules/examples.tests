// Games that several tests share.
import ./coasts { Coast }
import ./game { Move }
import ./grid { Plot, Row, Stretch }

pub fn at(stretch: Stretch, row: Row) -> Plot { Plot { stretch, row } }

pub fn idle(seasons: Size) -> List<Move> { List.filled(seasons, Move.end_season) }

// Reads moves in short. `e` ends the season, `c34` builds a cottage at (3, 4), `m36` the museum,
// and `r2074` moves (2, 0) to (7, 4). `s2` builds steps, `b2` a barrier, and `x2` takes that down.
pub fn moves_in(short: Str) -> List<Move> {
  short.words().list().map(word => {
    digits = word.bytes[1..].map(digit => Int(digit.to_digit(10) else panic("not a move: {word}")))
    match (word[0], digits[..]) {
      ('e', []) => Move.end_season
      ('c', [stretch, row]) => :build_cottage(at(stretch, row))
      ('m', [stretch, row]) => :build_museum(at(stretch, row))
      ('r', [a, b, c, d]) => :relocate(at(a, b), at(c, d))
      ('s', [stretch]) => :build_steps(stretch)
      ('b', [stretch]) => :build_barrier(stretch)
      ('x', [stretch]) => :remove_barrier(stretch)
      else => panic("not a move: {word}")
    }
  })
}

// A game that earns three stars. On the later coasts, it's won as its 19th season ends.
pub fn win_on(coast: Coast) -> List<Move> {
  match coast {
    :fossil_cliffs => winning_moves()
    :chapel_bay => moves_in(
      "r2074 m36 e s2 e b0 e e c34 e s6 b2 e b6 x0 e x6 x2 c15 e e r4344 s3 b4 b1 e c75 e x4 c85 e "
        + "x1 c45 e s1 b1 b8 b4 e x1 c25 c35 e c05 e e s8 e e"
    )
    :turning_sands => moves_in(
      "r2004 m16 e s2 e e c63 e r4334 s5 e b6 e c35 e c45 e s6 e b9 e b1 c75 e x6 b3 c55 e x3 x9 "
        + "c56 e s0 s3 c85 e x1 c94 e e r9495 s8 e r8405 e e"
    )
    :wreckers_cove => moves_in(
      "r2074 m36 e s2 e e e c46 e s6 e b2 e x2 b1 c34 e r4314 e s3 c35 e x1 b6 e c45 c04 e c94 e "
        + "x6 c25 e c95 e b1 e r9456 x1 b0 e r8405 s0 s9 e r1496 e"
    )
  }
}

// Chapel Bay's win, but finished so that its last storm cracks the ground under the chapel.
pub fn won_but_for_the_chapel() -> List<Move> {
  moves = win_on(:chapel_bay)
  moves[..moves.size - 6] + moves_in("c05 e b5 e s8 e e")
}

// Chapel Bay in its 24th season, whose storm will crack the ground under the chapel.
pub fn chapel_cut_at_the_last() -> List<Move> {
  moves = win_on(:chapel_bay)
  moves[..moves.size - 3] + moves_in("e e e e e e b5")
}

// Turning Sands in its last season, with 12 homes and 23 bones, and no way to get the rest.
pub fn two_bones_short() -> List<Move> {
  moves_in(
    "r2004 m16 e s2 e e c63 e r4334 s5 e b6 e c35 e c45 e s6 e b9 e b1 c75 e c05 c76 e c46 x9 s9 e "
      + "c44 b8 e e b3 x1 b4 e r7506 e r7614 b5 s3 e s0 e s9 b7 e e b9 e e"
  )
}

// A game that's won in the spring of year 5, with no home lost. Each line is a season.
pub fn winning_moves() -> List<Move> {
  seasons: List<List<Move>> = [
    [:relocate(at(2, 0), at(9, 6))],
    [:build_museum(at(6, 3))],
    [:build_steps(1)],
    [],
    [:build_steps(3)],
    [:relocate(at(4, 3), at(4, 6)), :build_steps(5)],
    [:build_barrier(4), :build_barrier(8)],
    [:build_barrier(0)],
    [:remove_barrier(8), :build_steps(4), :build_steps(8)],
    [:remove_barrier(0), :remove_barrier(4), :build_steps(0)],
    [:build_cottage(at(1, 5))],
    [:build_barrier(1), :build_barrier(4)],
    [:remove_barrier(4), :build_cottage(at(7, 4))],
    [:build_cottage(at(9, 5))],
    [:remove_barrier(1), :build_barrier(7), :build_cottage(at(5, 6))],
    [:remove_barrier(7), :build_cottage(at(4, 5))],
    [:build_steps(1), :build_steps(7), :build_cottage(at(8, 5))],
  ]

  seasons.flat_map(moves => moves + [Move.end_season])
    + [:build_cottage(at(7, 5)), :build_cottage(at(3, 6))]
}

// The winning game, but with one building moved to (0, 5), just before the 17th storm cracks that.
pub fn won_but_for_a_crack(moved: Plot) -> List<Move> {
  var moves = winning_moves()
  moves.insert(moves.size - 3, :relocate(moved, at(0, 5)))
  moves
}

// A game that's won as its last season ends, by a storm that cracks (3, 6) under a home.
pub fn won_at_the_last() -> List<Move> {
  opening = winning_moves()
  opening[..opening.size - 6] + idle(7) + [
    :build_steps(2), :build_steps(8), :build_cottage(at(1, 6)), :build_cottage(at(2, 6)),
    :build_cottage(at(3, 6)), :build_barrier(2), :end_season,
  ]
}

// Two cottages are on cracks, at Blue Lias and Black Ven, and a third is two rows behind one.
pub fn two_homes_threatened() -> List<Move> {
  [Move.build_cottage(at(3, 2)), :build_cottage(at(4, 1))] + idle(3)
}

// No storm makes more than three cuts, so no more buildings than this can fall at once.
pub fn three_homes_threatened() -> List<Move> {
  [Move.relocate(at(2, 0), at(6, 2)), :relocate(at(4, 3), at(4, 2)), :build_cottage(at(0, 3))]
    + idle(4)
}

pub fn museum_threatened() -> List<Move> { [Move.build_museum(at(3, 1))] + idle(1) }

// The winning game, but with bones left on the shore so that it goes on. By its last season it
// has built 17 cottages, and the first and the last are both on cracks.
pub fn crowded_moves() -> List<Move> {
  seasons: List<List<Move>> = [
    [:build_cottage(at(0, 6)), :build_cottage(at(1, 6))],
    [:build_cottage(at(2, 6)), :build_cottage(at(3, 6))],
    [:build_cottage(at(6, 6))],
    [:build_cottage(at(7, 6))],
    [:build_cottage(at(8, 6)), :build_cottage(at(6, 5))],
    [:build_barrier(3), :build_barrier(8)],
    [:relocate(at(9, 5), at(7, 5)), :relocate(at(9, 6), at(9, 5)), :relocate(at(6, 5), at(4, 4))],
  ]

  opening = winning_moves()
  opening[..opening.size - 6] + seasons.flat_map(moves => moves + [Move.end_season])
}
