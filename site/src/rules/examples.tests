// Games that several tests share. Each is on Fossil Cliffs, unless another coast is named.
import ./coasts { Coast }
import ./game { Game, Move, replay }
import ./grid { Plot, Row, Stretch }

pub fn at(stretch: Stretch, row: Row) -> Plot { Plot { stretch, row } }

pub fn idle(seasons: Size) -> List<Move> { List.filled(seasons, Move.end_season) }

// Reads moves in short. `e` ends the season, `c34` builds a cottage at (3, 4), `m36` the museum,
// and `r2074` moves (2, 0) to (7, 4). `s2` builds steps, `b2` a barrier, and `x2` takes that down.
pub fn moves_in(short: Str) -> List<Move> {
  short.words().list().map(word => {
    digits = word.bytes[1..].map(digit => Int(digit.to_digit(10) else panic("not a move: {word}")))
    match (word[0], digits[..]) {
      ('e', []) => Move.end_season
      ('c', [stretch, row]) => :build_cottage(at(stretch, row))
      ('m', [stretch, row]) => :build_museum(at(stretch, row))
      ('r', [a, b, c, d]) => :relocate(at(a, b), at(c, d))
      ('s', [stretch]) => :build_steps(stretch)
      ('b', [stretch]) => :build_barrier(stretch)
      ('x', [stretch]) => :remove_barrier(stretch)
      else => panic("not a move: {word}")
    }
  })
}

pub fn game_after(moves: [Move], coast: Coast = :fossil_cliffs) -> Game { replay(moves, coast) }

// A game as far as the end of this many seasons.
pub fn first_seasons(moves: [Move], count: Size) -> List<Move> {
  var kept = List<Move>()
  for move in moves {
    if kept.count(it => it == :end_season) == count { return kept }
    kept.push(move)
  }

  panic("the game doesn't go on after {count} seasons")
}

pub fn one_move_short(moves: [Move]) -> List<Move> { moves[..moves.size - 1] }

// A game that earns three stars. On Fossil Cliffs it's won by building, after 17 seasons, and on
// the later coasts as its 19th season ends.
pub fn win_on(coast: Coast) -> List<Move> {
  match coast {
    :fossil_cliffs => moves_in(
      "r2096 e m63 e s1 e e s3 e r4346 s5 e b4 b8 e b0 e x8 s4 s8 e x0 x4 s0 e c15 e b1 b4 e "
        + "x4 c74 e c95 e x1 b7 c56 e x7 c45 e s1 s7 c85 e c75 c36"
    )
    :chapel_bay => moves_in(
      "r2074 m36 e s2 e b0 e e c34 e s6 b2 e b6 x0 e x6 x2 c15 e e r4344 s3 b4 b1 e c75 e x4 c85 e "
        + "x1 c45 e s1 b1 b8 b4 e x1 c25 c35 e c05 e e s8 e e"
    )
    :turning_sands => moves_in(
      "r2004 m16 e s2 e e c63 e r4334 s5 e b6 e c35 e c45 e s6 e b9 e b1 c75 e x6 b3 c55 e x3 x9 "
        + "c56 e s0 s3 c85 e x1 c94 e e r9495 s8 e r8405 e e"
    )
    :wreckers_cove => moves_in(
      "r2074 m36 e s2 e e e c46 e s6 e b2 e x2 b1 c34 e r4314 e s3 c35 e x1 b6 e c45 c04 e c94 e "
        + "x6 c25 e c95 e b1 e r9456 x1 b0 e r8405 s0 s9 e r1496 e"
    )
  }
}

// The win, just before its 17th storm cracks (0, 5) and (3, 5). `e c75 c36` would finish it.
pub fn nearly_won() -> List<Move> {
  first_seasons(win_on(:fossil_cliffs), 16) + moves_in("s1 s7 c85")
}

// In these two the win is held up, since a building was moved to (0, 5) before that storm.
pub fn won_but_for_a_home() -> List<Move> { nearly_won() + moves_in("r4605 e c75 c36") }

pub fn won_but_for_the_museum() -> List<Move> { nearly_won() + moves_in("r6305 e c75 c36") }

// A game that's won as its last season ends, by a storm that cracks (3, 6) under a home.
pub fn won_at_the_last() -> List<Move> {
  first_seasons(win_on(:fossil_cliffs), 16) + idle(7) + moves_in("s2 s8 c16 c26 c36 b2 e")
}

// Chapel Bay's win, with nothing left to do but end two seasons.
pub fn chapel_bay_all_but_won() -> List<Move> {
  first_seasons(win_on(:chapel_bay), 17) + moves_in("s8")
}

// Chapel Bay's win, but finished so that its last storm cracks the ground under the chapel.
pub fn won_but_for_the_chapel() -> List<Move> {
  first_seasons(win_on(:chapel_bay), 15) + moves_in("c05 e b5 e s8 e e")
}

// Chapel Bay in its 24th season, whose storm will crack the ground under the chapel.
pub fn chapel_cut_at_the_last() -> List<Move> {
  first_seasons(win_on(:chapel_bay), 17) + idle(6) + moves_in("b5")
}

// Turning Sands in its last season, with 12 homes and 23 bones, and no way to get the rest.
pub fn two_bones_short() -> List<Move> {
  moves_in(
    "r2004 m16 e s2 e e c63 e r4334 s5 e b6 e c35 e c45 e s6 e b9 e b1 c75 e c05 c76 e c46 x9 s9 e "
      + "c44 b8 e e b3 x1 b4 e r7506 e r7614 b5 s3 e s0 e s9 b7 e e b9 e e"
  )
}

// Two cottages are on cracks, at Blue Lias and Black Ven, and a third is two rows behind one.
pub fn two_homes_threatened() -> List<Move> { moves_in("c32 c41 e e e") }

// No storm makes more than three cuts, so no more buildings than this can fall at once.
pub fn three_homes_threatened() -> List<Move> { moves_in("r2062 r4342 c03 e e e e") }

pub fn museum_threatened() -> List<Move> { moves_in("m31 e") }

// The win, but with bones left on the shore so that it goes on. By its last season it has built 17
// cottages, and the first and the last are both on cracks.
pub fn crowded_moves() -> List<Move> {
  first_seasons(win_on(:fossil_cliffs), 16)
    + moves_in("c06 c16 e c26 c36 e c66 e c76 e c86 c65 e b3 b8 e r9575 r9695 r6544 e")
}

// The crowded game saves one of those two, and runs out of time with another home on a crack.
pub fn crowded_and_out_of_time() -> List<Move> { crowded_moves() + moves_in("r4455 e") }
