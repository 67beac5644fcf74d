// A game that the tests of several modules share.
import ./game { Game, play }
import ./notation
import ./rules { Cloud }

// Its shortest win is AAA CC B+C BBBBBBBBBB.
pub fn storm_11(moves: Str) -> Game { play(Cloud([8, 17, 28], 1), notation.parse(moves)) }
