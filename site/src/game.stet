// The state of the game, and everything that a player can do to it.
import ./levels { levels }
import ./round { Round }

pub var round = Round(levels[0])
