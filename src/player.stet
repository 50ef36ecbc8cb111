// All that the rules know about a player.
import ./words { Values }

pub const max_traits = 64

pub type PlayerNumber = u64

pub data Player { number: PlayerNumber, traits: Values = Map() }
