// What an organ is made of. A voicer sends this description, and it's stored and shown as it came.
import json { Json }

pub type Name = Text where 1 <= it.size <= 200

pub const max_ranks = 1_000
pub const max_pipes_in_rank = 128

// A rank's pipes are numbered from 1, which is the lowest, and are a semitone apart.
pub type PipeNumber = Int where 1 <= it <= max_pipes_in_rank

pub data Rank { pipes: PipeNumber }

pub type Ranks = Map<Name, Rank> where 1 <= it.size <= max_ranks

pub data Organ { name: Name, ranks: Ranks }
pub Organ is Json
