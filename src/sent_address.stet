// An address as an adjustment sends it, and the rules for its nulls. A client that has lost a value
// often sends null, which mustn't adjust more pipes than the voicer meant.
import error
import ./address { Address, Mistake }
import ./organ { KeyNumber, Name, Organ, PipeNumber }

// A field is none if it's left out, and `some(none)` if it's null.
pub data SentAddress {
  rank: Name?? = none,
  pipe: PipeNumber?? = none,
  stop: Name? = none,
  key: KeyNumber?? = none,
}

pub fn SentAddress.without_nulls(self) -> Address {
  Address { rank: @rank else none, pipe: @pipe else none, stop: @stop, key: @key else none }
}

// A field whose null is refused.
pub table StrayNull | mistake: Mistake {
  pipe              | :null_number
  key               | :null_number
  rank              | :null_rank
}

// The 400 for this null, in the address that's at this field of the request.
pub fn StrayNull.error(self, field: Str) -> error.Error { @mistake.error("{field}.{self}") }

// Any other null counts as a field that's left out.
pub fn SentAddress.stray_null(self, leads_to_several_ranks: Bool) -> StrayNull? {
  match (@stop, @pipe, @key, @rank) {
    (none, some(none), _, _) => :pipe
    (some(_), _, some(none), _) => :key
    (_, _, _, some(none)) if leads_to_several_ranks => :rank
    else => none
  }
}

// For the claims, whether the field that would pick one pipe or key is null.
pub spec fn SentAddress.has_null_number(self) -> Bool {
  if @stop is none { @pipe is some(none) } else { @key is some(none) }
}

// For the claims, whether a null stands for more than one rank.
pub spec fn SentAddress.has_null_for_ranks(self, organ: Organ) -> Bool {
  @rank is some(none) and @without_nulls().leads_to_several_ranks(organ)
}
