// A cost's consent, and which of it belongs to listings that were paired with the cost.

// If the cost has no consent of its own, `lenders` are the second listings that it has it from.
pub data Consent { is_noted: Bool = false, lenders: List<Int> = [] }

fn Consent.is_own(self) -> Bool { @is_noted and @lenders.is_empty() }

pub fn Consent.as_own(self) -> Consent { Consent { is_noted: @is_noted } }

// Two costs that become one have consent if either had it.
pub fn Consent.plus(self, other: Consent) -> Consent {
  Consent {
    is_noted: @is_noted or other.is_noted,
    lenders: if @is_own() or other.is_own() { [] } else { @lenders + other.lenders },
  }
}

// The consent that a second listing brings to its counted listing's cost.
pub fn Consent.lent_by(self, id: Int) -> Consent {
  Consent { is_noted: @is_noted, lenders: if @is_own() { [id] } else { @lenders } }
}

// What's left once these lenders have taken theirs back.
pub fn Consent.without(self, ids: [Int]) -> Consent {
  lenders = @lenders.filter(id => not ids.has(id))
  Consent { is_noted: @is_noted and (@lenders.is_empty() or not lenders.is_empty()), lenders }
}
