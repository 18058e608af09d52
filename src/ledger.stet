// The sums that a text states, once its phrases have been read.
import ./fraction { Fraction }
import ./usage { Usage }

// A value that a phrase has, so long as its words mean what the usage says.
pub data Possibility { amount: Fraction, usage: Usage }

pub data Entry {
  line: Int,
  phrase: Text,
  possibilities: List<Possibility>,
  plain_number: Fraction?,  // Its value under a candidate that leaves it no possibility.
}

pub type Origin =
  | own(Entry)
  | stated_by(sum: Size)  // The position of an earlier sum, whose stated amount this is.

// Something that a sum counts.
pub data Term { origin: Origin, is_deducted: Bool = false }

// What the term adds to its sum if its phrase has this value. It also turns that back into the
// value.
pub fn Term.signed(self, value: Fraction) -> Fraction {
  // Other claims are worded with this function, so it has its own.
  claim result.bottom() == value.bottom()
    and result.top() == if @is_deducted { -value.top() } else { value.top() }

  if @is_deducted { value.negated() } else { value }
}

// A subtotal or a total. A text's sums are kept in the order of its report, so each comes before
// the one that counts it.
pub data Sum { title: Text, is_subtotal: Bool, terms: List<Term>, stated: Entry }

// Its own entries and then its stated amount, so each of a text's phrases belongs to one sum.
pub fn Sum.phrases(self) -> List<Entry> {
  claim result.has(@stated)
  claim every term in @terms {
    if term.origin is :own(entry) { result.has(entry) }
  }

  own = @terms.filter_map(term => if term.origin is :own(entry) { entry } else { none })
  own + [@stated]
}
