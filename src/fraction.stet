// Exact fractions. None of them is negative, since this algebra has no such numbers.

pub type Positive = Int where it >= 1
pub type Natural = Int where it >= 0

// Always in lowest terms, so `==` compares values.
pub type Fraction { pub readonly top: Natural, pub readonly bottom: Positive }

pub fn Fraction.new(top: Natural, bottom: Positive) -> Fraction {
  // Nothing is rounded.
  claim result.top * bottom == top * result.bottom
  claim (result.top > 0) == (top > 0)
  claim every other_top: Int, other_bottom: Int {
    result.is_ratio(other_top, other_bottom) == (top * other_bottom == other_top * bottom)
  }

  common = top.gcd(bottom)
  Fraction { top: top / common, bottom: bottom / common }
}

pub fn Fraction.whole(self) -> Natural { @top / @bottom }

// What's left when the whole number is taken away.
pub fn Fraction.remainder(self) -> Fraction { Fraction(@top % @bottom, @bottom) }

pub fn Fraction.is_zero(self) -> Bool { @top == 0 }

pub fn Fraction.is_over_one(self) -> Bool { @top > @bottom }

// Writes a mixed number, such as "2 1/3".
pub Fraction is Shown {
  fn text(self) -> Text {
    if @bottom == 1 { return "{@top}" }
    rest = "{@top % @bottom}/{@bottom}"
    if @whole() == 0 { rest } else { "{@whole()} {rest}" }
  }
}

pub spec fn Fraction.is_ratio(self, top: Int, bottom: Int) -> Bool {
  @top * bottom == top * @bottom
}

pub spec fn Fraction.is_less_than(self, other: Fraction) -> Bool {
  @top * other.bottom < other.top * @bottom
}

pub spec fn Fraction.is_square_of(self, side: Fraction) -> Bool {
  @is_ratio(side.top * side.top, side.bottom * side.bottom)
}

// Whether this is `first` plus top / bottom. The top is negative for a difference.
pub spec fn Fraction.is_sum(self, first: Fraction, top: Int, bottom: Int) -> Bool {
  @is_ratio(first.top * bottom + top * first.bottom, first.bottom * bottom)
}

pub proof fn zero_product(a: Int, b: Int) { claim (a * b == 0) == (a == 0 or b == 0) }
