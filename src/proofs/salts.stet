// Shows that two ions balance, in lowest terms, in exactly one way.
part of salts

// If both quotients had a divisor, the gcd times that divisor would be a greater common divisor.
proof fn no_divisor_is_left(a: IonCount, b: IonCount, divisor: Int) {
  require divisor > 1
  claim (a / a.gcd(b)) % divisor != 0 or (b / a.gcd(b)) % divisor != 0

  common = a.gcd(b)
  if (a / common) % divisor == 0 and (b / common) % divisor == 0 {
    greater = common * divisor
    prove a % greater == 0 and b % greater == 0
  }
}

// If a/b = c/d and a/b is in lowest terms, then a divides c. The gcd of ca and cb is c itself, and
// a divides both.
proof fn lowest_divides(a: Count, b: Count, c: Count, d: Count) {
  require a * d == c * b, in_lowest_terms(a, b)
  claim a <= c

  common = (c * a).gcd(c * b)
  factor = common / c
  prove common == c * factor
  prove a % factor == 0 and b % factor == 0

  // So the gcd is c, and a is a common divisor because cb is ad.
  prove (c * a) % a == 0 and (c * b) % a == 0
}

// Only one pair of counts is both balanced and in lowest terms.
pub proof fn counts_are_unique(salt: Salt, cations: Count, anions: Count) {
  require cations * salt.cation.charge + anions * salt.anion.charge == 0
  require in_lowest_terms(cations, anions)
  claim cations == salt.cation_count and anions == salt.anion_count

  lowest_divides(cations, anions, salt.cation_count, salt.anion_count)
  lowest_divides(salt.cation_count, salt.anion_count, cations, anions)
}

// So two ions make only one salt.
pub proof fn ions_settle_salt(salt: Salt) {
  claim every other: Salt {
    if other.cation == salt.cation and other.anion == salt.anion { other == salt }
  } by {
    counts_are_unique(salt, other.cation_count, other.anion_count)
  }
}
