// The whole market, and figures in people as shares of it.
import big { Integer }
import ./bounds { Side }
import ./facts { Count, Facts, zero }

pub type Percent = Decimal(1)

// Only `find` makes one, so it's never empty.
pub type Market { pub readonly people: Integer }
  claim @people.value() > 0

spec fn gives_market(count: Count, facts: Facts) -> Bool {
  count.relation is :exactly
    and count.people.value() > 0
    and every combination in 0..facts.combinations { count.group.includes(combination) }
}

// Looks for an `=` count of everyone, in any words, that's above 0.
pub fn find(facts: Facts) -> Market? {
  claim match result {
    some(market) => any count in facts.counts {
      gives_market(count, facts) and count.people == market.people
    }
    none => every count in facts.counts { not gives_market(count, facts) }
  }

  for count in facts.counts {
    if count.relation is :exactly
        and count.people.compare(zero) > 0
        and count.group.is_everyone(facts.combinations) {
      return Market { people: count.people }
    }
  }

  none
}

// Rounds outward, so that a limit on this side is still true as a percentage.
// `people` is at most the market, as any bound, width or listed promise is.
pub fn Market.share(self, people: Integer, side: Side) -> Percent {
  rounding: Round = if side is :lower { :floor } else { :ceiling }
  tenths = people.mul_int(1000).div_rounded(@people, rounding) else panic("a market isn't empty")
  Percent.units(tenths.to_int() else panic("a share is at most the whole market"))
}
