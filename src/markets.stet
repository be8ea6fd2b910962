// The whole market, and figures in people as shares of it.
import big { Integer }
import ./bounds { Bound, Side }
import ./facts { Audience, Count, Facts, Group, zero }

pub data Percent { tenths: Integer }

pub Percent is Shown {
  fn text(self) -> Text {
    digits = @tenths.decimal().pad_start(2, '0')
    "{digits[..digits.size - 1]}.{digits.last_bytes(1)}"
  }
}

// Only `find` makes one, so it's never empty.
pub type Market { pub readonly people: Integer }
  claim @people.value() > 0

spec fn gives_market(count: Count, facts: Facts) -> Bool {
  count.relation is :exactly
    and count.people.value() > 0
    and every combination in 0..facts.combinations { count.group.includes(combination) }
}

// Every audience that fits the facts has just this many people in all.
pub spec fn Market.is_size_of_all(self, facts: Facts) -> Bool {
  every audience: Audience {
    if audience.fits(facts) { audience.people.sum() == @people.value() }
  }
}

// Looks for an `=` count of everyone, in any words, that's above 0.
pub fn find(facts: Facts) -> Market? {
  claim match result {
    some(market) => any count in facts.counts {
      gives_market(count, facts) and count.people == market.people
    }
    none => every count in facts.counts { not gives_market(count, facts) }
  }

  claim if result is some(market) { market.is_size_of_all(facts) }

  for count in facts.counts {
    if count.relation is :exactly
        and count.people.compare(zero) > 0
        and count.group.is_everyone(facts.combinations) {
      return Market { people: count.people }
    }
  }

  none
}

// Rounds outward, so that a limit on this side is still true as a percentage.
pub fn Market.share(self, people: Integer, side: Side) -> Percent {
  // It's the closest tenth of a percent that isn't on the inside.
  claim match side {
    :lower => 0 <= 1000 * people.value() - result.tenths.value() * @people.value() < @people.value()
    :upper => 0 <= result.tenths.value() * @people.value() - 1000 * people.value() < @people.value()
  }

  rounding: Round = if side is :lower { :floor } else { :ceiling }
  tenths = people.mul_int(1000).div_rounded(@people, rounding) else panic("a market isn't empty")
  Percent { tenths }
}

// No audience that fits has a share of its people in the group that's outside the percentage.
pub proof fn share_holds(market: Market, bound: Bound, facts: Facts, group: Group, side: Side) {
  require market.is_size_of_all(facts), bound.holds(facts, group, side)
  claim every audience: Audience {
    if audience.fits(facts) {
      limit = market.share(bound.people, side).tenths.value() * audience.people.sum()
      match side {
        :lower => 1000 * audience.size_of(group) >= limit
        :upper => 1000 * audience.size_of(group) <= limit
      }
    }
  }
}

// A promise that's kept in people is kept in points.
pub proof fn promise_is_kept_in_points(market: Market, width: Integer, promise: Integer) {
  require width.value() <= promise.value()
  claim market.share(width, :upper).tenths.value() <= market.share(promise, :upper).tenths.value()
}
