// What's known about a campaign, and what it means for an audience to fit that.
//
// Each person saw exactly one combination of channels. A combination is a number with a bit for
// each channel, so 0 stands for the people who saw nothing.
import big { Integer }

pub const max_channels = 8
pub const zero: Integer = Integer.from_int(0)

// The people who saw any one of some combinations. The name is how the user wrote it.
pub data Group { members: List<Bool>, name: Text = "" }

// The people in this combination saw the channel at this position.
pub spec fn saw(combination: Int, channel: Int) -> Bool {
  combination >= 0 and channel >= 0 and (combination >> channel) & 1 == 1
}

pub fn Group.of(combinations: Size, is_member: fn(Size) -> Bool) -> Group {
  Group { members: List.filled_by(combinations, is_member) }
}

// The people who saw all of a combination's channels, and perhaps others too.
pub fn Group.overlap(combinations: Size, channels: Size) -> Group {
  require combinations <= 1 << max_channels, channels < combinations
  claim every combination in 0..combinations {
    result.includes(combination) == every channel in 0..max_channels {
      if saw(channels, channel) { saw(combination, channel) }
    }
  }

  Group.of(combinations, combination => combination & channels == channels)
}

// The people who saw from `fewest` to `most` channels.
pub fn Group.frequency(combinations: Size, fewest: Int, most: Int) -> Group {
  require combinations <= 1 << max_channels
  claim every combination in 0..combinations {
    result.includes(combination)
      == (fewest <= range_list(0, max_channels).count(channel => saw(combination, channel)) <= most)
  }

  Group.of(combinations, combination => fewest <= u64(combination).count_ones() <= most)
}

// A layer is the people who saw some number of channels. The highest comes first, as it tends to
// have the fewest sizes to try.
pub fn Group.layers(combinations: Size) -> List<Group> {
  List.filled_by(max_channels, at => Group.frequency(combinations, at + 1, at + 1)).reversed()
}

pub spec fn Group.includes(self, combination: Int) -> Bool {
  0 <= combination < @members.size and @members[combination]
}

pub fn Group.has(self, combination: Size) -> Bool {
  claim result == @includes(combination)

  combination < @members.size and @members[combination]
}

pub fn Group.is_everyone(self, combinations: Size) -> Bool {
  claim result == every combination in 0..combinations { @includes(combination) }

  @members.size >= combinations and @members[..combinations].all(is_member => is_member)
}

pub table Relation | symbol: Str {
  exactly          | "="
  at_most          | "<="
  at_least         | ">="
}

// A statement about how many people are in a group. It has a line if it's from the input.
pub data Count { group: Group, relation: Relation, people: Integer, line: Int? = none }

pub data Facts { combinations: Size, counts: List<Count> }

// How many people saw each combination. Claims range over these, whose numbers have no limit.
pub spec data Audience { people: List<Int> }

pub spec fn Audience.size_of(self, group: Group) -> Int {
  range_list(0, @people.size).sum(at => if group.includes(at) { @people[at] } else { 0 })
}

pub spec fn Audience.meets(self, count: Count) -> Bool {
  match count.relation {
    :exactly => @size_of(count.group) == count.people.value()
    :at_most => @size_of(count.group) <= count.people.value()
    :at_least => @size_of(count.group) >= count.people.value()
  }
}

pub spec fn Audience.fits(self, facts: Facts) -> Bool {
  @people.size == facts.combinations
    and (every people in @people { people >= 0 })
    and (every count in facts.counts { @meets(count) })
}

// An audience that the program has worked out, and can print.
pub data Example { people: List<Integer> }

pub spec fn Example.audience(self) -> Audience {
  Audience { people: @people.map(people => people.value()) }
}

pub fn Example.size_of(self, group: Group) -> Integer {
  claim result.value() == @audience().size_of(group)

  var size = zero
  for combination, people in @people {
    if not people.is_zero() and group.has(combination) { size = size.add(people) }
  }

  size
}

pub fn Example.meets(self, count: Count) -> Bool {
  claim result == @audience().meets(count)

  order = @size_of(count.group).compare(count.people)
  match count.relation {
    :exactly => order == 0
    :at_most => order <= 0
    :at_least => order >= 0
  }
}

fn Example.is_audience(self, combinations: Size) -> Bool {
  @people.size == combinations and @people.all(people => people.compare(zero) >= 0)
}

pub fn Example.fits(self, facts: Facts) -> Bool {
  claim result == @audience().fits(facts)

  @is_audience(facts.combinations) and facts.counts.all(count => @meets(count))
}

// Returns the facts with one more count, which is supposed and not given.
pub fn Facts.assuming(self, count: Count) -> Facts { Facts { ..self, counts: @counts + [count] } }

// No audience of whole people fits.
pub spec fn Facts.is_impossible(self) -> Bool {
  every audience: Audience { not audience.fits(self) }
}

// An audience that may have fractions of people. It's `whole` with each person shrunk to one
// `scale`th of a person. Every real audience is one of these, with a scale of 1.
pub spec data FractionalAudience { whole: Audience, scale: Int }

pub spec fn FractionalAudience.meets(self, count: Count) -> Bool {
  match count.relation {
    :exactly => @whole.size_of(count.group) == @scale * count.people.value()
    :at_most => @whole.size_of(count.group) <= @scale * count.people.value()
    :at_least => @whole.size_of(count.group) >= @scale * count.people.value()
  }
}

pub spec fn FractionalAudience.fits(self, facts: Facts) -> Bool { @scale > 0 and @meets_all(facts) }

pub spec fn FractionalAudience.meets_all(self, facts: Facts) -> Bool {
  @whole.people.size == facts.combinations
    and (every people in @whole.people { people >= 0 })
    and (every count in facts.counts { @meets(count) })
}

// Some audience fits, if it may have fractions of people.
pub spec fn Facts.allows_fractions(self) -> Bool {
  any fractional: FractionalAudience { fractional.fits(self) }
}

// A fractional audience that the program has worked out.
pub data FractionalExample { whole: Example, scale: Integer }

pub spec fn FractionalExample.audience(self) -> FractionalAudience {
  FractionalAudience { whole: @whole.audience(), scale: @scale.value() }
}

pub fn FractionalExample.fits(self, facts: Facts) -> Bool {
  claim result == @audience().fits(facts)

  @scale.compare(zero) > 0 and @meets_all(facts)
}

pub fn FractionalExample.meets_all(self, facts: Facts) -> Bool {
  claim result == @audience().meets_all(facts)

  @whole.is_audience(facts.combinations)
    and facts.counts.all(count => @whole.meets(Count { ..count, people: @scale.mul(count.people) }))
}
