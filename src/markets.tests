import ./campaign

fn market_in(counts: Str) -> Int? {
  market = try find(campaign.parse("channels: tv, radio\n{counts}").facts)
  market.people.to_int()
}

test "the market is an exact count of everyone, in any words" {
  phrase = each("everyone", "tv or (not tv)", "at most 2 channels", "not (tv and no tv)")
  expect market_in("tv = 5\neveryone <= 90\n{phrase} = 70\neveryone >= 60") == 70
}

test "no other count gives the market, even if it settles its size" {
  counts = each(
    "",
    "everyone = 0",
    "everyone <= 70\neveryone >= 70",
    "reached = 70\nnot reached = 0",
    "at most 1 channel = 70\ntv and radio = 0",
  )
  expect market_in(counts) is none
}

fn shares_of(people: Integer, size: Integer) -> Text {
  market = Market { people: size }
  "{market.share(people, :lower)} to {market.share(people, :upper)}"
}

test "a share is rounded outward, unless it's exact" {
  (people, size, shares) = each(
    (0, 7, "0.0 to 0.0"),
    (7, 7, "100.0 to 100.0"),
    (1, 8, "12.5 to 12.5"),
    (1, 16, "6.2 to 6.3"),
    (1, 3, "33.3 to 33.4"),
    (2, 3, "66.6 to 66.7"),
  )
  expect shares_of(Integer.from_int(people), Integer.from_int(size)) == shares
}

test "one person makes a difference in a market of any size" {
  size = Integer.from_int(10).pow(each(4, 19, 400))
  expect shares_of(Integer.from_int(1), size) == "0.0 to 0.1"
  expect shares_of(size.sub_int(1), size) == "99.9 to 100.0"
}
