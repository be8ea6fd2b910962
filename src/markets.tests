import ./campaign

fn market_in(counts: Str) -> Int? {
  market = try find(campaign.parse("channels: tv, radio\n{counts}").facts)
  market.people.to_int()
}

test "the market is an exact count of everyone, in any words" {
  phrase = each("everyone", "tv or (not tv)", "at most 2 channels", "not (tv and no tv)")
  expect market_in("tv = 5\neveryone <= 90\n{phrase} = 70\neveryone >= 60") == 70
}

test "no other count gives the market, even if it settles its size" {
  counts = each(
    "",
    "everyone = 0",
    "everyone <= 70\neveryone >= 70",
    "reached = 70\nnot reached = 0",
    "at most 1 channel = 70\ntv and radio = 0",
  )
  expect market_in(counts) is none
}
