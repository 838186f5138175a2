import ./steward

test "a loaded campaign goes on exactly as the original does" {
  var original = Campaign.new(each(1, 2))
  for _ in 0..40 { steward.play_year(edit original) }
  var loaded = decode(encode(original)) else panic("it reads back")
  for _ in 0..40 {
    steward.play_year(edit original)
    steward.play_year(edit loaded)
  }

  expect loaded.world == original.world and loaded.gold == original.gold
}

test "a file that's cut short or has a wrong byte is refused" {
  whole = encode(Campaign.new(1))
  for at in 0..whole.size by 7 {
    var altered = copy whole
    altered[at] ^= 1
    expect decode(altered) is none and decode(whole[..at]) is none
  }
}
