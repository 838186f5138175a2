import ./steward

test "a loaded campaign goes on exactly as the original does" {
  var original = Campaign.new(each(1, 2))
  for _ in 0..40 { steward.play_year(edit original) }
  var loaded = decode(encode(original)) else panic("it reads back")
  for _ in 0..40 {
    steward.play_year(edit original)
    steward.play_year(edit loaded)
  }

  expect loaded.world == original.world and loaded.gold == original.gold
}

// The first release saved this, after vows, a wedding and twelve years with seed 7.
const first_release: [u8] = embed "samples/first-release.bin"

test "a save from the first release still loads, and is written back the same" {
  game = decode(first_release) else panic("it's refused")
  expect game.world.year == 1012 and encode(game) == first_release
}

test "a file that's cut short or has a wrong byte is refused" {
  whole = encode(Campaign.new(1))
  for at in 0..whole.size by 7 {
    var altered = copy whole
    altered[at] ^= 1
    expect decode(altered) is none and decode(whole[..at]) is none
  }
}
