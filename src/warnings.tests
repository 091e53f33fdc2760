import ./export { read }

// The rows of a gauge, at these times of 25 October 2026.
fn rows_at(clocks: Str) -> Text { clocks.words().map(at => "2026-10-25 {at},1\n").join("") }

test "only a row of samples needs its line end" {
  expect read("time,a,b\n0,1,2\n{each("60,1,2", "60,1,", "60,,", "60,1,\"2\n\"")}").warnings
    == [:cut_short]
  expect read("time,a,b\n0,1,2\n{each("", " ", ",,", "\n", "\r\n")}").warnings == []
  expect read(each("time,a", "time,name,value")).warnings == []
}

test "the clock may have gone back if local times do so once, by 30 to 60 minutes" {
  expect read("time,a\n" + rows_at(each("02:00 02:40 02:10", "02:00 03:10 02:10"))).warnings
    == [:clock_change(4)]
}

test "other steps back aren't taken for that" {
  clocks = each(
    "02:00 02:39 02:10",
    "02:00 03:11 02:10",
    "03:20 02:40 02:00",
    "02:00 02:40 02:10 02:09",
    "02:01 02:00 02:40 02:10",
    "02:00 02:40Z 02:10",
    "02:00 02:40 02:10+00:00",
  )
  expect read("time,a\n" + rows_at(clocks)).warnings == []
}

test "a warning's line counts the blank ones, and a file may have both warnings" {
  expect read("time,a\n\n" + rows_at("02:00 02:40 02:10").trim_end()).warnings
    == [:cut_short, :clock_change(5)]
}
