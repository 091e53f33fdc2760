// Stacking the series on the screen.
import ../fixtures { series_of }
import ../screen { Screen, down }
import ./scenes { loads, loads_csv, two_hours }

test "the series are stacked on one time axis" {
  expect two_hours((80, 18)).after("") == """
    1970-01-01 00:00 – 02:00 UTC
                                   A                       B
     heat                                                change 0  peak 25  avg 22.5
       30 ┤                    ⣀⣀⡤⢤┃                       │                   ⢀⣀⣠⠤⡄
          │            ⣀⣀⡤⠤⠖⠒⠋⠉⠁  ⢸⡀           ⡀           │           ⢀⣀⣠⠤⠴⠒⠚⠉⠉   ⢹
          │    ⣀⣀⡤⠤⠖⠒⠋⠉⠁           ⡇   ⣀⣀⡤⠤⠖⠒⠋⠉⠁           │   ⢀⣀⣠⠤⠴⠒⠚⠉⠉           ⢸
       20 ┤⠒⠒⠋⠉⠁                   ⠓⠒⠋⠉⠁                   ⠐⠒⠚⠉⠉                   ⠘
          └┬────────┬────────┬────────┬────────░░░░░░░░░░░░░─────┬────────┬────────┬
     hits_total /s                           change +49,200  peak 44.5/s  avg 20.5/s
       50 ┤                        ⢀⣀⣀                     │   ⣀⣀⡀
          │              ⢀⣀⣀⡤⠤⠖⠒⠚⠉⠉⠉ ⢸              ⢀⣀⣀⡤⠤⠴⠒⠒⠋⠉⠉⠁ ⡇              ⣀⣀⣠⠤
          │    ⣀⣀⣠⠤⠤⠴⠒⠒⠋⠉⠉         ┃ ⢸    ⢀⣀⣀⡤⠤⠤⠖⠒⠚⠉⠉      │     ⡇    ⣀⣀⡤⠤⠤⠖⠒⠚⠉⠉⠁
        0 ┤⠒⠚⠉⠉⠁                   ┃ ⠘⠒⠒⠋⠉⠉                │     ⠓⠒⠚⠉⠉⠁
          └┬────────┬────────┬────────↺────────┬────────┬────────↺────────┬────────┬
         Jan 1    00:15    00:30    00:45    01:00    01:15    01:30    01:45
    A 1970-01-01 00:40:00  B 1970-01-01 01:20:00  40m apart
    A 20  B 20  50% covered  peak at 1970-01-01 01:00:00  sampled every 1m
    ? help  q quit  ←→ pan  +- zoom  ↑↓ series  ,.<> move cursor  Tab other cursor
    """
}

test "Enter gives the selected series the whole screen" {
  screen = two_hours().after("{down}\r")
  expect screen.contains("hits_total /s") and not screen.contains("heat")
  expect screen.contains("series 2 of 2")
}

test "series that don't fit are reached by selecting them" {
  seven = List.filled_by(7, i => series_of(:gauge, [(0, 1.0), (9, 2.0)], "n{i + 1}"))
  var screen = Screen.of(seven, (80, 24))
  expect screen.after("").contains("series 1–3 of 7")
  expect screen.after("jjj").contains("series 4–6 of 7")
  last_page = screen.after("jjjjjj")
  expect last_page.contains("series 5–7 of 7") and last_page.contains("n7")
}

test "long labels widen the margin" {
  one = series_of(:gauge, [(0, 500_000_000_001.0), (9, 500_000_000_004.0)])
  expect Screen.of([one], (40, 14)).after("").contains("500000000002 ┤")
}

test "a terminal that's too small says so" {
  expect two_hours(each((39, 24), (80, 9))).after("").contains("too small")
}

test "a blank heading over the times opens the same screen" {
  expect Screen.open([("loads.csv", loads_csv.trim_prefix("time"))]).after("e") == loads().after("")
}
