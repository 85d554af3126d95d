fn tally_of(passed: Count, spoiled: Count, unfinished: Count) -> Tally {
  Tally { received: passed + spoiled + unfinished, passed, spoiled, unfinished }
}

expect tally_of(30, 7, 63).spare(90) == 3
expect tally_of(30, 12, 58).spare(90) == -2

expect tally_of(0, 0, 100).standing(95) == :on_track
expect tally_of(0, 0, 100).standing(96) == :tight
expect tally_of(0, 0, 100).standing(100) == :tight
expect tally_of(0, 0, 100).standing(101) == :short
expect tally_of(0, 0, 0).standing(1) == :short

// A twentieth of 101 pairs is just over five, and of 19 just under one.
expect tally_of(0, 0, 101).standing(96) == :tight
expect tally_of(0, 0, 101).standing(95) == :on_track
expect tally_of(0, 0, 19).standing(19) == :tight
expect tally_of(0, 0, 19).standing(18) == :on_track

// The same spare pairs go further when there are fewer left to lose.
expect tally_of(80, 0, 20).standing(99) == :on_track
expect tally_of(90, 10, 0).standing(90) == :filled
