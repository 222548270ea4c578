// How many effort points a job is worth. The page works this out too, as a manager types.

// `rate` is the points for each hour.
pub table Kind | label: Str        | rate: Int | is_singing: Bool {
  chat         | "Chat stream"     | 1         | false
  gaming       | "Game stream"     | 2         | false
  voice_work   | "Voice recording" | 3         | false
  karaoke      | "Singing stream"  | 4         | true
  song         | "Song recording"  | 5         | true
  concert      | "Live concert"    | 6         | true
}

pub type Hours = Int where 1 <= it <= 24, "Choose a whole number of hours from 1 to 24."

// What a manager adds for a job that's harder than usual, as with screaming or high notes.
pub type Extra = Int where 0 <= it <= 99, "Choose a whole number from 0 to 99."

pub type Points = Int where 1 <= it <= 999

pub fn points(kind: Kind, hours: Hours, extra: Extra) -> Points { kind.rate * hours + extra }

pub proof fn singing_scores_more(singing: Kind, talking: Kind, hours: Hours, extra: Extra) {
  claim if singing.is_singing and not talking.is_singing {
    points(singing, hours, extra) > points(talking, hours, extra)
  }
}

expect Kind.all.map(kind => points(kind, 2, 0)) == [2, 4, 6, 8, 10, 12]
expect Kind.all.filter(kind => kind.is_singing) == [:karaoke, :song, :concert]
expect points(:gaming, 3, 2) == 8
