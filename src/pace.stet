// How long text stays on the screen before more is released.

// In words per minute.
pub type Speed = Int where 40 <= it <= 1000

pub const usual_speed: Speed = 220
pub const speed_step = 20

// A word and its space. Counting columns suits languages that don't put spaces between words.
const columns_per_word = 6

// Finding a new post on the screen, and seeing who it answers, takes about this many words' time.
const words_to_settle = 4

pub fn reading_time(columns: Size, speed: Speed) -> Duration {
  // It's time enough for the words, at six columns each, with at most four words' time to spare.
  claim if columns <= 1_000_000_000 {
    columns * 1m.micros() < result.micros() * speed * 6 <= (columns + 4 * 6) * 1m.micros()
  }

  1m * (columns + words_to_settle * columns_per_word) / (speed * columns_per_word)
}

expect reading_time(0, 240) == 1s
expect reading_time(216, 240) == 10s
expect reading_time(216, 480) == 5s
