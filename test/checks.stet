// Times the checks in this folder's scripts, prints how they went, and says what any one missed.
import twentyq { Answer, Call, Session }
import /tests/hunts { Ending, Miss }

pub type Check { name: Text, start: MonotonicTime }

// Starts the clock, so leave out of the time whatever comes before this.
pub fn Check.new(name: Str) -> Check { Check { name, start: Clock.monotonic() } }

pub fn Check.elapsed(self) -> Duration { Clock.monotonic() - @start }

pub fn Check.expect_that(self, is_met: Bool, otherwise: Str) {
  if not is_met { fail Miss { what: "{@name}: {otherwise}" } }
}

pub fn Check.expect_within(self, limit: Duration) {
  elapsed = @elapsed()
  @expect_that(elapsed <= limit, "it took {elapsed}, and the limit is {limit}")
}

// Runs a judge to the expected ending, and returns how many questions it got.
pub fn Check.hunt(
  self,
  edit session: Session<Int>,
  expected: Ending,
  most_questions: Int,
  judge: fn(Call<Int>) -> Answer,
) -> Int {
  questions = hunts.hunt(edit session, expected, judge) catch miss {
    fail Miss { what: "{@name}: {miss.what}" }
  }

  Console.print("{@name}: {questions} questions, {@elapsed().ms()} ms")
  @expect_that(
    questions <= most_questions,
    "it took {questions} questions, and the limit is {most_questions}",
  )
  questions
}
