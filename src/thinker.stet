// Works out clues on another thread, so that keys and the screen never wait for one.
import cores
import tasks
import ./clue { Clue, Question }

pub shared port Thinker = Thoughts { ask, forget, answer, take_question, is_thinking, settle }

// This is kept apart from the App, which only the view may change.
pub type Thoughts { state: State = :idle }

type State = idle | asked(Frozen<Question>) | thinking | answered(Clue)

const question_changed = tasks.Notify.new()

// The screen needs drawing again when this is woken.
pub const answered = tasks.Notify.new()

pub fn Thoughts.new() -> Thoughts { Thoughts {} }

// Takes the place of any earlier question.
pub fn Thoughts.ask(edit self, take question: Frozen<Question>) {
  @state = :asked(question)
  question_changed.wake_all()
}

pub fn Thoughts.forget(edit self) {
  if @state is :thinking { question_changed.wake_all() }
  @state = :idle
}

// Returns none until the latest question has been answered.
pub fn Thoughts.answer(self) -> Clue? {
  if @state is :answered(found) { found } else { none }
}

pub fn Thoughts.take_question(edit self) -> Frozen<Question>? {
  :asked(waiting) = @state else return none
  question = copy waiting
  @state = :thinking
  question
}

pub fn Thoughts.is_thinking(self) -> Bool { @state is :thinking }

// Drops the answer if its question has been forgotten or replaced since it was taken.
pub fn Thoughts.settle(edit self, found: Clue) {
  if @state is not :thinking { return }
  @state = :answered(found)
  answered.wake_all()
}

// Answers one question at a time, until it's canceled. `settle` relies on there being just one.
pub fn run() {
  while question_changed.wait_for_item(() => Thinker.take_question()) is :ok(question) {
    found = tasks.cancel_when(
      () => cores.compute(() => question.answer()),
      () => {
        _ = question_changed.wait_until(() => not Thinker.is_thinking())
      },
    )

    if found is some(answer) { Thinker.settle(answer) }
  }
}
