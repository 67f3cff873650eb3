// Questions as a command line spells them, such as "pipes,children".
import ./mystery { Question }

pub data QuestionList { questions: List<Question> } where not questions.is_empty()

pub fn spell(questions: [Question]) -> Text { questions.map(question => question.name).join(",") }

pub QuestionList is Shown {
  fn text(self) -> Text { spell(@questions) }
}

pub QuestionList is FromText {
  misfit = "has to be questions joined by commas, such as pipes,children"

  fn read(text: Str) -> QuestionList? {
    var questions = List<Question>()
    for name in text.split(',') { questions.push(try Question.from_name(name)) }
    if questions.is_empty() { none } else { QuestionList { questions } }
  }
}
