// The meeting sheet as plain text, to paste into a letter or a newsletter.
import ./album { Album }
import ./captions { caption_text }
import ./decisions { Rejection, rejections_for }
import ./questions { questions }
import ./survey { Survey }
import ./wording { name_of }

// A picture with no boxes has nothing to show or ask.
pub fn on_agenda(surveys: [Survey]) -> List<Survey> {
  surveys.filter(survey => not survey.rows.is_empty())
}

pub fn agenda_text(album: Album, surveys: [Survey]) -> Text {
  on_agenda(surveys).map(survey => picture_text(album, survey)).join("\n\n\n")
}

fn picture_text(album: Album, survey: Survey) -> Text {
  var text = caption_text(album, survey)
  for index, question in questions(album, survey) {
    if index == 0 { text += "\n\nQuestions" }
    text += "\n{index + 1}. {question.text}"
    for note in question.notes { text += "\n   {note}" }
  }

  rejected = rejected_lines(album, survey)
  if not rejected.is_empty() { text += "\n\nAlready rejected\n{rejected.join("\n")}" }
  text
}

pub fn rejected_lines(album: Album, survey: Survey) -> List<Text> {
  survey.entries().flat_map(entry => {
    number = survey.number_of(entry.boxed.id)
    rejections_for(album, entry.boxed.id).map(rejection => rejected_line(album, number, rejection))
  })
}

fn rejected_line(album: Album, number: Int, rejection: Rejection) -> Text {
  (name, source) = (name_of(album, rejection.said.person), rejection.said.testimony.source)
  "No. {number} as {name}, from {source}. Reason: {rejection.reason}"
}
