// What the meeting sheet says. The screen, the print and the copied text are all made from this.
import ./album { Album }
import ./captions { CaptionRow, caption, caption_text }
import ./decisions { Rejection, rejections_for }
import ./questions { Question, questions }
import ./records { Photo, PhotoId }
import ./survey { Survey }
import ./wording { name_of }

pub data Sheet {
  key id: PhotoId,
  photo: Photo,
  caption: List<CaptionRow>,
  questions: List<Question>,
  rejected: List<Text>,
}

// A picture with no boxes has nothing to show or ask.
pub fn sheets(album: Album, surveys: [Survey]) -> List<Sheet> {
  surveys.filter(survey => not survey.rows.is_empty()).map(survey => Sheet.of(album, survey))
}

fn Sheet.of(album: Album, survey: Survey) -> Sheet {
  Sheet {
    id: survey.photo,
    photo: album.photos[survey.photo],
    caption: caption(album, survey),
    questions: questions(album, survey),
    rejected: rejected_lines(album, survey),
  }
}

// This is to paste into a letter or a newsletter.
pub fn agenda_text(all: [Sheet]) -> Text { all.map(sheet_text).join("\n\n\n") }

fn sheet_text(sheet: Sheet) -> Text {
  var text = caption_text(sheet.photo, sheet.caption)
  for index, question in sheet.questions {
    if index == 0 { text += "\n\nQuestions" }
    text += "\n{index + 1}. {question.text}"
    for note in question.notes { text += "\n   {note}" }
  }

  if not sheet.rejected.is_empty() { text += "\n\nAlready rejected\n{sheet.rejected.join("\n")}" }
  text
}

fn rejected_lines(album: Album, survey: Survey) -> List<Text> {
  survey.entries().flat_map(entry => {
    number = survey.number_of(entry.boxed.id)
    rejections_for(album, entry.boxed.id).map(rejection => rejected_line(album, number, rejection))
  })
}

fn rejected_line(album: Album, number: Int, rejection: Rejection) -> Text {
  (name, source) = (name_of(album, rejection.said.person), rejection.said.testimony.source)
  "No. {number} as {name}, from {source}. Reason: {rejection.reason}"
}
