// What the meeting sheet says. The screen, the print and the copied text are all made from this.
import ./album { Album }
import ./captions { CaptionRow, caption, caption_text }
import ./decisions { Rejection, is_overruled, rejections_for }
import ./questions { Question, questions }
import ./records { FigureId, Photo, PhotoId, Suggestion }
import ./survey { Survey }
import ./wording { overruled_note, rejection_line }

pub data Sheet {
  key id: PhotoId,
  photo: Photo,
  caption: List<CaptionRow>,
  questions: List<Question>,
  rejected: List<Text>,
}

// A picture with no boxes has nothing to show or ask.
pub fn sheets(album: Album, surveys: [Survey]) -> List<Sheet> {
  claim every survey in surveys {
    survey.rows.is_empty() or any sheet in result {
      sheet.id == survey.photo and lists_rejections(album, survey, sheet.rejected)
    }
  }

  surveys.filter(survey => not survey.rows.is_empty()).map(survey => Sheet.of(album, survey))
}

fn Sheet.of(album: Album, survey: Survey) -> Sheet {
  claim result.id == survey.photo and lists_rejections(album, survey, result.rejected)

  Sheet {
    id: survey.photo,
    photo: album.photos[survey.photo],
    caption: caption(album, survey),
    questions: questions(album, survey),
    rejected: rejected_lines(album, survey),
  }
}

// This is to paste into a letter or a newsletter.
pub fn agenda_text(all: [Sheet]) -> Text { all.map(sheet_text).join("\n\n\n") }

fn sheet_text(sheet: Sheet) -> Text {
  var text = caption_text(sheet.photo, sheet.caption)
  for index, question in sheet.questions {
    if index == 0 { text += "\n\nQuestions" }
    text += "\n{index + 1}. {question.text}"
    for note in question.notes { text += "\n   {note}" }
  }

  if not sheet.rejected.is_empty() { text += "\n\nAlready rejected\n{sheet.rejected.join("\n")}" }
  text
}

// Whether a line ends with who offered a name and why it was rejected, and then says so if it has
// been confirmed all the same.
pub spec fn tells_of(album: Album, line: Str, said: Suggestion) -> Bool {
  said.verdict is :rejected(reason)
    and if is_overruled(album, said) {
      line.ends_with(
        ", from {said.testimony.source}. Reason: {reason} — Confirmed in spite of this."
      )
    } else {
      line.ends_with(", from {said.testimony.source}. Reason: {reason}")
    }
}

pub spec fn tells_all_about(album: Album, figure: FigureId, lines: [Text]) -> Bool {
  every _, said in album.suggestions {
    not said.is_rejected()
      or said.figure != figure
      or lines.any(line => tells_of(album, line, said))
  }
}

pub spec fn lists_rejections(album: Album, survey: Survey, lines: [Text]) -> Bool {
  every row in survey.rows {
    every entry in row { tells_all_about(album, entry.boxed.id, lines) }
  }
}

fn rejected_lines(album: Album, survey: Survey) -> List<Text> {
  claim lists_rejections(album, survey, result)

  entries = survey.entries()
  var lines = List<Text>()
  for at, entry in entries {
    invariant every seen in entries[..at] { tells_all_about(album, seen.boxed.id, lines) }

    lines.append(lines_about(album, entry.boxed.id, survey.number_of(entry.boxed.id)))
  }

  lines
}

fn lines_about(album: Album, figure: FigureId, number: Int) -> List<Text> {
  claim tells_all_about(album, figure, result)

  rejections_for(album, figure).map(rejection => line_on_sheet(album, number, rejection))
}

fn line_on_sheet(album: Album, number: Int, rejection: Rejection) -> Text {
  claim if rejection.said.verdict is :rejected(reason)
      and reason == rejection.reason
      and rejection.is_overruled == is_overruled(album, rejection.said) {
    tells_of(album, result, rejection.said)
  }

  line = rejection_line(album, "No. {number}", rejection.said, rejection.reason)
  if rejection.is_overruled { "{line} — {overruled_note}" } else { line }
}
