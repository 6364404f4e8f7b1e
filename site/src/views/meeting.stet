// The sheets to hand round at the next meeting: each picture, its caption and its questions.
import icons { Icon }
import ../rules/agenda { Sheet, agenda_text }
import ../rules/captions { dated_title }
import ../state/archive
import ./board { Board }
import ./caption { Caption }
import ./copying

pub view Meeting() {
  live sheets = agenda.sheets(archive.album, archive.surveys)
  live count = @sheets.sum(sheet => sheet.questions.size)

  <div class="meeting">
    <header class="screen-header">
      <hgroup>
        <h2>"For the next meeting"</h2>
        <p>
          "{@count.with_noun("question", "questions")} about {@sheets.size.with_noun("picture", "pictures")}"
        </p>
      </hgroup>
      <button
        class="ghost"
        disabled={@sheets.is_empty()}
        on.click={copying.copy_text(agenda_text(@sheets))}
      >
        <Icon name={icons.clipboard_copy}/>"Copy as text"
      </button>
      <button class="primary" disabled={@sheets.is_empty()} on.click={Window.print()}>
        <Icon name={icons.printer}/>"Print"
      </button>
    </header>
    if @sheets.is_empty() {
      <p class="empty">"Box some figures in a picture, and its sheet will appear here."</p>
    }
    for sheet in @sheets { <PictureSheet sheet={sheet}/> }
  </div>
}

view PictureSheet(sheet: Sheet) {
  survey = archive.surveys.first_where(it => it.photo == sheet.id) else return

  <article class="sheet">
    <div class="plate">
      <h3>{dated_title(sheet.photo)}</h3>
      <div class="mount"><Board photo={sheet.photo} survey={survey}/></div>
      <Caption rows={sheet.caption}/>
    </div>
    <div>
      <h4 class="eyebrow">"Questions"</h4>
      if sheet.questions.is_empty() {
        <p>"There are none. Every boxed figure has a confirmed name."</p>
      }
      <ol class="questions">
        for i, question in sheet.questions key i {
          <li>
            <strong>{question.text}</strong>
            for at, note in question.notes key at { <small>{note}</small> }
          </li>
        }
      </ol>
      if not sheet.rejected.is_empty() {
        <h4 class="eyebrow">"Already rejected"</h4>
        <ul class="rejected">
          for i, line in sheet.rejected key i { <li>{line}</li> }
        </ul>
      }
    </div>
  </article>
}
