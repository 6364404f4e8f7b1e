// The sheets to hand round at the next meeting: each picture, its caption and its questions.
import icons { Icon }
import ../rules/agenda { agenda_text, on_agenda, rejected_lines }
import ../rules/questions { questions }
import ../rules/survey { Survey }
import ../state/archive
import ./board { Board }
import ./caption { Caption }
import ./copying

pub view Meeting() {
  live surveys = on_agenda(archive.surveys)
  live count = @surveys.sum(survey => questions(archive.album, survey).size)

  <div class="meeting">
    <header class="screen-header">
      <hgroup>
        <h2>"For the next meeting"</h2>
        <p>
          "{@count.with_noun("question", "questions")} about {@surveys.size.with_noun("picture", "pictures")}"
        </p>
      </hgroup>
      <button
        class="ghost"
        disabled={@surveys.is_empty()}
        on.click={copying.copy_text(agenda_text(archive.album, archive.surveys))}
      >
        <Icon name={icons.clipboard_copy}/>"Copy as text"
      </button>
      <button class="primary" disabled={@surveys.is_empty()} on.click={Window.print()}>
        <Icon name={icons.printer}/>"Print"
      </button>
    </header>
    if @surveys.is_empty() {
      <p class="empty">"Box some figures in a picture, and its sheet will appear here."</p>
    }
    for survey in @surveys { <Sheet survey={survey}/> }
  </div>
}

view Sheet(survey: Survey) {
  photo = archive.album.photos.get(survey.photo) else return
  asked = questions(archive.album, survey)
  rejected = rejected_lines(archive.album, survey)

  <article class="sheet">
    <div class="plate">
      <h3>"{photo.title}, {photo.taken.label()}"</h3>
      <div class="mount"><Board photo={photo} survey={survey}/></div>
      <Caption survey={survey}/>
    </div>
    <div>
      <h4 class="eyebrow">"Questions"</h4>
      if asked.is_empty() {
        <p>"There are none. Every boxed figure has a confirmed name."</p>
      }
      <ol class="questions">
        for i, question in asked key i {
          <li>
            <strong>{question.text}</strong>
            for at, note in question.notes key at { <small>{note}</small> }
          </li>
        }
      </ol>
      if not rejected.is_empty() {
        <h4 class="eyebrow">"Already rejected"</h4>
        <ul class="rejected">
          for i, line in rejected key i { <li>{line}</li> }
        </ul>
      }
    </div>
  </article>
}
