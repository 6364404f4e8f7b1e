import ../rules/captions { caption }
import ../rules/survey { Survey }
import ../state/archive
import ../state/desk

pub view Caption(survey: Survey) {
  <div class="caption">
    for row in caption(archive.album, survey) key row.heading {
      <p>
        <em>"{row.heading}: "</em>
        for place, mention in row.mentions key mention.figure {
          <span
            class.unconfirmed={not mention.is_confirmed}
            class.chosen={desk.entry?.boxed.id == mention.figure}
          >
            <small>"({mention.number})\u{a0}"</small>{mention.name}
          </span>
          if place + 1 < row.mentions.size { "; " } else { "." }
        }
      </p>
    }
  </div>
}
