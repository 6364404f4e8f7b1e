import ../rules/captions { CaptionRow }
import ../state/desk

pub view Caption(rows: [CaptionRow]) {
  <div class="caption">
    for row in rows key row.heading {
      <p>
        <em>"{row.heading}: "</em>
        for place, mention in row.mentions key mention.figure {
          <span
            class.unconfirmed={not mention.is_confirmed}
            class.chosen={desk.entry?.boxed.id == mention.figure}
          >
            <small>"({mention.number})\u{a0}"</small>{mention.name}
          </span>
          if place + 1 < row.mentions.size { "; " } else { "." }
        }
      </p>
    }
  </div>
}
