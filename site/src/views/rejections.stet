import ../rules/decisions { Rejection }
import ../rules/wording { name_of, offered_note, overruled_note }
import ../state/archive

pub view Rejections(rejections: [Rejection]) {
  if rejections.is_empty() { return }

  <section>
    <h4 class="eyebrow">"Rejected"</h4>
    <ul class="rejections">
      for rejection in rejections {
        testimony = rejection.said.testimony
        <li>
          <s>{name_of(archive.album, rejection.said.person)}</s>
          {offered_note(archive.album, rejection.said)}
          ", from {testimony.source} ({testimony.sureness.label.lower_ascii()}"
          if not testimony.remark.is_empty() { ": “{testimony.remark}”" }
          "). "
          <span class="reason">"Reason: {rejection.reason}"</span>
          if rejection.is_overruled { " " <strong class="overruled">{overruled_note}</strong> }
        </li>
      }
    </ul>
  </section>
}
