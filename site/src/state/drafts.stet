// Each figure's half-filled suggestion. None of it is saved.
import ../rules/album { Album }
import ../rules/frames { Frame }
import ../rules/records { FigureId, PersonId, Sureness }
import ../rules/scenes { Scene }

pub data Draft {
  name: Text = "",
  picked: PersonId? = none,
  born: Text = "",
  died: Text = "",
  source: Text = "",
  sureness: Sureness = :fairly_sure,
  remark: Text = "",
}

// An id isn't enough to know a figure by, since Undo frees it, and other albums use it too.
data Spot { scene: Scene, frame: Frame }
data Kept { draft: Draft, spot: Spot }

var kept = Map<FigureId, Kept>()

fn Spot.of(album: Album, id: FigureId) -> Spot? {
  figure = try album.figures.get(id)
  Spot { scene: album.photos[figure.photo].scene, frame: figure.frame }
}

pub fn of(figure: FigureId) -> Draft? { @kept.get(figure)?.draft }

pub fn keep(album: Album, figure: FigureId, draft: Draft) {
  @kept[figure] = Kept { draft, spot: Spot.of(album, figure) else return }
}

pub fn forget(figure: FigureId) { @kept.retain((id, _) => id != figure) }

pub fn forget_all() { @kept.clear() }

// After a step of this tab's, a draft follows its box wherever that has moved, or goes with it.
pub fn follow_boxes(album: Album) {
  for id, it in copy @kept {
    if album.figures.has(id) { keep(album, id, it.draft) } else { forget(id) }
  }
}

// There's no telling what another tab has done, so a draft stays only if its box is still round the
// same face.
pub fn follow_faces(album: Album) {
  @kept.retain((id, it) => {
    Spot.of(album, id) is some(now)
      and now.scene == it.spot.scene
      and now.frame.contains(it.spot.frame.middle())
  })

  follow_boxes(album)
}
