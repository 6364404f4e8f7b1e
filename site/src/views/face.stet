import ../drawing/print { Print }
import ../rules/records { FigureId }
import ../state/archive

// What's inside a figure's box. Set its width with --face-width.
pub view Face(figure: FigureId) {
  found = archive.album.figures.get(figure) else return

  <span class="face">
    <Print scene={archive.album.photos[found.photo].scene} part={found.frame}/>
  </span>
}
