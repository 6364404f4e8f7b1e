// The switch between looking at the picture and drawing on it, and how to draw.
import icons { Icon }
import ../rules/frames { whole_picture }
import ../rules/records { Photo, PhotoId }
import ../state/desk

pub view BoxingButton() {
  <button
    class.primary={desk.is_boxing}
    class="small"
    on.click={desk.set_boxing(not desk.is_boxing)}
  >
    if desk.is_boxing {
      <Icon name={icons.check}/>"Done boxing"
    } else {
      <Icon name={icons.scan_face}/>"Box figures"
    }
  </button>
}

pub view BoxingHint(id: PhotoId, photo: Photo) {
  fn add_in_middle() {
    desk.add_box(id, photo.scene.head_box(whole_picture.middle()))
    if desk.entry is some(entry) { Window.focus("box-{Int(entry.boxed.id)}") }
  }

  <p class="hint">
    "Click a face or drag round it. Drag a box to move it, or its corner to resize it. By keyboard, "
    <button class="link" on.click={add_in_middle()}>"add a box"</button>
    " and use the arrows, with Shift to resize."
  </p>
}
