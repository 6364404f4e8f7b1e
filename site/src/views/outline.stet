import ../rules/frames { Frame, picture_height, picture_width }

// Lays its children over the part of a picture that's inside a box.
pub view Outline(frame: Frame, children: view()) {
  <div
    class="outline"
    style.left="{percent(frame.left, picture_width)}%"
    style.top="{percent(frame.top, picture_height)}%"
    style.width="{percent(frame.width(), picture_width)}%"
    style.height="{percent(frame.height(), picture_height)}%"
  >
    children()
  </div>
}

fn percent(part: Int, whole: Int) -> F64 { 100.0 * F64(part) / F64(whole) }
