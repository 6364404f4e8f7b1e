// Draws a stand-in for a photograph, or the part of one that's inside a box.
import ../rules/frames { Frame, whole_picture }
import ../rules/scenes { Scene }
import ./backdrops { Backdrop }
import ./sitters { Sitter }

pub view Print(scene: Scene, part: Frame = whole_picture) {
  <svg
    class="print"
    viewBox="{part.left} {part.top} {part.width()} {part.height()}"
    preserveAspectRatio="xMidYMin slice"
    aria-hidden="true"
  >
    <Backdrop scene={scene}/>
    for i, pose in scene.poses() key i {
      if pose.reaches(part) { <Sitter pose={pose}/> }
    }
    <path class="scratches" d="M1088 0Q1130 60 1200 96M40 560L66 800M310 0l-6 70"/>
  </svg>
}
