// What's behind the sitters, and what they stand on.
import ../rules/scenes { Scene }

pub view Backdrop(scene: Scene) {
  live top_step = min(scene.step_of(0) - 22.0, 660.0)

  match scene.setting {
    :school => <Schoolhouse/>
    :church => <Church/>
    :field => <Field/>
  }
  <Steps top={@top_step} is_straw={scene.setting == :field}/>
}

view Steps(top: F64, is_straw: Bool) {
  for step in 0..10 {
    y = top + F64(step) * 46.0
    if y < 800.0 {
      <rect class={if is_straw { "straw" } else { "stone" }} y={y} width="1200" height="47"/>
      <rect class="light" y={y} width="1200" height="12"/>
      <rect class="shade" y={y + 12.0} width="1200" height="6"/>
      <path
        class="joints"
        d="M{step * 83 % 190} {y + 29.0}H1200"
        stroke-dasharray={if is_straw { "2 9 1 14 2 23" } else { "2 228" }}
      />
    }
  }
}

view Wall(course: Int, block: Int) {
  <rect class="wall" width="1200" height="800"/>
  for row in 0..700 / course {
    <path class="mortar" d="M0 {row * course}H1200"/>
    <path
      class="mortar"
      d="M{row % 2 * block / 2} {row * course + course / 2}H1200"
      style.stroke-width="{course}px"
      stroke-dasharray="2 {block}"
    />
  }
}

view Schoolhouse() {
  <Wall course={24} block={64}/>
  for x in [70, 930] {
    <g transform="translate({x} 50)">
      <rect class="stone" x="-16" y="-22" width="232" height="352"/>
      <rect class="glass" width="200" height="310"/>
      <path class="light" d="M0 190L130 0H190L0 280Z"/>
      <path class="glazing" d="M0 0H200V310H0ZM67 0V310M133 0V310M0 78H200M0 155H200M0 232H200"/>
    </g>
  }
  <path class="stone" d="M460 700V130Q460 10 600 10T740 130V700Z"/>
  <path class="timber" d="M486 700V134Q486 36 600 36T714 134V700Z"/>
  <path class="seam" d="M543 46V700M600 36V700M657 46V700"/>
  <path class="timber" d="M1166 0h14v700h-14ZM1160 120h26v10h-26ZM1160 380h26v10h-26Z"/>
}

view Church() {
  <Wall course={50} block={118}/>
  <path class="stone" d="M370 700V250Q370 40 600-50Q830 40 830 250V700Z"/>
  <path class="seam" d="M392 700V250Q392 58 600-26Q808 58 808 250V700"/>
  <path class="glass" d="M416 700V250Q416 76 600 0Q784 76 784 250V700Z"/>
  for x in [200, 1000] {
    <g transform="translate({x} 60)">
      <path class="stone" d="M-56 290V70Q-56 10 0-24Q56 10 56 70V290Z"/>
      <path class="glass" d="M-38 274V72Q-38 24 0-2Q38 24 38 72V274Z"/>
      <path class="mortar" d="M-38 72L38 140L-38 208L38 274M38 72L-38 140L38 208L-38 274"/>
    </g>
  }
  <Tree x={10} y={330} size={1.5}/>
  <Tree x={1210} y={380} size={1.3}/>
}

view Field() {
  <rect class="sky" width="1200" height="800"/>
  <path
    class="light"
    d="M120 130a40 40 0 0 1 70-30a56 56 0 0 1 104 6a34 34 0 0 1 46 24ZM760 90a36 36 0 0 1 66-24a46 46 0 0 1 86 4a28 28 0 0 1 38 20Z"
  />
  <path class="stone" d="M0 300Q220 190 520 270T1200 230V800H0Z"/>
  <path class="wall" d="M0 400Q300 330 640 370T1200 350V800H0Z"/>
  <Tree x={90} y={290} size={1.1}/>
  <path class="straw" d="M960 700V380H940L1090 200L1240 380V700Z"/>
  <path class="shade" d="M940 380L1090 200L1240 380Z"/>
}

view Tree(x: Int, y: Int, size: F64) {
  <g transform="translate({x} {y}) scale({size})">
    <path class="timber" d="M-12 40h24l8 330h-40Z"/>
    <path
      class="leaves"
      d="M-60 70a46 46 0 0 1-26-80a50 50 0 0 1 36-78a56 56 0 0 1 100 0a50 50 0 0 1 36 78a46 46 0 0 1-26 80a80 60 0 0 1-120 0Z"
    />
  </g>
}
