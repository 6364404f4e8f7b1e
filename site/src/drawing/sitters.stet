// A whole sitter, in the clothes of the time. The origin is the middle of the face.
import ../rules/scenes { Pose, Role }
import ./features { Features }
import ./heads { BackHair, Head }

pub view Sitter(pose: Pose) {
  live features = Features.of(pose.sitter)
  live role = pose.sitter.role

  <g class="sitter" transform="translate({pose.x} {pose.y}) scale({pose.scale})">
    <ellipse class="shade" cy={if @role.is_child() { 286 } else { 328 }} rx="58" ry="8"/>
    <BackHair role={@role} features={@features}/>
    <rect x="-10" y="20" width="20" height="30" fill="hsl(31 38% {@features.skin_tone - 9}%)"/>
    <g fill="hsl(28 26% {@features.cloth_tone}%)" style.color="hsl(33 42% {@features.skin_tone}%)">
      match @role {
        :boy => <Boy/>
        :girl => <Girl/>
        :man | :groom => <Man role={@role}/>
        :woman | :bride => <Woman role={@role}/>
      }
    </g>
    <Head role={@role} features={@features}/>
  </g>
}

view Boy() {
  <path class="skin" d="M-28 205h20v40h-20ZM8 205h20v40H8Z"/>
  <path class="ink" d="M-29 236h22l-1 52h-30q0-9 10-13ZM29 236H7l1 52h30q0-9-10-13Z"/>
  <path d="M-35 150l1 68h30l4-36l4 36h30l1-68Z"/>
  <g class="skin"><circle cx="-46" cy="168" r="8"/><circle cx="46" cy="168" r="8"/></g>
  <path d="M-12 38L-38 49Q-48 54-49 68L-55 162H-38V170H38V162H55L49 68Q48 54 38 49L12 38Z"/>
  <path class="seam" d="M-36 80L-38 162M36 80L38 162M0 56V170M-37 132H37M-38 170H38"/>
  <path class="linen" d="M0 46L-12 36L-27 45L-13 62ZM0 46L12 36L27 45L13 62Z"/>
  <path class="buttons" d="M5 76h0M5 96h0M5 116h0"/>
}

view Girl() {
  <path class="ink" d="M-24 215h17l-1 73h-26q0-9 11-13ZM24 215H7l1 73h26q0-9-11-13Z"/>
  <g class="skin"><circle cx="-45" cy="164" r="7"/><circle cx="45" cy="164" r="7"/></g>
  <path d="M-11 37L-34 48Q-46 52-47 68L-53 158H-38L-50 230Q0 240 50 230L38 158H53L47 68Q46 52 34 48L11 37Q0 47-11 37Z"/>
  <path
    class="linen"
    d="M-20 42Q-42 46-44 64L-28 72L-42 218Q0 228 42 218L28 72L44 64Q42 46 20 42L17 62H-17Z"
  />
  <path class="seam" d="M-28 84H28M-15 84L-22 220M0 84V222M15 84L22 220"/>
}

view Man(role: Role) {
  <path d="M-40 180L-34 318H-7L0 215L7 318H34L40 180Z"/>
  <path class="shade" d="M-40 180L-34 318H-7L0 215L7 318H34L40 180Z"/>
  <path class="ink" d="M-34 316h27v14h-38q0-10 11-14ZM34 316H7v14h38q0-10-11-14Z"/>
  <g class="skin"><circle cx="-53" cy="193" r="9"/><circle cx="53" cy="193" r="9"/></g>
  <path d="M-13 39L-46 52Q-56 57-57 72L-62 186H-44V202H44V186H62L57 72Q56 57 46 52L13 39Z"/>
  <path class="linen" d="M-12 36L0 44L12 36L16 44L0 104L-16 44Z"/>
  <path class="ink" d="M-5 45H5L3 53L6 82L0 104L-6 82L-3 53Z"/>
  <path class="seam" d="M-42 88L-44 186M42 88L44 186M-16 44L-28 70L0 122L28 70L16 44M0 122V202"/>
  <path class="buttons" d="M6 134h0M6 156h0"/>
  if role == :groom { <path class="blossom" d="M27 68h0M31 73h0"/> }
}

view Woman(role: Role) {
  <path class="ink" d="M-26 312h19v18h-27q0-10 8-12ZM26 312H7v18h27q0-10-8-12Z"/>
  <g class.linen={role == :bride}>
    <path d="M-29 138L-54 314Q0 326 54 314L29 138Z"/>
    <path d="M-11 38L-38 51Q-50 55-51 72L-54 134L-12 172H12L54 134L51 72Q50 55 38 51L11 38Z"/>
  </g>
  <path class="linen" d="M-11 33Q0 40 11 33L13 42L24 46L12 126H-12L-24 46L-13 42Z"/>
  <path
    class="seam"
    d="M-35 84L-35 126L-8 156M35 84L35 126L8 156M-54 134L-12 172M54 134L12 172M-16 186L-24 316M16 186L24 316"
  />
  <g class="skin"><circle cx="-6" cy="165" r="8"/><circle cx="6" cy="165" r="8"/></g>
  if role == :bride {
    <path class="leaves" d="M-26 140Q0 104 26 140Q30 170 4 214Q-30 176-26 140Z"/>
    <path class="blossom" d="M-14 140h0M2 132h0M15 143h0M-2 150h0M-13 161h0M11 163h0M1 178h0"/>
  } else {
    <circle class="ink" cy="50" r="4"/>
  }
}
