// A sitter's head, drawn about the middle of the face.
import ../rules/scenes { Role }
import ./features { Features, Hair }

table hairline(hair: Hair) -> Str {
  :parted_left   => "M-28 0C-34-30-16-40 2-39C22-40 34-26 28 0C27-6 25-12 22-18C14-15-4-14-15-23C-22-16-25-10-28 0Z"
  :parted_right  => "M28 0C34-30 16-40-2-39C-22-40-34-26-28 0C-27-6-25-12-22-18C-14-15 4-14 15-23C22-16 25-10 28 0Z"
  :parted_middle => "M-28 3C-36-28-18-40 0-38C18-40 36-28 28 3C25-12 12-16 0-27C-12-16-25-12-28 3Z"
  :fringe        => "M-28 2C-35-30-16-40 0-40C16-40 35-30 28 2L23-14Q0-19-23-14Z"
  :curls         => "M-27 0a8 8 0 0 1-4-14a9 9 0 0 1 7-15a10 10 0 0 1 15-8a11 11 0 0 1 18 0a10 10 0 0 1 15 8a9 9 0 0 1 7 15a8 8 0 0 1-4 14q-6-6-5-15a7 7 0 0 1-11-5a7 7 0 0 1-11 0a7 7 0 0 1-11 0a7 7 0 0 1-11 5q1 9-5 15Z"
}

// What hangs behind the shoulders.
pub view BackHair(role: Role, features: Features) {
  <g fill="hsl(29 34% {features.hair_tone}%)">
    match role {
      :girl => <path d="M-30-14C-40 16-42 44-36 60Q0 70 36 60C42 44 40 16 30-14Z"/>
      :woman => <ellipse cy="-8" rx="36" ry="33"/>
      :bride => <path class="veil" d="M0-46C-52-44-62 60-80 280H80C62 60 52-44 0-46Z"/>
      else => {}
    }
  </g>
}

pub view Head(role: Role, features: Features) {
  <g transform="rotate({features.tilt} 0 30) scale({features.face_width} 1)">
    <g fill="hsl(33 42% {features.skin_tone}%)">
      <ellipse cx="-27" cy="3" rx={features.ear_size} ry="8"/>
      <ellipse cx="27" cy="3" rx={features.ear_size} ry="8"/>
      <path d="M-27-6C-27-42 27-42 27-6C27 18 15 33 0 33S-27 18-27-6Z"/>
    </g>
    <path class="shade" d="M27-8C27 18 15 33 0 33C13 26 21 12 19-16Z"/>
    <Face features={features}/>
    <g fill="hsl(29 34% {features.hair_tone}%)">
      <path d={hairline(features.hair)}/>
      if role == :man and features.has_whiskers {
        <path d="M0 14Q-9 11-16 21Q-7 22 0 18Q7 22 16 21Q9 11 0 14Z"/>
      }
    </g>
    <Headwear role={role} features={features}/>
  </g>
}

view Face(features: Features) {
  <g class="ink"><ellipse cx="-10.5" rx="2.5" ry="3"/><ellipse cx="10.5" rx="2.5" ry="3"/></g>
  <path class="line" d="M-16-7q5-3 10-1M16-7q-5-3-10-1M1 2q4 9 1 10q-2 1-5 0"/>
  <path class="line" d="M-7 21q7 {features.smile} 14 0"/>
  if features.has_freckles {
    <path class="dots" d="M-18 9h0M-13 11h0M-16 14h0M-10 8h0M18 9h0M13 11h0M16 14h0M10 8h0"/>
  }
  if features.has_glasses {
    <g class="line">
      <circle cx="-10.5" r="8.5"/>
      <circle cx="10.5" r="8.5"/>
      <path d="M-2-1h4M-19-1l-8-2M19-1l8-2"/>
    </g>
  }
}

view Headwear(role: Role, features: Features) {
  if role == :bride {
    <path class="blossom" d="M-28-18h0M-21-29h0M-11-36h0M0-38h0M11-36h0M21-29h0M28-18h0"/>
  }
  if features.has_hat {
    <g fill="hsl(28 26% {features.cloth_tone}%)">
      match role {
        :girl => <path class="linen" d="M17-34L2-50L0-28ZM17-34L38-42L32-20Z"/>
        :boy => <path d="M-30-17C-33-50 33-50 30-17Q0-26-30-17Z"/>
        :man => <path d="M-40-20Q-34-25-28-25C-31-60 31-60 28-25Q34-25 40-20Q0-12-40-20Z"/>
        :woman => {
          <path d="M-52-17Q-40-29-27-31C-26-54 26-54 27-31Q40-29 52-17Q0-25-52-17Z"/>
          <path class="blossom" d="M10-32h0M19-34h0"/>
        }
        :groom | :bride => {}
      }
    </g>
  }
}
