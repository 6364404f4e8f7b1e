// What a sitter looks like. A tone is a lightness, from 0 for black to 100 for white.
import random
import ../rules/scenes { Sitter }

pub type Hair = parted_left | parted_right | parted_middle | fringe | curls

pub data Features {
  // These stay with a person for life.
  hair: Hair,
  hair_tone: Int,
  skin_tone: Int,
  face_width: F64,
  ear_size: Int,
  has_glasses: Bool,
  has_freckles: Bool,
  // These depend on the day.
  tilt: Int,
  smile: Int,
  cloth_tone: Int,
  has_hat: Bool,
  has_whiskers: Bool,
}

pub fn Features.of(sitter: Sitter) -> Features {
  var birth = random.new(sitter.face), day = random.stream(sitter.face, Int(sitter.role) + 1)
  Features {
    hair: Hair.all[birth.below(Hair.all.size)],
    hair_tone: [13, 19, 27, 38, 61][birth.below(5)],
    skin_tone: birth.between(72, 83),
    face_width: 0.92 + 0.16 * birth.float(),
    ear_size: [4, 5, 6, 9][birth.below(4)],
    has_glasses: birth.chance(0.16),
    has_freckles: birth.chance(0.2),
    tilt: day.between(-5, 5),
    smile: day.between(-1, 5),
    cloth_tone: day.between(16, 42),
    has_hat: day.chance(0.35),
    has_whiskers: day.chance(0.55),
  }
}
