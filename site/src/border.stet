// What runs around the edge of a design: its lettering, a ring of beads and a raised lip.
import math { tau }
import shading { Vec2, direction, smoothstep, vec2 }
import unicode
import ./path
import ./plate { Pen, Plate }

pub const max_letters = 30

const baseline: F32 = 73.5
const letter_scale: F32 = 1.55
const stem = Pen { width: 4.1, depth: 0.35 }
const serif = Pen { width: 2.6, depth: 0.17 }
const bead_count = 84

// A glyph's strokes are separated by spaces. Each pair of digits is a point, from 0 to 6 across and
// from 0 to 8 down. A stroke that begins with ~ is a curve, and the others are straight.
table glyph(letter: Char) -> Str {
  'A'  => "083068 1555"
  'B'  => "1018 ~1040514314 ~1444664818"
  'C'  => "~61401104174867"
  'D'  => "0008 ~003051645738 3808"
  'E'  => "50101858 1444"
  'F'  => "5010 1018 1444"
  'G'  => "~61401104174867 6765 4565"
  'H'  => "0008 6068 0464"
  'I'  => "3038"
  'J'  => "~4046372807"
  'K'  => "1018 601468"
  'L'  => "101858"
  'M'  => "0800356068"
  'N'  => "08006860"
  'O'  => "~301104173857645130"
  'P'  => "1018 ~1040624414"
  'Q'  => "~301104173857645130 4679"
  'R'  => "1018 ~1040624414 3468"
  'S'  => "~51301123455738 ~381807"
  'T'  => "0060 3038"
  'U'  => "~00051738576560"
  'V'  => "003860"
  'W'  => "0018335860"
  'X'  => "0068 6008"
  'Y'  => "003460 3438"
  'Z'  => "00600868"
  '0'  => "~302114273847544130"
  '1'  => "2130 3038"
  '2'  => "~11305218 1858"
  '3'  => "~11305234 ~34563817"
  '4'  => "48400565"
  '5'  => "501013 ~1333554817"
  '6'  => "~40221527385634 3415"
  '7'  => "105028"
  '8'  => "~341230523416385634"
  '9'  => "~28465341301234 3453"
  '-'  => "1454"
  '.'  => "3434"
  '*'  => "3236 1355 5315"
  else => ""
}

// A small letter is punched as its capital, and a space leaves a gap.
fn is_accepted(letter: Char) -> Bool {
  letter is 'A'..='Z' | 'a'..='z' | '0'..='9' | '-' | '.' | '*' | ' '
}

// The part of some typed text that there are punches for, in capitals.
pub fn legend_of(typed: Str) -> Text {
  var legend = ""
  for letter in typed.upper_ascii().chars {
    if is_accepted(letter) { legend.push_char(letter) }
  }

  legend.trim().first_bytes(max_letters)
}

// What there's no punch for in some typed text, each once and in order, apart from spaces. An
// accent that was typed by itself stays with its letter.
pub fn unpunched(typed: Str) -> List<Text> {
  var missing = List<Text>()
  for character in unicode.graphemes(typed) {
    is_lost = character.chars.any(part => not is_accepted(part) and not part.is_space())
    if is_lost and not missing.has(character) { missing.push(character) }
  }

  missing
}

pub fn engrave(edit plate: Plate, legend: Str) {
  // Short legends are spread out, and long ones close up so that they don't meet at the bottom.
  pitch = min(0.27, 5.6 / F32(max(legend.size, 1)))
  for k, letter in legend.bytes {
    angle = (F32(k) - F32(legend.size - 1) / 2) * pitch
    for stroke in glyph(Char(letter)).words() { punch(edit plate, stroke, angle) }
  }

  for k in 0..bead_count {
    plate.bead(direction(F32(k) * tau / bead_count) * 91.5, Pen { width: 4.2, depth: 0.18 })
  }

  plate.rework(vec2(-101, -101), vec2(101, 101), (at, before) => {
    max(before, 0.13 * smoothstep(94.5, 96, at.length()) * smoothstep(100, 98.5, at.length()))
  })
}

// Punches one stroke of the letter that stands `angle` clockwise from the top.
fn punch(edit plate: Plate, stroke: [u8], angle: F32) {
  digits = stroke.strip_prefix("~") else stroke
  knots = List.filled_by(digits.size / 2, k => {
    vec2(F32(digits[2 * k] - '0'), F32(digits[2 * k + 1] - '0'))
  })

  if digits.size < stroke.size {
    plate.line(placed(path.smooth(knots), angle), stem)
    return
  }

  plate.line(placed(knots, angle), stem)
  for (end, next) in [(knots[0], knots[1]), (knots[knots.size - 1], knots[knots.size - 2])] {
    if (end.y == 0 or end.y == 8) and next.y != end.y {
      plate.line(placed([end - vec2(1.2, 0), end + vec2(1.2, 0)], angle), serif)
    }
  }
}

fn placed(points: [Vec2], angle: F32) -> List<Vec2> {
  points.map(point => {
    ((point - vec2(3, 8)) * letter_scale - vec2(0, baseline)).rotate(direction(angle))
  })
}
