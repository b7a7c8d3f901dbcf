// The dies as the browser keeps them.
import json { Json }
import shading { vec2 }
import ./carving { Dab, Tool }
import ./die { Design, Pattern, Patterns }

// A line across a die is some 300 dabs, and a browser keeps about 5 MB. So the dabs in a row that
// one tool left are packed together, as the bits of each one's x and y.
data Run { tool: Tool, places: List<u8> } where places.size % 8 == 0

data SavedDie { design: Design, cuts: List<Run> }

pub type SavedDies { obverse: SavedDie, reverse: SavedDie }
pub SavedDies is Json

pub fn SavedDies.of(patterns: Patterns) -> SavedDies {
  SavedDies { obverse: pack(patterns[0]), reverse: pack(patterns[1]) }
}

pub fn SavedDies.patterns(self) -> Patterns { [unpack(@obverse), unpack(@reverse)] }

fn pack(pattern: Pattern) -> SavedDie {
  var cuts = List<Run>(), places = List<u8>()
  for k, dab in pattern.dabs {
    places.put_le32(dab.at.x.bits())
    places.put_le32(dab.at.y.bits())
    if pattern.dabs.get(k + 1)?.tool != dab.tool {
      cuts.push(Run { tool: dab.tool, places: replace(edit places, []) })
    }
  }

  SavedDie { design: pattern.design, cuts }
}

fn unpack(saved: SavedDie) -> Pattern {
  var dabs = List<Dab>()
  for run in saved.cuts {
    for at in 0..run.places.size by 8 {
      dabs.push(Dab {
        tool: run.tool,
        at: vec2(float_at(run.places, at), float_at(run.places, at + 4)),
      })
    }
  }

  Pattern { design: saved.design, dabs }
}

fn float_at(bytes: [u8], at: Size) -> F32 {
  F32.from_bits(bytes.le32(at) else panic("a run ends with a whole dab"))
}
