// What the page's fields are set to.
import ./blank { Alloy, Blank, Tenths }
import ./carving { Tool }
import ./cell { Face }
import ./die { Design, Relief }
import ./hammer { Swing }
import ./motifs { Motif }
import ./stress { Lens }

// The designs are for the obverse and then the reverse.
pub data Settings {
  designs: [Design; 2] = [
    Design { motif: :portrait, legend: "LIBERTY AND PLENTY" },
    Design { motif: :owl, legend: "ONE CROWN * 2027", relief: 70 },
  ],
  blank: Blank = Blank { tenths: 24 },
  swing: Swing = :firm,
  lens: Lens = :gaps,
  is_engraving: Bool = false,
  tool: Tool = :graver,
}

// A new value for one field.
pub type Choice =
  | motif(Face, Motif)
  | relief(Face, Relief)
  | legend(Face, Text)
  | alloy(Alloy)
  | tenths(Tenths)
  | swing(Swing)
  | lens(Lens)
  | is_engraving(Bool)
  | tool(Tool)

pub fn Settings.after(self, choice: Choice) -> Settings {
  var settings = self
  match choice {
    :motif(face, motif) => settings.designs[Int(face)].motif = motif
    :relief(face, relief) => settings.designs[Int(face)].relief = relief
    :legend(face, legend) => settings.designs[Int(face)].legend = legend
    :alloy(alloy) => settings.blank.alloy = alloy
    :tenths(tenths) => settings.blank.tenths = tenths
    :swing(swing) => settings.swing = swing
    :lens(lens) => settings.lens = lens
    :is_engraving(is_engraving) => settings.is_engraving = is_engraving
    :tool(tool) => settings.tool = tool
  }

  settings
}
