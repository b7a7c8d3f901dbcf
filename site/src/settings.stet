// What the page's fields are set to.
import ./blank { Blank }
import ./carving { Tool }
import ./die { Design }
import ./hammer { Swing }
import ./stress { Lens }

// The designs are for the obverse and then the reverse.
pub data Settings {
  designs: [Design; 2] = [
    Design { motif: :portrait, legend: "LIBERTY AND PLENTY" },
    Design { motif: :owl, legend: "ONE CROWN * 2027", relief: 70 },
  ],
  blank: Blank = Blank { tenths: 24 },
  swing: Swing = :firm,
  lens: Lens = :gaps,
  is_engraving: Bool = false,
  tool: Tool = :graver,
}
