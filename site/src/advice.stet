// What a moneyer would say on looking at the coin.
import ./blank { Blank, max_tenths }
import ./coin { min_opening }
import ./die { Die, min_relief }
import ./hammer { Swing }
import ./readout { Readout }
import ./workshop { Piece, is_annealed }

pub table Advice | remark: Str {
  fresh          | "Blue marks each detail that the metal has yet to fill. Strike the blank, or carve the dies first."
  flowing        | "Each blow squeezes metal from the tight, flat fields into the roomier hollows. Strike again."
  starved        | "Most of what's left is where both dies are deep. The two faces share the metal there. Strike again."
  hard           | "The blows have hardened the metal, and the hammer is bouncing off. Heat it."
  weak           | "The metal is soft, but it's too thin to give way to this swing."
  thin           | "The blank is too thin to give any more."
  packed         | "The dies can close no further, since the metal needs all the space between them."
  full           | "Every detail has filled, on both faces. Drag the coin to turn it in the light."
}

// Which changes the page still allows.
pub data Leeway { can_swing_harder: Bool, can_be_thicker: Bool, can_be_shallower: Bool }

pub fn Leeway.of(swing: Swing, blank: Blank, dies: [Die]) -> Leeway {
  Leeway {
    can_swing_harder: swing != :heavy,
    can_be_thicker: blank.tenths < max_tenths,
    can_be_shallower: dies.any(die => die.design.relief > min_relief or not die.dabs.is_empty()),
  }
}

pub fn Advice.words(self, leeway: Leeway) -> Text {
  spec is_stuck = self is :thin | :packed

  claim result.contains("thicker") == (is_stuck and leeway.can_be_thicker)
  claim result.contains("shallower") == (is_stuck and leeway.can_be_shallower)
  claim result.contains("harder") == (self == :weak and leeway.can_swing_harder)
  claim not result.contains("trim") and not result.contains("Trim")

  match self {
    :weak if leeway.can_swing_harder => "{@remark} Swing harder."
    :thin | :packed if leeway.can_be_thicker and leeway.can_be_shallower =>
      "{@remark} Try shallower dies, or a thicker blank."
    :thin | :packed if leeway.can_be_thicker => "{@remark} Try a thicker blank."
    :thin | :packed if leeway.can_be_shallower => "{@remark} Try shallower dies."
    else => @remark
  }
}

// Whether it says that there's no more to be done with this blank and these dies.
pub fn Advice.is_final(self) -> Bool { self is :thin | :packed | :full }

// Until the hardness has passed this percentage, a heat is the last thing to try.
const worth_heating = 112

pub fn advise(readout: Readout, swing: Swing) -> Advice {
  spec is_stopped = readout.is_packed or readout.field <= min_opening
  spec has_blue = readout.filled != [100, 100]

  claim (result == :fresh) == (readout.blows == 0)
  claim (result == :full) == (readout.blows != 0 and not has_blue)
  claim (result == :packed) == (readout.blows != 0 and has_blue and readout.is_packed)

  claim if result is :flowing | :starved { (result == :starved) == readout.is_starved }

  // Short of the dies' stop, nobody is told to give up until the metal is soft, and the hardest
  // swing can't close them by 0.005 mm.
  claim if result == :thin and readout.field > min_opening {
    readout.hardness <= 100 and swing == :heavy and swing.reach_against(readout.resistance) < 5000
  }

  // Nobody is sent to do what can't help.
  claim if readout.blows != 0 and is_stopped { result.is_final() }
  claim if result is :flowing | :starved { not swing.is_spent_against(readout.resistance) }
  claim if result is :flowing | :starved and swing.is_flagging_against(readout.resistance) {
    swing == :heavy and readout.hardness <= worth_heating
  }

  claim if result == :hard { readout.hardness > 100 }
  claim if result == :weak { swing != :heavy }

  if readout.blows == 0 { return :fresh }
  if readout.filled == [100, 100] { return :full }
  if readout.is_packed { return :packed }
  if readout.field <= min_opening { return :thin }
  if swing.is_flagging_against(readout.resistance) {
    if readout.hardness > worth_heating { return :hard }
    if swing != :heavy { return :weak }
  }

  if not swing.is_spent_against(readout.resistance) {
    return if readout.is_starved { :starved } else { :flowing }
  }

  if readout.hardness > 100 { :hard } else { :thin }
}

// The advice is true of the coin itself, and not only of the figures that it's given.
pub proof fn is_true_of_the_coin(figures: Readout, piece: Piece, swing: Swing) {
  require readout.is_readout_of(figures, piece)

  spec coin = piece.coin
  spec advice = advise(figures, swing)

  claim (advice == :full) == (piece.blows != 0 and not readout.has_blue(coin))
  claim (advice == :packed) == (piece.blows != 0 and readout.has_blue(coin) and coin.is_packed())
  claim if advice == :hard { not is_annealed(coin) }
  claim if advice is :flowing | :starved {
    not swing.is_spent_against(hammer.resistance(coin))
      and not coin.is_packed()
      and coin.opening > min_opening
  }
}
