// The last few coins to have been struck, which are kept for comparison.
import ./blank { Blank }
import ./workshop { Trial }

pub const capacity = 4

// `filled` is the percentage of the emptier face.
pub data Ticket { key number: u16, blank: Blank, filled: Int }

pub data Keepsake { ticket: Ticket, trial: Trial }

// The newest comes first.
pub type Tray { pub readonly keepsakes: List<Keepsake> = [] }
  claim @keepsakes.size <= capacity
  claim every kept in @keepsakes { is_ticket_of(kept.ticket, kept.trial) }

spec fn is_ticket_of(ticket: Ticket, trial: Trial) -> Bool {
  (obverse, reverse) = (trial.coin.tally(:obverse), trial.coin.tally(:reverse))
  ticket.number == trial.number
    and ticket.blank == trial.blank
    and ticket.filled == min(obverse.percent_filled(), reverse.percent_filled())
}

pub fn Tray.new() -> Tray { Tray {} }

// A blank that was never struck isn't worth keeping.
pub fn Tray.keep(edit self, take trial: Trial) {
  spec before = old @keepsakes

  claim if old trial.blows == 0 { identical(self, old self) }

  // A struck coin goes in first, and only the oldest makes way for it.
  claim if old trial.blows > 0 {
    @keepsakes.size == min(before.size + 1, 4)
      and identical(@keepsakes[0].trial, old trial)
      and every k in 1..@keepsakes.size { identical(@keepsakes[k], before[k - 1]) }
  }

  if trial.blows == 0 { return }
  filled =
    min(trial.coin.tally(:obverse).percent_filled(), trial.coin.tally(:reverse).percent_filled())
  ticket = Ticket { number: trial.number, blank: trial.blank, filled }
  @keepsakes.insert(0, Keepsake { ticket, trial })
  @keepsakes.truncate(capacity)
}

pub fn Tray.tickets(self) -> List<Ticket> { @keepsakes.map(kept => kept.ticket) }
