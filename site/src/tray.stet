// The last few coins to have been struck, which are kept for comparison.
import ./blank { Blank }
import ./workshop { Piece }

pub const capacity = 4

// `filled` is the percentage of the emptier face.
pub data Ticket { key number: u16, blank: Blank, filled: Int }

pub data Keepsake { ticket: Ticket, piece: Piece }

// The newest comes first.
pub type Tray { pub readonly keepsakes: List<Keepsake> = [] }
  claim @keepsakes.size <= capacity
  claim every kept in @keepsakes { is_ticket_of(kept.ticket, kept.piece) }

spec fn is_ticket_of(ticket: Ticket, piece: Piece) -> Bool {
  (obverse, reverse) = (piece.coin.tally(:obverse), piece.coin.tally(:reverse))
  ticket.number == piece.number
    and ticket.blank == piece.blank
    and ticket.filled == min(obverse.percent_filled(), reverse.percent_filled())
}

pub fn Tray.new() -> Tray { Tray {} }

// A blank that was never struck isn't worth keeping.
pub fn Tray.keep(edit self, take piece: Piece) {
  spec before = old @keepsakes

  claim if old piece.blows == 0 { identical(self, old self) }

  // A struck coin goes in first, and only the oldest makes way for it.
  claim if old piece.blows > 0 {
    @keepsakes.size == min(before.size + 1, 4)
      and identical(@keepsakes[0].piece, old piece)
      and every k in 1..@keepsakes.size { identical(@keepsakes[k], before[k - 1]) }
  }

  if piece.blows == 0 { return }
  filled =
    min(piece.coin.tally(:obverse).percent_filled(), piece.coin.tally(:reverse).percent_filled())
  ticket = Ticket { number: piece.number, blank: piece.blank, filled }
  @keepsakes.insert(0, Keepsake { ticket, piece: piece })
  @keepsakes.truncate(capacity)
}

pub fn Tray.tickets(self) -> List<Ticket> { @keepsakes.map(kept => kept.ticket) }
