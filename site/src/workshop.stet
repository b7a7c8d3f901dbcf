// The dies, the coin between them, and whatever is being done to it. Nothing here draws.
import ./blank { Blank }
import ./carving { Dab }
import ./cell { Face }
import ./coin { Coin }
import ./die { Design, Die, Patterns, cell_depths }
import ./ending { Ending, annealed, driven, heat_leaves_no_trace, trimmed }
import ./flow { has_flowed }
import ./grid
import ./hammer { Swing, blow_ticks }
import ./plate { Plate }
import ./tray { Tray }

pub const ticks_per_second = 60
pub const windup_ticks = 26
pub const heat_ticks = 170

// The coin takes this long to get hot enough to soften, and as long again to cool.
const warming_ticks = 50
const last_hot_tick = heat_ticks - warming_ticks

// What the hammer or the fire is doing. A blow has two parts, and a trim takes no time.
pub type Activity = idle | windup | blow | heat

// A blank and all that's been done to it, whether it's on the bench, in the tray or in a trial. It
// keeps the steel that it was laid on, since the dies may be recut.
pub data Piece {
  number: u16,
  blank: Blank,
  coin: Coin,
  steel: List<Plate>,
  blows: Size = 0,
  heats: Int = 0,
}

pub spec fn Piece.so_far(self) -> Ending { Ending { coin: @coin, blows: @blows, heats: @heats } }

// `tick` counts from the start of the activity. The revisions go up at each change, so that a
// picture or a sheet can tell when it's out of date.
pub type Workshop {
  pub readonly dies: List<Die>,
  pub readonly piece: Piece,
  pub readonly tray: Tray = Tray(),
  pub readonly are_dies_changed: Bool = false,
  pub swing: Swing = :firm,
  pub readonly activity: Activity = :idle,
  pub readonly tick: Size = 0,
  pub readonly coin_revision: Int = 0,
  pub readonly die_revisions: [Int; 2] = [0, 0],
}
  // The cells have the depths of the steel that's drawn with them.
  claim is_laid_on_its_steel(@piece)
  // The dies count as changed exactly when that isn't the steel on the bench.
  claim @dies.size == 2
  claim @are_dies_changed != has_steel(@dies, @piece.steel)
  claim if @activity == :blow { @tick < blow_ticks }
  // A coin that has begun to cool is as soft as it was when it was new.
  claim if @activity == :heat and @tick > last_hot_tick { is_annealed(@piece.coin) }

pub spec fn has_steel(dies: [Die], steel: [Plate]) -> Bool {
  dies.size == 2
    and steel.size == 2
    and identical(steel[0], dies[0].steel)
    and identical(steel[1], dies[1].steel)
}

spec fn is_laid_on_its_steel(piece: Piece) -> Bool {
  piece.steel.size == 2 and every spot in 0..grid.cell_count {
    piece.coin.cells[spot].obverse == die.depth_over(piece.steel[0], :obverse, spot)
      and piece.coin.cells[spot].reverse == die.depth_over(piece.steel[1], :reverse, spot)
  }
}

pub spec fn is_annealed(coin: Coin) -> Bool {
  every cell in coin.cells { cell.hardness() == cell.grain }
}

// What an activity may do to the coin, in any number of ticks. Only the hammer moves metal or the
// dies, and only the fire softens it.
pub spec fn is_work_of(activity: Activity, before: Coin, after: Coin) -> Bool {
  after.blank_metal == before.blank_metal
    and after.trimmed_metal == before.trimmed_metal
    and match activity {
      :idle => after == before
      :windup | :blow =>
        after.opening <= before.opening and has_flowed(before.cells, after.cells, after.opening)
      :heat => after.opening == before.opening and every spot in 0..grid.cell_count {
        after.cells[spot].metal == before.cells[spot].metal
          and flow.is_no_softer(after.cells[spot], before.cells[spot])
      }
    }
}

// Where the job that's under way will leave the coin.
pub spec fn Workshop.ending(self) -> Ending {
  now = @piece.so_far()
  match @activity {
    :idle => now
    :windup => now.after(:strike(@swing))
    :blow => Ending { ..now, coin: driven(now.coin, @swing, @tick) }
    :heat if @tick > last_hot_tick => Ending { ..now, heats: now.heats + 1 }
    :heat => now.after(:heat)
  }
}

// Blanks are counted from `number`, which gives each its outline and its grain.
pub fn Workshop.new(obverse: Design, reverse: Design, blank: Blank, number: u16 = 1) -> Workshop {
  claim result.dies[0].design == obverse and result.dies[1].design == reverse
  claim result.piece.blank == blank and result.piece.blows == 0 and not result.are_dies_changed

  dies: List<Die> = [Die(obverse), Die(reverse)]
  Workshop { piece: lay(blank, steel_of(dies), number), dies }
}

pub fn steel_of(dies: [Die]) -> List<Plate> { dies.map(die => die.steel) }

pub fn lay(blank: Blank, take steel: List<Plate>, number: u16) -> Piece {
  require steel.size == 2
  claim is_laid_on_its_steel(result)
  claim result.blank == blank and result.blows == 0 and result.coin.trimmed_metal == 0

  Piece { number, blank, coin: unstruck(blank, steel[0], steel[1], number), steel }
}

pub fn unstruck(blank: Blank, obverse: Plate, reverse: Plate, seed: u16) -> Coin {
  blank.place(cell_depths(obverse, :obverse), cell_depths(reverse, :reverse), seed)
}

// With a `seed`, it has the outline and the grain of the blank of that number, in place of its own.
pub fn Workshop.new_blank(edit self, blank: Blank, seed: u16? = none) {
  claim @piece.blank == blank and @piece.blows == 0 and @activity == :idle and not @are_dies_changed
  claim if seed is some(given) {
    @piece.coin == unstruck(blank, @dies[0].steel, @dies[1].steel, given) and @piece.heats == 0
  }

  number = @piece.number +% 1
  next = Piece { ..lay(blank, steel_of(@dies), seed else number), number }
  @begin(:idle)
  @tray.keep(replace(edit @piece, next))
  @are_dies_changed = false
  @coin_revision += 1
}

// No die has changed unless its revision has gone up.
pub spec fn Workshop.counts_changes_since(self, before: Workshop) -> Bool {
  (was, now) = (before.die_revisions, @die_revisions)
  now[0] >= was[0] and now[1] >= was[1] and if now == was { identical(@dies, before.dies) }
}

pub fn Workshop.recut(edit self, face: Face, design: Design) {
  claim identical(@piece, old @piece)

  if design != @dies[Int(face)].design { @change_die(face, (edit die) => die.recut(design)) }
}

pub fn Workshop.carve(edit self, face: Face, dabs: [Dab]) {
  if not dabs.is_empty() { @change_die(face, (edit die) => die.carve_each(dabs)) }
}

pub fn Workshop.replace_dabs(edit self, face: Face, dabs: List<Dab>) {
  if dabs != @dies[Int(face)].dabs { @change_die(face, (edit die) => die.replace_dabs(dabs)) }
}

// This is the only code that changes a die.
fn Workshop.change_die(edit self, face: Face, change: fn(edit Die)) {
  @die_revisions[Int(face)] += 1
  change(edit @dies[Int(face)])
  @are_dies_changed = not is_steel_of(@piece.steel, @dies)
}

pub fn Workshop.patterns(self) -> Patterns { [@dies[0].pattern(), @dies[1].pattern()] }

// A list with a NaN in it isn't equal to itself.
pub spec fn Workshop.is_cut_to(self, patterns: Patterns) -> Bool {
  every k, pattern in patterns {
    @dies[k].design == pattern.design
      and (@dies[k].dabs == pattern.dabs or identical(@dies[k].dabs, pattern.dabs))
  }
}

pub fn Workshop.restore(edit self, patterns: Patterns) {
  claim @is_cut_to(patterns)
  claim @counts_changes_since(old self)

  @recut(:obverse, patterns[0].design)
  @replace_dabs(:obverse, patterns[0].dabs)
  @recut(:reverse, patterns[1].design)
  @replace_dabs(:reverse, patterns[1].dabs)
}

// A cut may miss the steel or be undone, so this compares the steel itself.
pub fn is_steel_of(steel: [Plate], dies: [Die]) -> Bool {
  proved require dies.size == 2
  claim result == has_steel(dies, steel)

  steel.size == 2 and steel[0].is_same_as(dies[0].steel) and steel[1].is_same_as(dies[1].steel)
}

// A coin only fits the dies that began it, so dies that have changed need a new blank first.
pub fn Workshop.strike(edit self) {
  proved require not @are_dies_changed
  claim if old @activity == :idle { @activity == :windup and not @are_dies_changed }
  claim identical(@piece, old @piece)

  if @activity == :idle { @begin(:windup) }
}

pub fn Workshop.heat(edit self) {
  if @activity == :idle { @begin(:heat) }
}

// The same coin is on the bench, with as many blows and heats.
pub spec fn Workshop.is_only_trimmed_since(self, before: Workshop) -> Bool {
  @activity == :idle
    and identical(@piece, Piece { ..before.piece, coin: trimmed(before.piece.coin) })
}

// A trim takes no time, so the bench is still idle afterward.
pub fn Workshop.trim(edit self) {
  proved require @activity == :idle
  claim @is_only_trimmed_since(old self)

  @piece.coin.trim()
  @coin_revision += 1
  @begin(:idle)
}

fn Workshop.begin(edit self, activity: Activity) { (@activity, @tick) = (activity, 0) }

pub fn Workshop.step(edit self) {
  claim @ending() == old @ending()
  claim is_work_of(old @activity, old @piece.coin, @piece.coin)
  claim @piece.blank == old @piece.blank and @piece.blows >= old @piece.blows
  claim if old @activity == :idle { identical(@piece, old @piece) }
  claim if @activity != old @activity { @tick == 0 }
  claim @activity is :idle
    or @activity == old @activity
    or (old @activity, @activity) == (:windup, :blow)
  claim if old @activity == :heat and @activity == :idle { is_annealed(@piece.coin) }

  match @activity {
    :idle => @tick += 1
    :windup => @wind_up()
    :blow => @drive()
    :heat => @warm()
  }
}

fn Workshop.wind_up(edit self) {
  proved require @activity == :windup

  @tick += 1
  if @tick < windup_ticks { return }
  @piece.blows += 1
  @begin(:blow)
}

fn Workshop.drive(edit self) {
  proved require @activity == :blow
  claim @ending() == old @ending()

  @swing.drive(edit @piece.coin, @tick)
  @coin_revision += 1
  if @tick + 1 == blow_ticks { @begin(:idle) } else { @tick += 1 }
}

fn Workshop.warm(edit self) {
  proved require @activity == :heat
  claim @ending() == old @ending()

  if warming_ticks <= @tick <= last_hot_tick {
    @piece.coin.anneal(if @tick == last_hot_tick { 100 } else { 4 })
    proof heat_leaves_no_trace(old @piece.coin, @piece.coin)
    @coin_revision += 1
  }

  @tick += 1
  if @tick < heat_ticks { return }
  @piece.heats += 1
  @begin(:idle)
}

// This is true for the one tick in which the hammer meets the die.
pub fn Workshop.is_landing(self) -> Bool { @activity == :blow and @tick == 0 }

// How hot the coin is, from 0.0 to 1.0.
pub fn Workshop.glow(self) -> F32 {
  if @activity != :heat { return 0 }
  min(F32(min(@tick, heat_ticks - @tick)) / warming_ticks, 1)
}

// How far into a blow the coin is: 0.0 at each end, and 1.0 through its middle.
pub fn Workshop.flow(self) -> F32 {
  if @activity != :blow { return 0 }
  min(min(F32(@tick) / 4, F32(blow_ticks - @tick) / 16), 1)
}

// Skips to the end of the job.
pub fn Workshop.finish(edit self) {
  claim is_work_of(old @activity, old @piece.coin, @piece.coin)
  claim @piece.blank == old @piece.blank
  claim if old @activity == :heat { is_annealed(@piece.coin) }

  while @activity != :idle { @step() }
}
