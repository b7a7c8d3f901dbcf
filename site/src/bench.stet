// The workshop with what the page shows of it: the fields that set it up, and the figures and the
// advice for its coin. Whoever works here, these four stay in step.
import ./advice { Advice, Leeway, advise }
import ./blank { Blank, Tenths, is_weight }
import ./carving { Dab }
import ./cell { Face }
import ./coin { is_tallied }
import ./die { Patterns }
import ./grid { Spot }
import ./lessons { lessons }
import ./order { Job }
import ./readout { Readout, is_readout_of }
import ./rings
import ./settings { Settings }
import ./workshop { Workshop, ticks_per_second }

// Reading the figures takes several looks at every cell, so while the hammer or the fire is at work
// it's only done ten times a second.
const ticks_per_reading = ticks_per_second / 10

pub type Bench {
  pub readonly shop: Workshop,
  pub readonly settings: Settings,
  pub readonly readout: Readout,
  pub readonly advice: Advice,
}
  // The fields on the page describe the dies and the blank on the bench.
  claim @shop.dies[0].design == @settings.designs[0]
    and @shop.dies[1].design == @settings.designs[1]
  claim @shop.piece.blank == @settings.blank
  // The figures are the coin's own between jobs, and on every sixth tick of one.
  claim if @shop.activity == :idle or @shop.tick % 6 == 0 { is_readout_of(@readout, @shop.piece) }
  claim if @shop.activity == :idle { @advice == advise(@readout, @settings.swing) }
  // Even while they lag, neither they nor the advice are left over from another coin.
  claim is_weight(@readout.weights.blank, @shop.piece.coin.blank_metal, @settings.blank.alloy, 1)
  claim @readout.weights.coin + @readout.weights.rim + @readout.weights.trimmed
    == @readout.weights.blank
  claim if @shop.piece.blows == 0 { @advice == :fresh }

pub fn Bench.new(settings: Settings = Settings {}, first_blank: u16 = 1) -> Bench {
  shop = Workshop(settings.designs[0], settings.designs[1], settings.blank, first_blank)
  Bench { readout: Readout.of(shop.piece), advice: :fresh, shop, settings }
}

// Three blows into the first lesson's coin.
pub fn Bench.under_way() -> Bench {
  settings = lessons[0].settings
  var shop = Workshop(settings.designs[0], settings.designs[1], settings.blank)
  for _ in 0..3 {
    shop.strike()
    shop.finish()
  }

  readout = Readout.of(shop.piece)
  Bench { advice: advise(readout, settings.swing), shop, settings, readout }
}

// These dies, over a new blank.
pub fn Bench.resumed(patterns: Patterns) -> Bench {
  settings = opening_settings(patterns)
  var shop = Workshop(settings.designs[0], settings.designs[1], settings.blank)
  shop.restore(patterns)
  if shop.are_dies_changed { shop.new_blank(settings.blank) }
  Bench { readout: Readout.of(shop.piece), advice: :fresh, shop, settings }
}

pub fn opening_settings(patterns: Patterns) -> Settings {
  Settings { ..lessons[0].settings, designs: [patterns[0].design, patterns[1].design] }
}

pub fn Bench.is_idle(self) -> Bool { @shop.activity == :idle }

// The advice, or a hint while the dies are being carved.
pub fn Bench.words(self) -> Text {
  spec is_advice = not @settings.is_engraving
  spec can_be_thicker = @settings.blank.tenths < 32
  spec can_be_shallower = any die in @shop.dies { die.design.relief > 30 or die.dabs.size > 0 }

  // The advice never suggests a change that the page doesn't allow, even during a blow.
  claim if is_advice and result.contains("thicker") { can_be_thicker }
  claim if is_advice and result.contains("shallower") { can_be_shallower }
  claim if is_advice and result.contains("harder") { @settings.swing != :heavy }

  claim if is_advice and @shop.activity == :idle and not @shop.are_dies_changed {
    result == advise(@readout, @settings.swing).words(@leeway())
  }

  // A coin that can go no further is sent for every change that might help.
  claim if is_advice
      and @shop.activity == :idle
      and not @shop.are_dies_changed
      and @advice is :thin | :packed {
    result.contains("thicker") == can_be_thicker
      and result.contains("shallower") == can_be_shallower
  }

  if @settings.is_engraving { return @settings.tool.hint }
  if @shop.activity == :heat {
    return "At red heat the strained grains form afresh, and the metal is soft again."
  }

  if @shop.are_dies_changed and @shop.piece.blows > 0 {
    return "The dies have changed, so the next blow will fall on a new blank."
  }

  @advice.words(@leeway())
}

fn Bench.leeway(self) -> Leeway { Leeway.of(@settings.swing, @settings.blank, @shop.dies) }

// The center of each ring that's drawn on a face.
pub fn Bench.rings(self, face: Face) -> List<Spot> {
  spec is_wanted = @settings.lens == :gaps and @readout.filled[Int(face)] == 99

  claim if is_wanted { rings.is_ringed(@shop.piece.coin, face, result) } else { result.is_empty() }

  if not rings.are_shown(@settings.lens, @readout.filled[Int(face)]) { return [] }
  rings.centers(@shop.piece.coin, face)
}

// Its dies may have been changed or a new blank taken, and their numbers tell of either. But no job
// has begun or moved on.
pub spec fn Bench.is_only_set_up_since(self, before: Bench) -> Bool {
  (was, now) = (before.shop, @shop)
  now.counts_changes_since(was)
    and (if (now.die_revisions, now.piece.number) == (was.die_revisions, was.piece.number) {
      identical(now, was)
    })
    and (if not @is_idle() { not before.is_idle() and @advice == before.advice })
    and if was.piece.coin.trimmed_metal == 0 { now.piece.coin.trimmed_metal == 0 }
}

// Recuts a die whose design has changed, and takes a new blank if another has been chosen.
pub fn Bench.adjust(edit self, settings: Settings) {
  claim @settings == settings
  claim (@shop.piece.number != old @shop.piece.number) == (settings.blank != old @settings.blank)
  claim @is_only_set_up_since(old self)

  @shop.recut(:obverse, settings.designs[0])
  @shop.recut(:reverse, settings.designs[1])
  @settings = Settings { ..settings, blank: @settings.blank }
  if @shop.activity == :idle { @advice = advise(@readout, @settings.swing) }
  if settings.blank != @settings.blank { @lay_blank(settings.blank) }
}

pub fn Bench.stop_engraving(edit self) { @settings.is_engraving = false }

pub fn Bench.carve(edit self, face: Face, dabs: [Dab]) {
  claim @is_only_set_up_since(old self)

  @shop.carve(face, dabs)
}

pub fn Bench.clear_cuts(edit self) {
  claim @is_only_set_up_since(old self)

  for face in Face.all { @shop.replace_dabs(face, []) }
}

pub fn Bench.restore(edit self, patterns: Patterns) {
  claim @is_only_set_up_since(old self)

  @shop.restore(patterns)
  @settings.designs = [@shop.dies[0].design, @shop.dies[1].design]
}

// Takes another blank like the last.
pub fn Bench.new_blank(edit self) { @lay_blank(copy @settings.blank) }

// Takes the blank of this number, ready to be struck as a trial struck it.
pub fn Bench.lay_tried_blank(edit self, tenths: Tenths, seed: u16) {
  @lay_blank(Blank { ..@settings.blank, tenths }, seed)
  (@settings.swing, @settings.is_engraving) = (:heavy, false)
}

fn Bench.lay_blank(edit self, blank: Blank, seed: u16? = none) {
  claim @shop.piece.number == old @shop.piece.number +% 1

  @shop.new_blank(blank, seed)
  @settings.blank = blank
  @readout = Readout.of(@shop.piece)
  @advice = :fresh
}

// A trim is done at once. An unstruck blank has no rim, and follows the dies if they've changed.
pub spec fn Bench.has_begun(self, job: Job, before: Bench) -> Bool {
  match job {
    :strike(swing) => @shop.activity == :windup and @shop.swing == swing
    :heat => @shop.activity == :heat
    :trim if before.shop.are_dies_changed and before.shop.piece.blows == 0 => @is_idle()
    :trim => @shop.is_only_trimmed_since(before.shop)
  }
}

// Call this whenever the bench is free, with the next job if there is one.
pub fn Bench.begin(edit self, job: Job?) {
  proved require @is_idle()
  claim identical(@shop.dies, old @shop.dies) and @shop.die_revisions == old @shop.die_revisions
  claim @settings == old @settings
  claim if job != :trim and old @shop.piece.coin.trimmed_metal == 0 {
    @shop.piece.coin.trimmed_metal == 0
  }

  claim if job is some(given) {
    @has_begun(given, old self) and @shop.tick == 0
  } else {
    @is_idle()
  }

  claim if not old @shop.are_dies_changed and job is some(given) {
    not @shop.are_dies_changed and @shop.ending() == (old @shop).ending().after(given)
  }

  @shop.swing = if job is some(:strike(swing)) { swing } else { @settings.swing }

  // A coin only fits the dies that began it. So changed dies get a new blank before a blow, or at
  // once if the old one hasn't been struck.
  if @shop.are_dies_changed and (job is some(:strike(_)) or @shop.piece.blows == 0) { @new_blank() }
  match job {
    some(:strike(_)) => @shop.strike()
    some(:heat) => @shop.heat()
    some(:trim) => @trim()
    none => {}
  }
}

fn Bench.trim(edit self) {
  proved require @shop.activity == :idle
  spec was = old @readout

  claim @readout.weights.coin == was.weights.coin and @readout.field == was.field
  claim @readout.filled == was.filled

  @shop.trim()
  @readout = Readout.of(@shop.piece)
  @advice = advise(@readout, @settings.swing)

  // The old figure and the new are each the tally of their coin, and the tallies are the same.
  prove every face: Face { @readout.filled[Int(face)] == was.filled[Int(face)] } by {
    is_tallied(was.filled[Int(face)], old @shop.piece.coin, face)
    is_tallied(@readout.filled[Int(face)], @shop.piece.coin, face)
  }
}

pub fn Bench.step(edit self) {
  claim @shop.ending() == (old @shop).ending()
  claim if old @is_idle() { @is_idle() and identical(@shop.piece, old @shop.piece) }
  claim if old @shop.activity is :windup | :heat and old @shop.tick == 0 {
    @shop.activity == old @shop.activity
  }

  claim @shop.piece.coin.trimmed_metal == old @shop.piece.coin.trimmed_metal
  claim if not @is_idle() { @advice == old @advice }

  was_busy = not @is_idle()
  @shop.step()
  if was_busy and @shop.tick % ticks_per_reading == 0 { @readout = Readout.of(@shop.piece) }

  // Advice waits for the end of a blow, so that it doesn't flicker.
  if @shop.activity == :idle { @advice = advise(@readout, @settings.swing) }
}
