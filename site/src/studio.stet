// The page's state. The world is too large for a var, so a task owns it. The controls leave their
// inputs here, and on each frame the task takes those in turn and leaves a readout.
import browser
import gpu
import graphics
import worker
import widgets/toasts
import ./bench { opening_settings }
import ./blank { Tenths }
import ./cell { Face }
import ./keeper { Keeper }
import ./layout
import ./order { Job, Order }
import ./pace { Pace }
import ./plate { Plate }
import ./queue { max_waiting }
import ./readout { Readout }
import ./saving
import ./scene { Scene }
import ./search { Search }
import ./settings { Choice }
import ./sheet { Row, Sheet, seeds }
import ./sound
import ./tray { Ticket }
import ./trials { try_blank }
import ./world { World }

type Input =
  | order(Order)
  | choice(Choice)
  | apprentice(is_wanted: Bool)
  | find_blank
  | stop_trials
  | row(sheet_number: Int, row: Row)
  | strike_row(Tenths)
  | save_instead

pub var has_gpu: Bool? = none
pub var settings = opening_settings(saving.opening_dies())
pub var has_apprentice = not saving.has_dies
pub var readout = Readout {}
pub var are_dies_changed = false
pub var can_undo = false
pub var orders_waiting = 0
pub var words = ""
pub var tickets: List<Ticket> = []
pub var sheet: Sheet? = none
pub var sheet_number = 0
pub var is_sheet_current = false
pub var replay: List<Job> = []
var inputs: List<Input> = []

// The faces that show where the obverse and the reverse rest, which change as the coin turns over.
pub var showing: [Face; 2] = [:obverse, :reverse]

// A hidden tab has no frames, so the GPU may go and come back between one and the next.
var is_scene_lost = false

pub fn choose(choice: Choice) {
  @settings = @settings.after(choice)
  @inputs.push(:choice(choice))
}

pub fn toggle_apprentice() {
  sound.wake()
  @has_apprentice = not @has_apprentice
  @inputs.push(:apprentice(@has_apprentice))
}

pub fn order(order: Order) {
  if order == :strike { sound.wake() }
  @inputs.push(:order(order))
}

pub fn find_blank() { @inputs.push(:find_blank) }
pub fn stop_trials() { @inputs.push(:stop_trials) }
pub fn save_instead() { @inputs.push(:save_instead) }

pub fn strike_row(tenths: Tenths) {
  sound.wake()
  @inputs.push(:strike_row(tenths))
}

// Each blank is tried in a worker, so the bench isn't held up. This has its own copy of the sheet,
// so that it goes on in a hidden tab, which has no frames.
action run_trials(number: Int, first: Sheet, steel: List<Plate>) {
  restart if running

  var so_far = first
  while so_far.next_blank() is some(blank) {
    answers = await all_of(seeds, seed => await worker.run(() => try_blank(blank, steel, seed)))
    if answers.has(none) {
      toasts.show("The trials couldn't be run in this browser.")
      return stop_trials()
    }

    row = Row.of(blank.tenths, answers.filter_map(answer => answer))
    so_far.add(row)
    @inputs.push(:row(number, row))
  }
}

// A browser may take its GPU away, as after a long sleep, and then have none for a while.
task find_gpu {
  loop {
    @has_gpu = await gpu.start()
    if @has_gpu == true {
      await gpu.lost()
      (@has_gpu, @is_scene_lost) = (none, true)
    }

    await sleep(2s)
  }
}

pub fn play(canvas: HTMLCanvasElement) {
  // Cutting the first dies takes a moment, so the page is shown before that begins.
  first_frame = await Window.next_frame()
  await sleep(1ms)

  var (world, keeper) = saving.open_world(first_frame)
  var pace = Pace(first_frame), scene: Scene? = none
  loop {
    now = await Window.next_frame()
    pass_input(edit world, edit keeper)
    for _ in 0..pace.ticks_for_frame(now) { step_aloud(edit world) }
    saving.save_changes(edit keeper, world, now)
    start_or_stop_trials(world.search)
    publish(world)
    draw(edit scene, canvas, world)
  }
}

fn pass_input(edit world: World, edit keeper: Keeper) {
  given = replace(edit @inputs, [])
  for k, input in given {
    match input {
      :order(next) => pass_order(edit world, edit keeper, next)
      :apprentice(is_wanted) => world.call_apprentice(is_wanted)
      :find_blank => world.find_blank()
      :stop_trials => world.stop_trials()
      :row(number, row) => world.add_row(number, row)
      :strike_row(tenths) => world.strike_row(tenths)
      :save_instead => saving.save_instead(edit keeper, edit world)
      :choice(choice) => {
        // Recutting a die is slow, so a value is skipped if the next input replaces it.
        chosen = world.bench.settings.after(choice)
        is_replaced = given.get(k + 1) is some(:choice(next))
          and chosen.after(next) == world.bench.settings.after(next)
        if not is_replaced { pass_order(edit world, edit keeper, :set(chosen)) }
      }
    }
  }
}

fn pass_order(edit world: World, edit keeper: Keeper, next: Order) {
  if world.refuses(next) { return say_refused() }
  world.obey(next)
  saving.follow_order(edit keeper, world, next)
}

// One toast does for a run of refusals, since a stack of them would hide the bench.
action say_refused() {
  skip if running

  toasts.show("That order was refused, since {max_waiting} are already waiting.", duration: 4s)
  await sleep(4s)
}

fn step_aloud(edit world: World) {
  world.step()
  if world.bench.shop.is_landing() { sound.clang(world.bench.readout.hardness) }
}

// A sheet is new until `publish` has shown its number.
fn start_or_stop_trials(search: Search) {
  if not search.is_running() {
    run_trials.stop()
  } else if search.number != @sheet_number and search.sheet is some(fresh) {
    run_trials(search.number, fresh, search.steel)
  }
}

fn publish(world: World) {
  // A number, a Bool or a text that's set to what it was draws nothing again.
  @are_dies_changed = world.bench.shop.are_dies_changed
  @orders_waiting = world.queue.waiting.size
  (@sheet_number, @is_sheet_current) = (world.search.number, world.is_sheet_current())
  @has_apprentice = world.has_apprentice()
  @words = world.words()
  @can_undo = world.engraver.can_undo()

  // A new copy of a record or a list may count as a change, which would draw its views again on
  // every frame. So these are compared first.
  tickets_now = world.bench.shop.tray.tickets()
  showing_now = [
    world.viewpoint.turntable.showing(:obverse).0,
    world.viewpoint.turntable.showing(:reverse).0,
  ]
  if @settings != world.bench.settings { @settings = world.bench.settings }
  if @readout != world.bench.readout { @readout = world.bench.readout }
  if @tickets != tickets_now { @tickets = tickets_now }
  if @showing != showing_now { @showing = showing_now }
  if @replay != world.queue.replay { @replay = world.queue.replay }
  if @sheet != world.search.sheet { @sheet = world.search.sheet }
}

// The world lives on the CPU, so only its scene has to be made again after the GPU is lost.
fn draw(edit scene: Scene?, canvas: HTMLCanvasElement, world: World) {
  if replace(edit @is_scene_lost, false) { scene = none }
  if @has_gpu != true { return }
  if scene is none { scene = Scene(world.bench.shop) }
  graphics.resize_to_display(canvas)
  if edit scene is some(shown) and layout.measure() is some(slots) {
    shown.draw(canvas, slots, world)
  }
}
