// The page's state. The world is too large for a var, so a task owns it. The controls leave their
// settings and orders here, and on each frame the task takes those and leaves a readout.
import browser
import gpu
import graphics
import ./cell { Face }
import ./layout
import ./lessons { lessons }
import ./order { Order }
import ./readout { Readout }
import ./scene { Scene }
import ./settings { Settings }
import ./sound
import ./tray { Ticket }
import ./workshop { ticks_per_second }
import ./world { World }

const tick_ms = 1000.0 / ticks_per_second

pub var has_gpu: Bool? = none
pub var settings = lessons[0].settings
pub var has_apprentice = true
pub var readout = Readout {}
pub var are_dies_changed = false
pub var can_undo = false
pub var words = ""
pub var tickets: List<Ticket> = []
var orders: List<Order> = []

// The faces that show where the obverse and the reverse rest, which change as the coin turns over.
pub var showing: [Face; 2] = [:obverse, :reverse]

// A hidden tab has no frames, so the GPU may go and come back between one and the next.
var is_scene_lost = false

pub fn adjust(change: fn(edit Settings)) { change(edit @settings) }

pub fn toggle_apprentice() {
  sound.wake()
  @has_apprentice = not @has_apprentice
}

pub fn order(order: Order) {
  if order == :strike { sound.wake() }
  @orders.push(order)
}

// A browser may take its GPU away, as after a long sleep, and then have none for a while.
task find_gpu {
  loop {
    @has_gpu = await gpu.start()
    if @has_gpu == true {
      await gpu.lost()
      (@has_gpu, @is_scene_lost) = (none, true)
    }

    await sleep(2s)
  }
}

// The world lives on the CPU, so only its scene has to be made again after the GPU is lost.
pub fn play(canvas: HTMLCanvasElement) {
  // Cutting the first dies takes a moment, so the page is shown before that begins.
  var last_frame = await Window.next_frame(), unspent = tick_ms / 2.0
  await sleep(1ms)
  var world = World.under_way(), scene: Scene? = none
  loop {
    now = await Window.next_frame()

    // A slow machine plays in slow motion, since catching up would only make it slower.
    unspent = min(unspent + now - last_frame, 2.5 * tick_ms)
    last_frame = now
    pass_input(edit world)
    while unspent >= tick_ms {
      world.step()
      if world.shop.is_landing() { sound.clang(world.readout.hardness) }
      unspent -= tick_ms
    }

    publish(world)
    if replace(edit @is_scene_lost, false) { scene = none }
    if @has_gpu == true { draw(edit scene, canvas, world) }
  }
}

fn pass_input(edit world: World) {
  if @has_apprentice != world.has_apprentice() { world.call_apprentice(@has_apprentice) }
  if @settings != world.settings { world.obey(:set(@settings)) }
  for next in replace(edit @orders, []) { world.obey(next) }
}

fn publish(world: World) {
  if @settings != world.settings { @settings = world.settings }
  if @readout != world.readout { @readout = world.readout }
  showing_now = [world.turntable.showing(:obverse).0, world.turntable.showing(:reverse).0]
  if @showing != showing_now { @showing = showing_now }
  @are_dies_changed = world.shop.are_dies_changed
  @has_apprentice = world.has_apprentice()
  if @tickets != world.shop.tray.tickets() { @tickets = world.shop.tray.tickets() }
  @words = world.words()
  @can_undo = world.engraver.can_undo()
}

fn draw(edit scene: Scene?, canvas: HTMLCanvasElement, world: World) {
  if scene is none { scene = Scene(world.shop) }
  graphics.resize_to_display(canvas)
  if edit scene is some(shown) and layout.measure() is some(slots) {
    shown.draw(canvas, slots, world)
  }
}
