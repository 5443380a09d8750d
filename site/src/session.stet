// The page's state. The world lives here and not with the GPU's things, so it outlasts a lost GPU.
import shading { Vec2, vec2 }
import ./changes { Change }
import ./crosshair
import ./deed { Deed }
import ./hand { Hand }
import ./notices { Arrival, Board }
import ./rules/announcement { Tick, ticks_per_second }
import ./stage { Stage }
import ./timeline { Timeline }
import ./tools { Tool }
import ./tour { Tour }
import ./world { World }

pub table Speed | label: Str | rate: F64 {
  slow          | "½×"       | 0.5
  normal        | "1×"       | 1.0
  fast          | "3×"       | 3.0
}

pub var timeline = Timeline(World(), Tour())

// The world at the moment that's shown. Only the present's logbook counts.
pub live world = @timeline.shown()
pub live logbook = @timeline.present().logbook

pub var hand = Hand()
pub var stage = Stage(vec2(960, 600))
pub var speed = Speed.normal
pub var is_paused = false

pub var board = Board()
pub live changes: List<Change> = @board.changes(@timeline)

// The crosshair is only shown while it's what moves the hand.
pub var crosshair_at = crosshair.start
pub var is_aiming = false

// What has the hand pressed down.
type Device = pointer(Int) | keyboard
var pressed_by: Device? = none

// The part of a tick that has passed and hasn't been played yet.
var unspent_ticks = 0.25

pub fn resize(window: Vec2) {
  fitted = Stage(window)
  if fitted != @stage { @stage = fitted }
}

pub fn start_over() { begin_chart(none) }

fn begin_chart(take guide: Tour?) {
  @timeline = Timeline(@timeline.present().started_over(), guide)
  @board.note(:new_chart)
}

fn act(deeds: [Deed]) {
  for deed in deeds { @timeline.act(deed) }
}

// ## The tour

// The lessons count on the chart as it was, so the tour begins on a new one.
pub fn start_tour() {
  begin_chart(Tour())
  @is_paused = false
}

pub fn end_tour() { @timeline.end_tour() }

pub fn skip_lesson() {
  if @timeline.agenda.tour is none { return }
  leave_moment()
  @timeline.skip_lesson()
}

// ## Time

pub fn pause() { @is_paused = true }
pub fn toggle_pause() { @is_paused = not @is_paused }
pub fn set_speed(chosen: Speed) { (@speed, @is_paused) = (chosen, false) }

// A hidden tab gets no frames, so a long gap only counts for a little.
pub fn pass_time(seconds: F64) {
  @unspent_ticks += min(seconds, 0.1) * F64(ticks_per_second) * @speed.rate
  while @unspent_ticks >= 1.0 {
    if @is_paused { @timeline.ease() } else { tick() }
    @unspent_ticks -= 1.0
  }
}

fn tick() {
  @board.note(:tick)
  act(@hand.keep_pouring(@timeline.shown()))
  @timeline.tick()
}

// ## Going back

// A stroke that went on at another moment would change the past by accident.
fn leave_moment(arrival: Arrival = :plain) {
  @hand.drop_stroke()
  @board.note(:jump(arrival))
}

pub fn drag_to(tick: Tick) {
  pause()
  leave_moment()
  @timeline.drag_to(tick)
}

pub fn look_by(ticks: Int) {
  pause()
  leave_moment()
  @timeline.look_at(@world.network.now + ticks)
}

pub fn step_back() {
  pause()
  leave_moment(arrival: :step)
  @timeline.step_back()
}

pub fn step_forward() {
  pause()
  leave_moment(arrival: :step)
  @timeline.step_forward()
}

pub fn try_again(entry: Int) {
  pause()
  run_up = @timeline.try_again(entry)
  leave_moment(arrival: if run_up == :full { :plain } else { :rushed_retry })
}

pub fn return_to_present() {
  leave_moment()
  @timeline.return_to_present()
}

// ## The pointer

fn on_chart(event: PointerEvent) -> Vec2 { @stage.to_chart(vec2(F32(event.x), F32(event.y))) }

pub fn choose(tool: Tool) {
  @hand.tool = tool
  @board.note(:new_tool)
}

pub fn press(event: PointerEvent) {
  if event.button != 0 or is_stray(event) { return }
  @is_aiming = false
  put_down(
    :pointer(event.id),
    on_chart(event),
    touched_at: if event.touch { event.time_stamp } else { none },
  )
}

// A finger is timed by the browser's clock, which goes on at one speed, even in a pause.
pub fn linger(now: F64) { @hand.linger(now, @stage.scale) }

pub fn move(event: PointerEvent) {
  if is_stray(event) { return }
  @is_aiming = false
  act(@hand.move(@world, on_chart(event), @stage.scale))
}

pub fn lift(event: PointerEvent) {
  if is_stray(event) { return }
  linger(event.time_stamp)
  let_go()
}

pub fn leave(event: PointerEvent) {
  if not is_stray(event) and not @is_aiming { withdraw() }
}

// A second finger is ignored, or the jump from one to the other would count as a slash. So is the
// mouse during a stroke of the keyboard's.
fn is_stray(event: PointerEvent) -> Bool {
  @pressed_by is some(device) and device != :pointer(event.id)
}

// The viewer takes over from the tour by touching the chart. In the past, it takes a change.
fn put_down(device: Device, at: Vec2, touched_at: F64? = none) {
  if not @timeline.recording.is_looking_back() { end_tour() }
  @pressed_by = device
  @board.note(:touch)
  act(@hand.put_down(at, touched_at))
}

fn let_go() {
  if @pressed_by is none { return }
  @pressed_by = none
  release = @hand.lift(@world) else return
  match release {
    :deed(asked) => act([asked])
    :refusal(reason) => @board.note(:refusal(reason))
  }
}

fn withdraw() {
  (@pressed_by, @is_aiming) = (none, false)
  @hand.leave()
}

// ## The keyboard, while the chart has the focus

pub fn key_down(event: KeyEvent) {
  if event.ctrl or event.alt or event.meta or @pressed_by is some(:pointer(_)) { return }
  if crosshair.moved(@crosshair_at, event.key, event.shift, @stage) is some(to) {
    aim(to)
  } else if crosshair.is_button(event.key) and not event.repeat and @pressed_by is none {
    aim(@crosshair_at)
    put_down(:keyboard, @crosshair_at)
  }
}

// A click focuses the chart too, so the crosshair appears when Tab is let go here.
pub fn key_up(event: KeyEvent) {
  if event.key == "Tab" and @pressed_by is none { aim(@crosshair_at) }
  if crosshair.is_button(event.key) and @pressed_by == some(:keyboard) { let_go() }
}

// A key that's let go anywhere else is never reported.
pub fn lose_focus() {
  if @is_aiming { withdraw() }
}

fn aim(at: Vec2) {
  (@crosshair_at, @is_aiming) = (at, true)
  act(@hand.move(@world, at, @stage.scale))
}
