// The launches that the player is planning, and the flight that comes of them.
import widgets/toasts
import ./album
import ./progress
import ./rules/census { Census, Speck }
import ./rules/flight { Flight, hours_in_flight, longest_wait }
import ./rules/launch { Launch, steps_per_hour }
import ./rules/order { Order }
import ./rules/portrait { Portrait }

pub type Phase = aiming | flying | finished

pub table Pace | label: Str | factor: F64 {
  slow         | "Slow"     | 0.25
  normal       | "Normal"   | 1.0
  fast         | "Fast"     | 3.0
}

pub var order = Order.first_ring
pub var phase = Phase.aiming
pub var pace = Pace.normal
pub var is_paused = false
pub var is_skipping = false

pub var first_launch = Launch { moon: :pearl, height: 60, speed: 80, spin: 0 }
pub var second_launch: Launch? = none

// Once a second moon has been added, these are the skies that a try at it can start from, by its
// delay. Each hour is worked out when it's first needed, and kept so that the slider stays quick.
var skies: List<Flight> = []
pub live is_second_moon = not @skies.is_empty()
pub live can_add_moon = @phase == :finished and not @is_second_moon and @order.allows_second_moon()

// The launch that's in the controls. A second one begins as a copy of the first.
pub live launch = if @is_second_moon { @second_launch else @first_launch } else { @first_launch }
pub live second_in_play = if @is_second_moon { some(@launch) } else { none }

// The latest flight. It changes at every frame, so views use the three vars below it instead.
pub var flight: Flight? = none
pub var specks: List<Speck> = []
pub var hour = 0
pub var hours_waited = 0
pub live census = Census.of(@specks)
pub live has_result = @phase == :finished and @order.has_result(@is_second_moon)
pub live is_filled = @has_result and @order.is_filled_by(@census)

pub var portrait: Portrait? = none

// How each order's latest flight came out, to show while the next is planned.
pub var last_tries = Map<Order, Census>()

// The part of a step that's due but not yet taken. Drawing it keeps slow motion smooth.
pub var step_due = 0.0

// What's flown and judged is the launches that the page shows, and only a whole week is judged.
tested claim if @phase != :aiming {
  @flight is some(flown) and flown.launch == @first_launch and flown.second == @second_in_play
}

tested claim if @phase == :finished { @flight is some(flown) and flown.is_over() }

// A second moon only goes where it's allowed, and is aimed at the sky that the first one left, as
// it will be when the delay is over.
tested claim every delay, sky in @skies {
  @order.allows_second_moon()
    and sky.is_over()
    and sky.launch == @first_launch
    and sky.second is none
    and sky.hours_run_on == delay
}

tested claim if @is_second_moon and @phase == :aiming {
  @skies.get(@launch.delay) is some(sky) and @flight?.rocks == sky.rocks
}

tested claim @first_launch.delay == 0

// Changing to another order calls off any flight, so none is judged by an order it wasn't sent for.
pub fn choose(chosen: Order) {
  if chosen == @order { return }
  @order = chosen
  start_over()
}

pub fn aim(chosen: Launch) {
  if @phase != :aiming { return }
  is_another_hour = chosen.delay != @launch.delay
  if @is_second_moon { @second_launch = chosen } else { @first_launch = chosen }
  if is_another_hour { show_delayed_sky() }
}

pub fn set_up(chosen: Order, first: Launch, second: Launch?) {
  @order = chosen
  @first_launch = first
  @second_launch = second
  start_over()
}

// A hint's second launch only suits the sky that its first one leaves.
pub live hint_starts_over =
  @is_second_moon and @order.needs_second_moon() and @first_launch != @order.example()

pub fn take_hint() {
  if not @order.needs_second_moon() {
    aim(Launch { ..@order.example(), delay: @launch.delay })
  } else if @is_second_moon and not @hint_starts_over {
    @second_launch = @order.second_example()
    show_delayed_sky()
  } else {
    set_up(@order, @order.example(), @order.second_example())
  }
}

pub fn send_moon() {
  if @phase != :aiming { return }
  fresh = if @is_second_moon {
    @skies[@launch.delay].with_second(@launch)
  } else {
    some(Flight(@launch))
  }

  show(fresh else {
    toasts.show(
      "Rocks were still in the way after {longest_wait} hours, so the second moon wasn't sent.",
      kind: :warning,
    )

    return
  })

  @step_due = 0.0
  @is_paused = false
  @is_skipping = false
  @phase = :flying
}

fn show(shown: Flight) {
  @specks = shown.specks()
  @hour = shown.hour()
  @hours_waited = shown.hours_waited()
  @flight = shown
}

fn show_delayed_sky() {
  while @skies.size <= @launch.delay { @skies.push(@skies[@skies.size - 1].delayed(@skies.size)) }

  show(@skies[@launch.delay])
}

pub fn add_second_moon() {
  if not @can_add_moon { return }
  @skies = [@flight else panic("a week has finished without a flight")]
  @second_launch = @launch
  aim_again()
}

// Goes back to the latest moon's launch.
pub fn aim_again() {
  if @is_second_moon { show_delayed_sky() }
  @phase = :aiming
}

pub fn start_over() {
  @skies = []
  @phase = :aiming
}

pub fn toggle_pause() { @is_paused = not @is_paused }
pub fn set_pace(chosen: Pace) { @pace = chosen }

pub fn skip_to_end() {
  @is_paused = false
  @is_skipping = true
}

// The pace only decides how many steps a frame takes, so it can't change how a flight turns out.
task fly {
  run while @phase == :flying and not @is_paused

  var last_frame = await Window.next_frame()
  while @phase == :flying {
    now = await Window.next_frame()

    // A hidden tab gets no frames, so a long gap counts as a short one.
    seconds = min(now - last_frame, 100.0) / 1000.0
    last_frame = now
    @step_due += seconds * hours_per_second() * F64(steps_per_hour)
    take_due_steps()
  }
}

// The first pass goes by slowly, and the days of settling that follow go faster.
fn hours_per_second() -> F64 {
  if @is_skipping { return 70.0 }
  (F64(@hour) / 9.0).clamp(2.2, 6.5) * @pace.factor
}

fn take_due_steps() {
  if edit @flight is some(flight) {
    while @step_due >= 1.0 {
      flight.step()
      @step_due -= 1.0
    }

    if flight.hour() != @hour {
      @hour = flight.hour()
      @specks = flight.specks()
    }
  }

  if @hour == hours_in_flight { finish() }
}

fn finish() {
  @phase = :finished
  @portrait = none
  if not @has_result { return }
  taken = Portrait {
    order: @order,
    launch: @first_launch,
    second: @second_in_play,
    specks: @specks,
    taken: Clock.now(),
  }

  @portrait = taken
  album.keep(taken)
  @last_tries[@order] = @census
  if taken.order.is_filled_by(taken.census()) { progress.mark_filled(taken) }
}
