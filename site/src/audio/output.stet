// The loudspeakers. They're behind a port because they keep real time, and a test's clock doesn't.
import browser
import sound
import ./synth { Orders, Synth }

pub port Output {
  // A browser allows sound only from a click or a key press, so call this from the handler of one.
  unlock()

  // Answers with the position that the synthesizer has reached, and how far the ear is behind it.
  send(orders: Orders) within forever
    -> reached(position: F64, delay_seconds: F64) | asleep | broken
}

var audio: AudioContext? = none
var has_failed = false
var pending: Orders? = none
var reached = 0.0

pub data BrowserOutput {}

pub BrowserOutput is Output {
  fn unlock(self) { open() }

  fn send(self, orders: Orders) -> Output.send { await deliver(orders) }
}

action open() {
  overlap if running

  if not window.supports("AudioContext") {
    @has_failed = true
  } else if @audio is some(context) {
    if context.state != :running {
      await context.resume() catch _ { @has_failed = true }
    }
  } else {
    @audio = AudioContext()
  }
}

fn deliver(orders: Orders) -> Output.send {
  @pending = orders
  await until @pending is none or @has_failed
  if @has_failed { return :broken }
  context = @audio else return :asleep
  if context.state == :running { :reached(@reached, context.output_latency) } else { :asleep }
}

// The synthesizer runs on the audio thread, where a busy page can't make it skip. It can only be
// held by a task, so orders come here through `pending`.
task serve {
  run while @audio is not none

  context = @audio else return
  rate = context.sample_rate
  var (node, kept) = await sound.keep(context, () => Synth(rate), Synth.fill, channels: 2) else {
    @has_failed = true
    return
  }

  node.connect(context.destination)
  loop {
    await until @pending is not none
    orders = @pending else continue
    @reached = await kept.run((edit it) => it.obey(orders))
    @pending = none
  }
}
