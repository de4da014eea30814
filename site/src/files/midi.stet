// One lap as a standard MIDI file, with a track for each generation, at the written pitches.
import ../audio/synth { Part, Score }
import ../music/note { slow_note_ticks }
import ../music/scale { Scale }

// A slow note is one bar of four beats.
const pulses_in_beat = 21_600
const ticks_in_pulse = slow_note_ticks / (4 * pulses_in_beat)

const drum_channel = 9
const last_channel = 15
const note_on = 0x90
const note_off = 0x80
const velocity = 80
const set_tempo: [u8] = [0xFF, 0x51, 3]
const set_port: [u8] = [0xFF, 0x21, 1]
const end_of_track: [u8] = [0xFF, 0x2F, 0]

pub fn write(score: Score) -> List<u8> {
  var bytes = List<u8>()
  bytes.extend("MThd")
  bytes.put_be32(6)
  bytes.put_be16(1)  // In format 1, the tracks play together.
  bytes.put_be16(u16(1 + score.parts.size))
  bytes.put_be16(pulses_in_beat)
  put_track(edit bytes, tempo_events(score))
  for part in score.parts { put_track(edit bytes, note_events(part, score.scale)) }
  bytes
}

fn put_track(edit bytes: List<u8>, take events: List<u8>) {
  put_event(edit events, 0, end_of_track)
  bytes.extend("MTrk")
  bytes.put_be32(u32(events.size))
  bytes.append(events)
}

fn tempo_events(score: Score) -> List<u8> {
  var events = List<u8>(), microseconds = List<u8>()
  microseconds.put_be32(u32((score.slow_note_seconds / 4.0 * 1.0e6).round().to_int_clamped()))
  put_event(edit events, 0, concat([set_tempo, microseconds[1..]]))
  events
}

// Each MIDI port, or `device`, has sixteen channels.
data Channel { device: Int, number: u8 }

// On a shared channel, a quick note's end would cut short a slow one on the same key. So once the
// channels have run out, each generation gets a port of its own. It takes the last channel there,
// so that a player that ignores ports still leaves the slower generations alone.
fn channel_for(generation: Size) -> Channel {
  // It's one of MIDI's sixteen, and never the tenth, which plays drums.
  claim result.number < 16 and result.number != 9

  wanted = if generation < drum_channel { generation } else { generation + 1 }
  Channel { device: max(wanted - last_channel, 0), number: u8(min(wanted, last_channel)) }
}

pub proof fn no_channel_is_shared(generation: Size, other: Size) {
  require other != generation
  claim channel_for(generation) != channel_for(other)
  claim if generation < 14 { channel_for(generation).number != channel_for(other).number }
}

// A note that's beyond MIDI's range becomes a rest.
fn note_events(part: Part, scale: Scale) -> List<u8> {
  channel = channel_for(part.generation)
  var events = List<u8>(), now = 0
  if channel.device > 0 {
    put_event(edit events, 0, concat([set_port, [u8(channel.device)]]))
  }

  for note in part.notes {
    key = scale.key(note.pitch)
    if not (0 <= key <= 127) { continue }
    (start, end) = (note.start / ticks_in_pulse, note.end / ticks_in_pulse)
    put_event(edit events, start - now, [note_on + channel.number, u8(key), velocity])
    put_event(edit events, end - start, [note_off + channel.number, u8(key), 0])
    now = end
  }

  events
}

// The delay is written seven bits at a time, with the top bit set on all but the last byte.
fn put_event(edit events: List<u8>, delay: Int, event: [u8]) {
  for shift in [21, 14, 7] {
    if (delay >> shift) > 0 { events.push(u8.wrap(delay >> shift) | 0x80) }
  }

  events.push(u8.wrap(delay) & 0x7F)
  events.extend(event)
}
