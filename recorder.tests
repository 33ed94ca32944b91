// Stands in for the studio's recorder in tests.

import ./slicer { Settings, Slicer, Start, Take }

pub data Saved { cut: Take, samples: List<F32> }

pub data Recorder {
  slicer: Slicer,
  settings: Settings,
  pushed: Size = 0,
  start: Start? = none,
  file: List<F32> = [],
  saved: List<Saved> = [],
  skipped: Size = 0,
}

pub fn Recorder.new(settings: Settings) -> Recorder {
  Recorder { slicer: Slicer(settings), settings }
}

// Pushes samples that count up from 1 across the whole session, and saves what comes of them.
pub fn Recorder.perform(edit self, frames: Size) {
  first = @pushed * @settings.channels + 1
  @feed(List.filled_by(frames * @settings.channels, i => F32(first + i)))
}

pub fn Recorder.feed(edit self, samples: [F32]) {
  for block in samples.chunks(@settings.max_backlog * @settings.channels) {
    @push(block)
    @drain()
  }
}

pub fn Recorder.push(edit self, samples: [F32]) {
  @slicer.push(samples)
  @pushed += samples.size / @settings.channels
}

pub fn Recorder.drain(edit self) {
  while @read_once(4 * @settings.channels - 1) {}
}

// Returns false if there was nothing to read. It panics if the outputs come in the wrong order.
pub fn Recorder.read_once(edit self, buffer_size: Size) -> Bool {
  var buffer = List.filled(buffer_size, F32(-1))
  match @slicer.read(edit buffer) {
    :nothing => return false
    :begin(start) => {
      if @start is not none { panic("two passes are open") }
      @start = start
    }
    :audio(frames) => {
      if @start is none or frames == 0 { panic("stray audio") }
      @file.extend(buffer[..frames * @settings.channels])
    }
    :keep(cut) => {
      if @start.take() != Start { position: cut.position, lead_in: cut.lead_in } {
        panic("the take isn't the one that began")
      }

      @saved.push(Saved { cut, samples: replace(edit @file, []) })
    }
    :skip => {
      if @start.take() is none { panic("no pass is open") }
      @file.clear()
      @skipped += 1
    }
  }

  true
}
