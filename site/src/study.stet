// The load that's open.
import ./load { Load, read_load }
import ./samples { Sample }
import ./timeline
import ./waits

pub var current: Load = read_sample(:news)

pub live recording = @current.recording
pub live recorded = timeline.recorded(@current)
pub live earliest_discovery = waits.earliest_discovery(@recording)

fn read_sample(sample: Sample) -> Load {
  read_load(sample.text) catch _ { panic("the samples are tested") }
}
