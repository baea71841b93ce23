// Listens to a whole recording, a piece at a time, for what would keep its part from being heard.
import ./wav { Format }

pub type Meter { format: Format, agreement: F64 = 0.0 }

pub fn Meter.new(format: Format) -> Meter { Meter { format } }

// Takes the bytes of the recording's next samples.
pub fn Meter.add(edit self, bytes: [u8]) {
  if @format.channels == 2 { @agreement += @format.agreement(bytes) }
}

// Whether there are two channels, whose average has less than a tenth of their mean energy.
pub fn Meter.channels_cancel(self) -> Bool { @agreement < 0.0 }
