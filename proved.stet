// Rules about saving and restoring that compare several calls. Importers don't need this file.

import ./envelope
import ./wavelet { Synopsis }

// A save that's cut short, or has bytes after its end, is refused.
pub fn refuses_another_length(synopsis: Synopsis, bytes: [u8]) -> Bool {
  claim result

  saved = synopsis.save()
  if bytes.size == saved.size or not (saved.starts_with(bytes) or bytes.starts_with(saved)) {
    return true
  }

  proof envelope.length_is_fixed(saved, bytes)
  is_refused(bytes)
}

// A save with any one byte changed is refused.
pub fn refuses_a_changed_byte(synopsis: Synopsis, at: Int, byte: u8) -> Bool {
  claim result

  var bytes = synopsis.save()
  if not (0 <= at < bytes.size) or bytes[at] == byte { return true }
  proof envelope.change_shows(bytes, at, byte)
  bytes[at] = byte
  is_refused(bytes)
}

fn is_refused(bytes: [u8]) -> Bool {
  _ = Synopsis.restore(bytes) catch _ { return true }
  false
}
