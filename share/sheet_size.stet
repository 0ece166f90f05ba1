// How large a field sheet may be. The page checks the bytes too, so as not to send a file in vain.
import calls

pub const max_rows = 5_000
pub const max_bytes = 2_000_000

pub fn check_bytes(size: Int) {
  if size > max_bytes {
    fail calls.invalid("That file has more than {max_bytes.with_commas()} bytes. Send it in parts.")
  }
}
