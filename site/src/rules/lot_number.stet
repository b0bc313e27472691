// Which lots are the tray's, and how to read the number that a player has typed.
import unicode

// The seasons' lots follow. Season N's stones are this lot plus N.
pub const last_tray_lot = 1_000_000

pub type LotNumber = Int where it >= 1
pub type Typed = blank | lot(LotNumber) | unreadable

// A number that's too long for an Int is read as 2^56, which is far past the tray's last lot too.
pub fn read_lot(text: Str) -> Typed {
  trimmed = unicode.trim(text)
  if trimmed.is_empty() { return :blank }
  number = trimmed.replace(",", "").bytes.parse_size_clamped() else return :unreadable
  if number >= 1 and has_commas_between_thousands(trimmed) { :lot(number) } else { :unreadable }
}

// It may have none. Leading zeros don't count toward the three digits before the first.
fn has_commas_between_thousands(text: Str) -> Bool {
  (first, some(rest)) = text.cut(',') else return true
  first.bytes.parse_digits(10) is some(0..=999)
    and rest.split(',').list().all(group => group.size == 3)
}
