// The person who answers for a group.
import ./plan { Name }

pub type Phone = Text where it.char_count() <= 40, "Keep the number to 40 characters."
pub type Email = Text where it.char_count() <= 254, "Keep the address to 254 characters."

pub data Customer { name: Name, phone: Phone = "", email: Email = "" }
