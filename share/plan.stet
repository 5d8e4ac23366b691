// What a group wants, before any supplier is asked. A form shows the message after each `where`.
import time

pub type Name = Text
  where not it.is_blank() and it.char_count() <= 100, "Enter a name of up to 100 characters."

pub type Count = Int where 1 <= it <= 9_999, "Enter a number from 1 to 9,999."

pub data Plan { group: Name, destination: Name, departs: time.Date, travelers: Count }
