// A trip's history, in words.
import locale
import ../../share/currency { Currency }
import ../../share/event { PhoneCall, Resizing }
import ../../share/hold { Terms }
import ../../src/history { ShownEntry, ShownEvent }
import ./words

const first_shown = 5

pub view HistoryList(entries: List<ShownEntry>, currency: Currency) {
  var shows_all = false

  <section>
    <h2>"History"</h2>
    <ol class="history">
      for i, entry in entries if @shows_all or i < first_shown {
        <li>
          <p>{describe(entry.event, currency)}</p>
          <small class="muted">"{entry.author} · {locale.date_time(entry.at)}"</small>
        </li>
      }
    </ol>
    if not @shows_all and entries.size > first_shown {
      <button class="link more" on.click={@shows_all = true}>"Show all {entries.size}"</button>
    }
  </section>
}

// What was written down most recently at a call, if anything has been.
pub fn last_note(entries: [ShownEntry]) -> Text? {
  for entry in entries {
    :called(_, note) = entry.event else continue
    if not note.is_blank() { return note }
  }

  none
}

fn describe(event: ShownEvent, currency: Currency) -> Text {
  match event {
    :started => "Started the trip"
    :details_changed => "Edited the trip's details"
    :hold_added(terms) =>
      "Added {terms.name}, {terms.quantity} × {words.money(terms.price, currency)}"
    :hold_changed(was, now) => "Changed {now.name}: {differences(was, now, currency).join(", ")}"
    :hold_removed(terms) => "Removed {terms.name}"
    :called(call, note) => with_note(describe_call(call), note)
    :accepted(total) => "Accepted at {words.money(total, currency)}"
    :declined(note) => with_note("Declined", note)
    :reopened => "Reopened the trip"
    :reassigned(from_name, to_name) => "Reassigned from {from_name} to {to_name}"
    :confirmed(terms, confirmation) =>
      "Confirmed {terms.name}, {words.confirmation(terms, confirmation, currency)}"
    :taken_back(terms, confirmation) => "Took back the confirmation of {terms.name}, {words.confirmation(terms, confirmation, currency)}"
    :released(terms) => "Released {terms.name}"
    :held_again(terms) =>
      "Recorded {terms.name} as held again through {locale.date(terms.held_until)}"
    :resized(resizing) => describe_resizing(resizing)
  }
}

fn describe_resizing(resizing: Resizing) -> Text {
  lead = if resizing.has_other_edits { "Edited the trip's details, and changed" } else { "Changed" }
  changed = ["the travelers"] + resizing.followed
  "{lead} {locale.list(changed.map(name => "{name} from {resizing.was} to {resizing.now}"))}"
}

fn describe_call(call: PhoneCall) -> Text {
  day = call.call_back else return call.outcome.label
  "{call.outcome.label}, call again on {locale.date(day, :month_and_day)}"
}

fn with_note(summary: Str, note: Str) -> Text {
  if note.is_blank() { summary } else { "{summary}: “{note.trim()}”" }
}

fn differences(was: Terms, now: Terms, currency: Currency) -> List<Text> {
  (before, after) = (parts(was, currency), parts(now, currency))
  var found = List<Text>()
  for i, (label, value) in after {
    if value != before[i].1 { found.push("{label} from {before[i].1} to {value}") }
  }

  found
}

fn parts(terms: Terms, currency: Currency) -> List<(Text, Text)> {
  [
    ("name", terms.name),
    ("kind", terms.kind.name),
    ("supplier", terms.supplier),
    ("reference", if terms.reference.is_empty() { "none" } else { terms.reference }),
    ("quantity", "{terms.quantity}"),
    ("held price", words.money(terms.price, currency)),
    ("last day", locale.date(terms.held_until)),
    ("fallback", terms.fallback.map(price => words.money(price, currency)) else "none"),
    ("need", if terms.is_essential { "essential" } else { "optional" }),
  ]
}
