// Recording a release, and taking back a confirmation.
import calls
import widgets/dialog
import ../../share/booking { Piece }
import ../../src/suppliers

pub view ReleaseButton(trip_id: Text, piece: Piece, label: Str) {
  live decision = calls.deciding_on(piece)
  live terms = piece.hold.terms

  <button
    class="small"
    aria-label={label}
    on.click={
      detail = "Do this once you've told {@terms.supplier}. The hold then counts as expired, even if the trip is reopened."
      if await dialog.confirm(
        "Release {@terms.name}?",
        detail: detail,
        accept: "Save as released",
      ) {
        await Server.suppliers.release(trip_id, @decision.seen)
      }
    }
  >
    "Release"
  </button>
}

pub view TakeBackButton(trip_id: Text, piece: Piece, label: Str) {
  live decision = calls.deciding_on(piece)
  live name = piece.hold.terms.name

  <button
    class="small"
    aria-label={label}
    on.click={
      detail = "Do this if it's been cancelled, or was a mistake. The piece is then a hold again, on its old terms."
      if await dialog.confirm(
        "Take back the confirmation of {@name}?",
        detail: detail,
        accept: "Take it back",
        is_destructive: true,
      ) {
        await Server.suppliers.take_back(trip_id, @decision.seen)
      }
    }
  >
    "Take back"
  </button>
}
