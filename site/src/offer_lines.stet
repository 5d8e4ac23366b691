// An offer as a receipt: the trip, each piece and the total.
import locale
import ../../share/currency { Currency }
import ../../share/offer { Offer }
import ./words

pub view OfferLines(offer: Offer, currency: Currency) {
  <p class="muted">
    "{offer.destination}, {locale.date(offer.departs)}, for {offer.travelers.with_noun("traveler", "travelers")}"
  </p>
  <ul class="list receipt">
    for i, line in offer.lines key i {
      <li>
        <div>
          {line.name}
          <small>"{line.supplier} · {line.quantity} × {words.money(line.price, currency)}"</small>
        </div>
        <span class="number">{words.money(line.cost(), currency)}</span>
      </li>
    }
    <li class="total">
      <div>"Total"</div>
      <span class="number">{words.money(offer.total, currency)}</span>
    </li>
  </ul>
}
