// The rules for saying how much has arrived, of a shipment or of a transfer.
import error
import json { Json }
import server/db { Tx }
import server/row_ids { Id }
import ./access { Requests, User }
import ./catalog { Amount, Line }
import ./fields { Portion }
import ./filings
import ./items

pub data Delivery { quantity: Portion }
pub Delivery is Json

// Goods that were sent to a request. `delivered` is none until they're confirmed.
pub data Load { request_id: Int, item: Text, quantity: Amount, delivered: Amount? }

// A load has one delivery, so confirming it again adds nothing. What didn't arrive is lost, and is
// an open need again. Fails unless the user may make this the load's count.
pub fn Load.check_count(self, edit tx: Tx, user: User, count: Amount) {
  if count > @quantity {
    fail fields.invalid("quantity", "is more than the {@quantity} that were shipped")
  }

  if @delivered is some(earlier) and earlier != count and not user.is_agency() {
    fail error.conflict(
      "it was confirmed as {earlier}, which only the agency can correct",
      code: "already_confirmed",
    )
  }

  @check_not_sent_on(edit tx, count)
}

// Fails if its place would hold less than nothing, were only `count` to have arrived.
pub fn Load.check_not_sent_on(self, edit tx: Tx, count: Amount) {
  earlier = @delivered else return
  if count >= earlier { return }

  taken_back = Line { item: @item, quantity: earlier - count }
  known = items.load_catalog(edit tx)
  if not filings.can_give_up(edit tx, Id<Requests>(@request_id), taken_back, known) {
    fail error.conflict("the place has sent those goods on", code: "already_sent_on")
  }
}
