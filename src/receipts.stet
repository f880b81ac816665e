// The store keeps a write's response for retries only if it's small. So a write whose retry mustn't
// be lost returns just the id of what it made, and its route makes the reply from that.
import json { Json }
import server/http { Created, Reply, Response }

data Receipt is Json { id: Text }

pub fn of(id: Str) -> Response { Created(Receipt { id }).respond() }

// Earlier builds kept the whole reply, which has the id too.
pub fn id_in(receipt: Response) -> Text {
  body = receipt.bytes() else panic("a receipt has its body")
  (json.decode<Receipt>(body) catch _ { panic("a receipt has an id") }).id
}
