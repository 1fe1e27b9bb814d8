// The state that all connections share.
//
// It's edited in place, since a draft would copy all of a popular question's followers for each new
// one. A panic during an edit would end the whole server, so this module and the ones that it edits
// have every guard proved, and don't call `panic`.
must only panic explicitly

import ./board { Row }
import ./desk { Desk, Place, Refusal }
import ./meaning { Wording }
import ./question { CookId }

pub shared port Hub = Broker { connect, disconnect, ask, top }

pub type Broker { desk: Desk = Desk.new() }

pub fn Broker.new() -> Broker { Broker {} }

pub fn Broker.connect(edit self) -> CookId { @desk.connect() }

pub fn Broker.disconnect(edit self, cook: CookId) { @desk.disconnect(cook) }

// Returns none if the cook isn't connected.
pub fn Broker.ask(edit self, cook: CookId, wording: Frozen<Wording>) -> Place? fails Refusal {
  if @desk.cooks.has(cook) { @desk.ask(cook, wording) } else { none }
}

pub fn Broker.top(self, limit: Size) -> List<Row> { board.top(@desk, limit) }
