// Everything that the daemon remembers. It changes only by events, so replaying the journal's
// events rebuilds it.
import ./revisions { Input, Revisions }

pub type Event = announced(Input)

pub type Ledger { pub readonly revisions: Revisions = Revisions.new() }

pub fn Ledger.new() -> Ledger { Ledger {} }

pub fn Ledger.allows(self, event: Event) -> Bool {
  match event {
    :announced(input) => @revisions.is_new(input)
  }
}

pub fn Ledger.apply(edit self, take event: Event) {
  require @allows(event)

  match take event {
    :announced(input) => @revisions.record(input)
  }
}
