// The devices that were lost or retired, and no longer have a session.
import server/store
import ./packets { TopicNumber }
import ./sessions { Departure, Reason }

pub const max_remembered = 20_000

pub data FormerDevice {
  departure: Departure,
  last_number: TopicNumber,  // Its next session's numbers carry on from this one.
  position: Int,             // A device that was remembered later has a higher one.
}

data FormerIndexes { position: store.Index<Int> }

FormerIndexes is store.Indexes<Text, FormerDevice> {
  fn add_keys(edit self, _client_id: Text, device: FormerDevice) { @position.add(device.position) }
}

pub type FormerDevices {
  rows: store.Table<Text, FormerDevice, store.InMemory, FormerIndexes> = store.Table(),
  added: Int = 0,
}

pub FormerDevices is store.Tables

pub fn FormerDevices.new() -> FormerDevices { FormerDevices {} }

pub spec fn FormerDevices.reason_of(self, client_id: Str) -> Reason? {
  @rows.row(client_id)?.departure.reason
}

pub spec fn FormerDevices.is_full(self) -> Bool { @rows.size() >= 20_000 }

// Each device is remembered as it was, except that this one may have been forgotten.
pub spec fn FormerDevices.forgets_only(self, before: FormerDevices, forgotten: [u8]) -> Bool {
  every name: Text {
    @reason_of(name) == before.reason_of(name)
      or (name.bytes == forgotten and @reason_of(name) is none)
  }
}

// Each other device is remembered as it was, unless there was no more room for it.
pub spec fn FormerDevices.adds_only(self, before: FormerDevices, added: Str) -> Bool {
  every name: Text {
    name == added
      or @reason_of(name) == before.reason_of(name)
      or (@reason_of(name) is none and before.is_full())
  }
}

pub fn FormerDevices.find(self, client_id: Str) -> FormerDevice? { @rows.get(client_id) }

pub fn FormerDevices.all(self) -> List<(Text, FormerDevice)> { @rows.all().to_list() }

// Makes this the latest device, and forgets the earliest if there's no room for it.
pub fn FormerDevices.remember(
  edit self,
  client_id: Str,
  departure: Departure,
  last_number: TopicNumber,
) {
  claim @rows.row(client_id) is some(device)
    and device.departure == departure
    and device.last_number == last_number
  claim @adds_only(old self, client_id)

  if not @rows.has(client_id) and @rows.size() >= max_remembered {
    for earliest in @rows.all_by(it => it.position).limit(1).keys() { @forget(earliest) }
  }

  @added += 1
  @rows.put(client_id, FormerDevice { departure, last_number, position: @added })
}

pub fn FormerDevices.forget(edit self, client_id: Str) { @rows.remove(client_id) }
