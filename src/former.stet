// The devices that were lost or retired, and no longer have a session.
import server/store
import ./packets { TopicNumber }
import ./sessions { Departure }

pub const max_remembered = 20_000

pub data FormerDevice {
  departure: Departure,
  last_number: TopicNumber,  // Its next session's numbers carry on from this one.
  position: Int,             // A device that was remembered later has a higher one.
}

data FormerIndexes { position: store.Index<Int> }

FormerIndexes is store.Indexes<Text, FormerDevice> {
  fn add_keys(edit self, _client_id: Text, device: FormerDevice) { @position.add(device.position) }
}

pub type FormerDevices {
  rows: store.Table<Text, FormerDevice, store.InMemory, FormerIndexes> = store.Table(),
  added: Int = 0,
}

pub FormerDevices is store.Tables

pub fn FormerDevices.new() -> FormerDevices { FormerDevices {} }

pub fn FormerDevices.find(self, client_id: Str) -> FormerDevice? { @rows.get(client_id) }

pub fn FormerDevices.all(self) -> List<(Text, FormerDevice)> { @rows.all().to_list() }

// Makes this the latest device, and forgets the earliest if there's no room for it.
pub fn FormerDevices.remember(
  edit self,
  client_id: Str,
  departure: Departure,
  last_number: TopicNumber,
) {
  if not @rows.has(client_id) and @rows.size() >= max_remembered {
    for earliest in @rows.all_by(it => it.position).limit(1).keys() { @forget(earliest) }
  }

  @added += 1
  @rows.put(client_id, FormerDevice { departure, last_number, position: @added })
}

pub fn FormerDevices.forget(edit self, client_id: Str) { @rows.remove(client_id) }
