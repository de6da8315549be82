// What's promised of all that a user can save or send.

part of proved

// Whatever is written reads back as the same value, however large it is.
pub proof fn stamp_reads_back(stamp: Stamp) {
  claim Stamp.parse("{stamp}") == stamp
  claim Stamp.read("{stamp}") == stamp
}

pub proof fn version_reads_back(version: Version) {
  claim Version.parse("{version}") == version
  claim Version.read("{version}") == version
}

// So do the fields of a record that a user saves or sends.
pub data Saved is Json, Bytes { stamp: Stamp, version: Version }

pub proof fn fields_read_back(saved: Saved) {
  claim json.try_decode<Saved>(json.encode(saved)) == saved
  claim bytes.try_decode<Saved>(bytes.encode(saved)) == saved
}

// A format writes a replica, a snapshot or an update as its stand-in, so it reads back in two
// steps.

pub data StandIns is Json, Bytes {
  replica: SavedReplica<Text>,
  snapshot: SavedSnapshot<Text>,
  update: SavedUpdate<Text>,
}

pub proof fn stand_ins_read_back(saved: StandIns) {
  claim json.try_decode<StandIns>(json.encode(saved)) == saved
  claim bytes.try_decode<StandIns>(bytes.encode(saved)) == saved
}

pub proof fn stand_ins_lose_nothing(
  replica: Replica<Int>,
  snapshot: Snapshot<Int>,
  update: Update<Int>,
) {
  claim if replica.is_valid() { Replica<Int>.from_stand_in(replica.stand_in()) == replica }
  claim if snapshot.is_valid() { Snapshot<Int>.from_stand_in(snapshot.stand_in()) == snapshot }
  claim if update.is_valid() { Update<Int>.from_stand_in(update.stand_in()) == update }
}
