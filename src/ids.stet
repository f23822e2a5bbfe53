// Ids for plans and overlaps. The store's own have a counter, and the gaps in it would tell an
// author how many rows were made for other people.
import codec
import sha256

// Makes the ids of one change.
pub type Maker { now: Moment, seed: List<u8> }

pub fn Maker.new(now: Moment) -> Maker { Maker { now, seed: Random.bytes(32) } }

// 14 hex digits for the time, as in the store's ids, so that newer rows sort later, and then 18
// that look random. They don't depend on which other ids the change makes, so a test can compare
// them between two worlds.
pub fn Maker.id_for(self, label: Str) -> Text {
  "{(@now.ms() * 1_000).hex(14)}{codec.hex(sha256.hmac_bytes(@seed, label)[..9])}"
}
