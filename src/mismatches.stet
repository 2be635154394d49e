// Remembers the uploads whose pieces didn't add up, so that finishing one again doesn't read it all
// again. It isn't saved, since forgetting one only costs another reading.
import ./bundle { Digest, UploadId }

pub shared port Mismatches = Found { add, has, forget }

// Each upload is kept with the digest of its index, so this says nothing about other pieces.
pub type Found { indexes: Map<UploadId, Digest> = Map() }

pub fn Found.new() -> Found { Found {} }

pub fn Found.add(edit self, id: UploadId, index: Digest) { @indexes[id] = index }

pub fn Found.has(self, id: UploadId, index: Digest) -> Bool { @indexes.get(id) == index }

pub fn Found.forget(edit self, id: UploadId) { @indexes.swap_remove(id) }
