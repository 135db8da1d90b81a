// A ticket is a player's right to one seat at one game. The player is given its key, and the server
// only keeps a hash of that.
import codec
import sha256

const key_size = 16

pub type KeyHash = [u8; 32]

pub data Ticket { code: Text, key_hash: KeyHash }

pub fn new_key() -> Text { codec.hex(Random.bytes(key_size)) }

pub fn hash_key(key: Str) -> KeyHash { sha256.sha256(key) }
