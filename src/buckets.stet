// Assigns players to buckets. A bucket depends only on a name and the player's number, so it's the
// same after any reconnection or restart, and nothing has to be stored.
import siphash
import ./player { PlayerNumber }
import ./words { Name }

pub const bucket_count = 1_000

pub type Bucket = Int where 0 <= it < bucket_count

// A number of buckets, each of which is a tenth of a percent.
pub type Share = Int where 0 <= it <= bucket_count

// Whether the shorter list is how the longer one begins.
pub spec fn begin_alike(first: [Bucket], second: [Bucket]) -> Bool {
  every at in 0..min(first.size, second.size) { first[at] == second[at] }
}

type Percent = Decimal(1)

pub fn read_share(text: Str) -> Share? {
  percent = try Percent.read(try text.strip_suffix("%"))
  Share.of(percent.units)
}

pub fn share_text(share: Share) -> Text {
  "{Percent.units(share).text().without_trailing_zeros()}%"
}

// Changing this key, or the text that's hashed, would move every player to another bucket. The key
// isn't a secret.
const key: [u8; 16] = [0; 16]

fn hash(purpose: Name, name: Name, number: PlayerNumber) -> u64 {
  claim never panics
  claim terminates

  siphash.siphash(key, "{purpose} {name} {number}")
}

// Each rollout shuffles the players anew, so the same few don't get every change first.
pub fn in_rollout(rollout: Name, number: PlayerNumber) -> Bucket {
  Int(hash("rollout", rollout, number) % bucket_count)
}

// A player has one bucket for a whole exclusive group, which belongs to one experiment at most.
pub fn in_group(group: Name, number: PlayerNumber) -> Bucket {
  Int(hash("group", group, number) % bucket_count)
}

// The arm doesn't depend on the bucket, so resizing an experiment moves nobody between arms.
pub fn arm(experiment: Name, number: PlayerNumber, arm_count: Size) -> Size {
  require arm_count > 0
  claim result < arm_count

  Int(hash("arm", experiment, number) % u64(arm_count))
}
