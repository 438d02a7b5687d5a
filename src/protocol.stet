// What the broker and the workers have to agree on.

// Workers, groups and a group's messages are each numbered from 0.
pub type WorkerId = Size
pub type GroupId = Size

// The broker numbers its loans from 1, and never uses a number again.
pub type LoanId = Int

pub type Count = Int where 1 <= it <= 1 << 32

// One loan of `size` consecutive messages of a group, starting at position `first`.
pub data Batch { loan: LoanId, group: GroupId, first: Size, size: Count }

// The broker's limits.
pub data Policy {
  batch_size: Count = 4,        // The most messages in one batch.
  crashes_to_blame: Count = 2,  // How many different workers a message has to crash alone.
}
