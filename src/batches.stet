// How many assemblies are built at a time.

// Expected demand can be given for a batch of any size.
pub type Batch = Int where it >= 1

// An order is only worked out up to this size, since its time grows with the square of the batch.
pub const max_order_batch = 10_000

pub type OrderBatch = Batch where it <= max_order_batch
