// What's on the shop's disks, and the rules for changing that. Nothing here uses the database.

// Up to a petabyte, which any reader of JSON can hold exactly.
pub type ByteCount = Int where 1 <= it <= 1_000_000_000_000_000
