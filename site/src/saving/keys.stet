// The keys in the browser's storage. Damaged text is set aside under the first two with a suffix.
pub const diary = "diary"
pub const results = "recurring"
pub const stamp = "diary.stamp"
