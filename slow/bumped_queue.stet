// Runs test/bumped_queue.stet with the largest panels. A development build is too near the limit on
// planning for that, so README.md says how to run this on one from `stet build`.
import ../test/bumped_queue

fn main() { bumped_queue.run(shape_count: 200) }
