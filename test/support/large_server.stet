// A server with a large guest and the largest batches, in the memory that README.md asks for.
import ./built_server { Setup }

pub const page_count = 1 << 20
pub const batch_count = 16

pub fn setup(log_level: Setting = "warn") -> Setup {
  Setup {
    flags: "--pages {page_count} --batch-size 65536 --byte-budget 268435456",
    memory: "136M",
    log_level,
  }
}
