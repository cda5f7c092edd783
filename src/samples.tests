// Plants that the tests of several modules share.
import ./plant as plants { Plant }

pub const kicap_file: Str = embed "../examples/kicap.json"

pub fn kicap() -> Plant { plants.parse(kicap_file) }
