// test/largest.stet with all 20 accounts full, which takes some minutes. Run it with the built
// server's path in PROGRAM, a free port in PORT, its address in URL and an empty folder in DATA.
import ../test/largest

fn main() { largest.run(accounts: 20) }
