// The same as test/run.stet, with the most services and upcoming windows that the server allows,
// and a certificate for almost every day since 2000. It takes over a minute, so run it by hand, in
// an empty folder with PROGRAM, PORT and URL set.
import ../test/run { Load, try_court }

fn main() {
  try_court(Load { services: 50, windows: 500, certificates: 9_800 })
}
