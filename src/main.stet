// Song Around the Cloth. So far it only counts the beats of each line that it reads.
import io
import ./beats

fn main() {
  io.each_stdin_line(line => Console.print(beats.breakdown(line.utf8_lossy())))
}
