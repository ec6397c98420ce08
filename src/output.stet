// Bytes on their way to a file. Most come a few at a time, so this keeps room past its end, and a
// short text is added by one store of a fixed size, whatever its length.
import cores
import parallel

const jobs_per_core = 2

// The first `size` bytes are in use.
pub type Output { room: List<u8> = [], size: Size = 0 }
  claim @size <= @room.size

// A text of up to n bytes.
pub type Fragment<n> { padded: [u8; n], size: u8 }

pub fn fragment<n>(text: Str) -> Fragment<n> {
  var padded = [u8(0); n]
  padded[..text.size].copy_from(text.bytes)
  Fragment { padded, size: u8(text.size) }
}

pub const small_numbers: [Fragment<2>; 100] = {
  var all = [fragment<2>(""); 100]
  for number, edit each in all { each = fragment<2>("{number}") }
  all
}

// Stores this at the start of `bytes`, which have to have room for all n. Returns its length.
pub inline fn Fragment.store(self, edit bytes: [u8]) -> u8 {
  bytes[..n].copy_from(@padded)
  @size
}

pub fn Output.new() -> Output { Output {} }

pub fn Output.with_room(size: Size) -> Output { Output { room: List.filled(size, u8(0)) } }

pub fn Output.bytes(self) -> [u8] { @room[..@size] }

// Lets `fill` write up to this many bytes. It returns how many of them to keep.
pub inline fn Output.add_with(edit self, most: Size, fill: fn(edit [u8]) -> Int) {
  if @size + most > @room.size { @grow(most) }
  kept = fill(edit @room[@size..@size + most])
  if not (0 <= kept <= most) { panic("more bytes were kept than were written") }
  @size += kept
}

fn Output.grow(edit self, more: Size) { @room.grow_to(@size + more + 4096, 0) }

pub inline fn Output.add(edit self, text: [u8]) {
  @add_with(text.size, (edit room) => {
    room.copy_from(text)
    text.size
  })
}

pub inline fn Output.add_fragment<n>(edit self, text: Fragment<n>) {
  @add_with(n, (edit room) => text.store(edit room))
}

pub inline fn Output.add_number(edit self, number: Int) {
  if small_numbers.get(number) is some(digits) { @add_fragment(digits) } else { @add("{number}") }
}

pub fn jobs_per_round() -> Int {
  claim result > 0

  jobs_per_core * cores.count()
}

// Makes each job's bytes on some core, and passes them to `write` in order. Returns what `make`
// does. A `cores.fold` would be simpler, but a file's Writer only sends bytes on to the disk as it
// goes while there are no other tasks.
pub inline fn stream<J, T: Owned, E>(
  jobs: [J],
  make: pure fn(J, edit Output) -> T,
  write: nonblocking fn([u8]) fails E,
) -> List<T> {
  var results = List<T>(), ready = List<Output>(), next = List<Output>()
  for round in jobs.chunks(jobs_per_round()) {
    (_, made) = parallel.both_complete(
      () => for output in ready { write(output.bytes()) },
      () => make_all(round, edit next, make),
    )

    results.append(made)
    swap(edit ready, edit next)
  }

  for output in ready { write(output.bytes()) }
  results
}

inline fn make_all<J, T: Owned>(
  jobs: [J],
  edit outputs: List<Output>,
  make: pure fn(J, edit Output) -> T,
) -> List<T> {
  outputs.grow_to(jobs.size, Output())
  outputs.truncate(jobs.size)
  parallel.map_parts(edit outputs, List.filled_by(jobs.size + 1, at => at), (at, edit only) => {
    // In the list, its size would share a cache line with other cores' outputs.
    var output = Output { room: only[0].room.take() }
    made = make(jobs[at], edit output)
    only[0] = output
    made
  })
}
