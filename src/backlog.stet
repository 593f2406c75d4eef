// Whether the socket may have overflowed. The system doesn't say when it drops a datagram, but it
// only does so if the socket is full, and all that filled it is read before it's next found empty.

// The buffer that a listening socket asks for. Linux sets twice as much aside, which leaves a
// margin for network drivers that charge more than is reckoned here.
const capacity = 1 << 20

// Linux charges a datagram for the memory that holds it, which may be twice its size and this much.
const overhead = 2_304

pub type Backlog {
  charged: Int = 0,  // for all that has been read since the socket was last found empty
  pub readonly may_have_overflowed: Bool = false,
}

pub fn Backlog.new() -> Backlog { Backlog {} }

// Counts a datagram that has been read, whether or not it's a packet.
pub fn Backlog.add(edit self, size: Size) {
  @charged += 2 * size + overhead
  if @charged >= capacity { @may_have_overflowed = true }
}

// Records that the socket is empty.
pub fn Backlog.clear(edit self) { @charged = 0 }

// Returns whether it may have overflowed since the last call.
pub fn Backlog.take_overflow(edit self) -> Bool { replace(edit @may_have_overflowed, false) }
