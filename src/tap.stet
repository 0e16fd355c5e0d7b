// A tap sits in one pipe. It passes bytes on as they arrive, and keeps a copy. It never decodes
// them, so where one read ends and the next begins has no effect on anything.
import net

// The capacity of a Linux pipe.
const max_read_bytes = 65536

// What went into a pipe. It's complete if the writer was seen to close the pipe. Otherwise it may
// stop anywhere, even inside a character, through no fault of the writer's.
pub data Recording { bytes: List<u8>, is_complete: Bool }

type Read = chunk(List<u8>) | ended | interrupted

fn read_chunk(source: net.ConnId) -> Read {
  claim Net.read.calls.size == 1
  claim every Net.read(_, filled, _) returned outcome {
    match result {
      :chunk(bytes) => outcome is :ok(_) and bytes == filled
      :ended => outcome is :closed
      :interrupted => outcome is :timed_out | :canceled | :malformed
    }
  }

  var bytes = List<u8>()
  match Net.read(source, edit bytes, max_read_bytes) {
    :ok(_) => :chunk(bytes)
    :closed => :ended
    :timed_out | :canceled | :malformed => :interrupted
  }
}

// Copies `source` to `sink` until either one is closed, and then closes the other, so that each
// stage sees what it would with a plain pipe. With no sink, it only records.
pub fn relay(source: net.ConnId, sink: net.ConnId?) -> Recording {
  // The recording is what was read, and so is what's written: every byte, once and in order.
  claim result.bytes
    == read_chunk.calls.flat_map(call => if call.result is :chunk(bytes) { bytes } else { [] })
  claim if sink is not none {
    Net.write.calls.flat_map(call => call.args.bytes) == result.bytes
  }

  claim before Net.write(to, _) { sink is some(expected) and identical(to.id(), expected) }
  claim result.is_complete == last read_chunk returned :ended

  var recorded = List<u8>()
  loop {
    chunk = match read_chunk(source) {
      :chunk(bytes) => bytes
      :ended => {
        if sink is some(next_stage) { Net.close(next_stage) }
        return Recording { bytes: recorded, is_complete: true }
      }
      // The sink stays open, or the next stage would take part of its input for the whole.
      :interrupted => break
    }

    recorded.extend(chunk)
    next_stage = sink else continue
    match Net.write(next_stage, chunk) {
      :sent => {}
      :closed => {
        Net.close(source)
        break
      }
      :timed_out | :canceled | :malformed => break
    }
  }

  Recording { bytes: recorded, is_complete: false }
}

// Writes `bytes` to the first stage, which needn't read them all.
pub fn feed(sink: net.ConnId, bytes: [u8]) {
  if Net.write(sink, bytes) is :sent | :closed { Net.close(sink) }
}
