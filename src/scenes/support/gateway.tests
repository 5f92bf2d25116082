// A model of a gateway, and of a caller's connection through it.
import server/scenarios { checkpoint, write_bytes }
import ./callers { hello }

// It silently drops whatever a connection sends past either limit.
pub data Gateway { max_age_ms: Int = 1 << 40, max_bytes: Int = 1 << 40 }

// One connection, which has the name "{id}" in the scene.
pub data Wire { id: Int, opened_at: Int, advice: Text, bytes: Int }

pub fn open_wire(id: Int) -> Wire {
  opened_at = checkpoint().at
  advice = hello("{id}")
  Wire { id, opened_at, advice, bytes: advice.size }
}

// Sends a request a packet at a time, and returns false if the gateway cut it off.
pub fn Wire.carry(edit self, gateway: Gateway, request: [u8]) -> Bool {
  for packet in request.chunks(1_000) {
    @bytes += packet.size
    if @bytes > gateway.max_bytes or checkpoint().at - @opened_at > gateway.max_age_ms {
      return false
    }

    @advice = write_bytes("{@id}", packet, 100ms).bytes().utf8_lossy()
  }

  @bytes += @advice.size
  true
}
