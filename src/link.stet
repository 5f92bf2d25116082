// A site's connection. All of its reads and writes go through here, so that they're measured.
import tasks
import server/listener { Connection, EndReason }
import ./history { Break, ConnectionId, Meter, Status, Trial }
import ./live { Gauge, Live }
import ./names { Name }
import ./pace { Arrival, Pace, Transfer }
import ./protocol { Skimmer }

// A caller that reads none of its replies for this long is dropped.
pub const write_timeout = 60s

pub unique type Link {
  pub readonly site: Name,
  pub readonly id: ConnectionId,
  pub readonly gauge: Gauge,
  pub readonly pace: Pace = Pace {},
  arrival: Arrival = Arrival {},  // Of the request that's being read.
  opened_at: MonotonicTime,
  replied_at: MonotonicTime,
  // These count once the caller is heard from again: what it has been sent, and the longest silence
  // while it waited for a reply.
  unconfirmed_bytes: Size = 0,
  unconfirmed_idle: Duration = 0s,
  body_left: Size = 0,  // What's still to be read of a part.
  has_stopped_reading: Bool = false,
} cleanup Live.remove(site, id)

pub fn Link.new(site: Name, id: ConnectionId, opened_at: MonotonicTime, meter: Meter) -> Link {
  gauge = Gauge { meter, heard_at: opened_at + Duration.from_ms(meter.age_ms) }
  Live.put(site, id, gauge)
  Link { site, id, gauge, opened_at, replied_at: opened_at }
}

pub fn Link.read_line(edit self, edit connection: Connection) -> List<u8> {
  @arrival = Arrival {}
  while not has_line(connection) {
    @wait_for_input(edit connection, is_mid_request: connection.buffered_size() > 0)
  }

  connection.read_line(protocol.max_line_size)
}

// Whether a line can be read without waiting. The extra byte may be the CR of its ending.
pub fn has_line(connection: Connection) -> Bool {
  if connection.buffered().has('\n') { return true }
  if connection.buffered_size() > protocol.max_line_size + 1 { fail EndReason.too_long }
  false
}

pub fn Link.read_body(edit self, edit connection: Connection, size: Size) -> List<u8> {
  var body = List<u8>()
  @body_left = size
  while @body_left > 0 {
    if connection.buffered_size() == 0 { @wait_for_input(edit connection, is_mid_request: true) }
    body.append(connection.read_some(@body_left))
    @body_left = size - body.size
  }

  @pace.add_part(size, @arrival)
  body
}

pub fn Link.send_line(edit self, edit connection: Connection, line: Str) {
  // If input has arrived while the server was busy, there's no telling how long the silence was.
  if Net.peek(connection.socket) is :quiet {
    silence = Clock.monotonic() - max(@gauge.heard_at, @replied_at)
    @unconfirmed_idle = max(@unconfirmed_idle, silence)
  }

  @unconfirmed_bytes += line.size + 1
  writing_since = Clock.monotonic()
  {
    connection.send("{line}\n")
    connection.flush()  // A caller that sends ahead still has to hear of a handover in time.
  } catch e {
    // The listener gives the same reason for its own timeout as for a reset.
    @has_stopped_reading = Clock.monotonic() - writing_since >= write_timeout
      and Net.peek(connection.socket) is not :broken
    fail e
  }

  @replied_at = Clock.monotonic()
}

// How far the connection has got by now, if it hasn't been cut since it was last heard from.
pub fn Link.expected_meter(self) -> Meter {
  claim any Clock.monotonic returned now { result.age_ms == (now - @opened_at).ms() }
  claim result.bytes == @gauge.meter.bytes + @unconfirmed_bytes

  Meter {
    ..@gauge.meter,
    age_ms: (Clock.monotonic() - @opened_at).ms(),
    bytes: @gauge.meter.bytes + @unconfirmed_bytes,
  }
}

fn Link.wait_for_input(edit self, edit connection: Connection, is_mid_request: Bool) {
  // A later reading replaces an earlier one, so it mustn't lose a pause that was survived.
  claim @gauge.meter.longest_idle_ms >= old @gauge.meter.longest_idle_ms
  claim @gauge.trial == old @gauge.trial

  @set_gauge(Gauge { ..@gauge, is_mid_request })
  size_before = connection.buffered_size()
  is_pause = not is_mid_request and Net.peek(connection.socket) is not :has_input

  waiting_since = Clock.monotonic()
  connection.fill_buffer()
  now = Clock.monotonic()
  idle = max(now - waiting_since, @unconfirmed_idle)
  arrived = connection.buffered_size() - size_before
  @arrival.add(Transfer { bytes: arrived, time: now - @gauge.heard_at }, ends_pause: is_pause)

  meter = Meter {
    stamp: Live.next_stamp(),
    age_ms: (now - @opened_at).ms(),
    bytes: @gauge.meter.bytes + @unconfirmed_bytes + arrived,
    longest_idle_ms: max(@gauge.meter.longest_idle_ms, idle.ms()),
  }

  (@unconfirmed_bytes, @unconfirmed_idle) = (0, 0s)
  @set_gauge(Gauge { ..@gauge, meter, heard_at: now, is_mid_request: false })
}

pub fn Link.begin_trial(edit self, trial: Trial) { @set_gauge(Gauge { ..@gauge, trial }) }

fn Link.set_gauge(edit self, gauge: Gauge) {
  @gauge = gauge
  Live.put(@site, @id, gauge)
}

pub fn Link.ending(
  edit self,
  connection: Connection,
  reason: EndReason,
  is_reported_lost: Bool,
) -> Status {
  if reason is :aborted {
    has_said_bye = @read_leftovers(connection)
    if has_said_bye { return :closed_by_caller }
  }

  // If the caller had already lost the connection, that's why its replies weren't read.
  is_dropped = @has_stopped_reading and not is_reported_lost
  ending_for(reason, @gauge.break_now(), is_dropped or listener.is_stopping())
}

// A reset can fail one of our writes while input is still waiting to be read. This counts that
// input, and returns whether it has a BYE, as it does if the caller left without its replies.
fn Link.read_leftovers(edit self, connection: Connection) -> Bool {
  var skimmer = Skimmer(@body_left), input = List<u8>()
  skimmer.add(connection.buffered())
  while Net.read_some(connection.socket, edit input, 64 << 10) is :ok(size) and size > 0 {
    // There's no telling when these bytes arrived, so they prove no greater age.
    meter = Meter { ..@gauge.meter, stamp: Live.next_stamp(), bytes: @gauge.meter.bytes + size }
    @set_gauge(Gauge { ..@gauge, meter, is_mid_request: true })
    skimmer.add(input)
    input.clear()
    if not tasks.yield_now() { break }
  }

  skimmer.has_bye
}

// Says how a connection ended, from the listener's reason. A connection that's silent between
// requests has been answering TCP's keepalive probes, so it's the server that chose to end it.
fn ending_for(reason: EndReason, found: Break, is_own_close: Bool) -> Status {
  // **Deliberate closes.** Only a stall is a cut by itself. A reset may be the caller's own doing.
  claim (result is :cut(_, _)) == (not is_own_close and reason is :idle and found.was_mid_request)
  claim (result == :reset(found)) == (not is_own_close and reason is :aborted)
  claim if is_own_close or reason is :full | :draining | :too_long { result is :closed_by_server }

  if is_own_close { return :closed_by_server }
  match reason {
    :aborted => :reset(found)
    :idle if found.was_mid_request => :cut(:stalled, found)
    :closed => :hung_up(found)
    :idle | :full | :draining | :too_long | :stopped(_) => :closed_by_server
  }
}
