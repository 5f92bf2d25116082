// The gauges of the connections that are open now. They change with every packet, which is too
// often to save, but a connection can outlive a limit in the middle of a part.
import ./history { Break, ConnectionId, Meter, Trial }
import ./names { Name }

pub data Gauge {
  meter: Meter,
  heard_at: MonotonicTime,
  is_mid_request: Bool = false,
  trial: Trial? = none,  // It's here before it's saved, and even if the record is forgotten.
}

// Describes a break that's being noticed now.
pub fn Gauge.break_now(self) -> Break {
  idle = Clock.monotonic() - @heard_at
  Break { noticed_at: Clock.now(), idle_ms: idle.ms(), was_mid_request: @is_mid_request }
}

pub shared port Live = Gauges { next_stamp, put, remove, of_site, abandon, is_abandoned }

pub type Gauges {
  latest_stamp: Size,
  sites: Map<Name, Map<ConnectionId, Gauge>> = Map(),
  // The open connections that were reported LOST or CLOSED, whose records may be forgotten first.
  abandoned: Set<(Name, ConnectionId)> = Set(),
}

pub fn Gauges.new(latest_stamp: Size) -> Gauges { Gauges { latest_stamp } }

pub fn Gauges.next_stamp(edit self) -> Size {
  @latest_stamp += 1
  @latest_stamp
}

pub fn Gauges.put(edit self, site: Name, id: ConnectionId, gauge: Gauge) {
  claim @gauge_of(site, id) == gauge and changes_only(old self, self, site, id)

  @sites.get_or_insert(site, Map()).put(id, gauge)
}

pub fn Gauges.remove(edit self, site: Name, id: ConnectionId) {
  claim @gauge_of(site, id) is none and changes_only(old self, self, site, id)

  if edit @sites.get(site) is some(gauges) { gauges.swap_remove(id) }
  @abandoned.swap_remove((site, id))
}

pub fn Gauges.abandon(edit self, site: Name, id: ConnectionId) { _ = @abandoned.add((site, id)) }

pub fn Gauges.is_abandoned(self, site: Name, id: ConnectionId) -> Bool {
  @abandoned.has((site, id))
}

pub fn Gauges.of_site(self, site: Name) -> Map<ConnectionId, Gauge> {
  claim every id: ConnectionId { result.get(id) == @gauge_of(site, id) }

  @sites.get(site) else Map()
}

spec fn Gauges.gauge_of(self, site: Name, id: ConnectionId) -> Gauge? { @sites.get(site)?.get(id) }

spec fn changes_only(before: Gauges, after: Gauges, site: Name, id: ConnectionId) -> Bool {
  every key: (Name, ConnectionId) {
    key == (site, id) or after.gauge_of(key.0, key.1) == before.gauge_of(key.0, key.1)
  }
}
